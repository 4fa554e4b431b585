// What the switch's report does to a month.
import ./month { Month, Refusal, Traffic }
import ./split { Split }
import ./units { Minutes, Name, Prefix }

// `name` is used only if the month doesn't have the destination yet.
pub data Figures { name: Name, sent: Split }

// The whole month to date, so a prefix that it leaves out has had no minutes.
pub type Report = Map<Prefix, Figures>

// The report runs through `day`, in a month of `days`.
pub data Pace { day: Int, days: Int } where 1 <= day <= days and 28 <= days <= 31

pub type Forecasting = keep_minutes | follow(Pace)

// The minutes that a destination has to come, once `sent` have been sent there in all.
fn Forecasting.to_come(self, was: Traffic, sent: Int, has_route: Bool) -> Int {
  require sent >= 0

  if sent == 0 and was.sent.sum() == 0 { return was.forecast }
  if not has_route { return 0 }
  match self {
    :keep_minutes => max(was.forecast + was.sent.sum() - sent, 0)
    :follow(pace) => (sent * (pace.days - pace.day) * 2 + pace.day) / (pace.day * 2)
  }
}

// This may lower sent minutes. Whether that's allowed is for the caller to say.
pub fn with_report(month: Month, report: Report, forecasting: Forecasting) -> Month {
  require every _, figures in report { figures.sent.size == month.suppliers.size }

  var loaded = with_new_destinations(month, report)
  for at in 0..loaded.destinations.size {
    was = copy loaded.destinations[at].traffic
    sent: Split = report.get(was.code)?.sent else List.filled(month.suppliers.size, 0)
    has_route = month.suppliers.any(it => it.has_rate_for(was.code))
    forecast = Minutes.of(forecasting.to_come(was, sent.sum(), has_route))
      else fail Refusal.too_many_to_come(was.name)
    loaded.record_sent(at, sent, forecast)
  }

  loaded
}

// They start with no minutes, so that the report can treat them like any other.
fn with_new_destinations(take month: Month, report: Report) -> Month {
  for code, figures in report {
    if figures.sent.sum() > 0 and month.find_destination(code) is none {
      sent: Split = List.filled(month.suppliers.size, 0)
      month.add_destination(Traffic { name: figures.name, code, sent, forecast: 0 })
    }
  }

  month
}
