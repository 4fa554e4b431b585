// What the switch's report does to a month.
import ./batches { Batches }
import ./dial_codes { Falls, staying }
import ./fitting { follows_plan }
import ./month { Destination, Month, Refusal, Traffic }
import ./sent_prices { is_priced_after }
import ./split { Split }
import ./supplier { Supplier }
import ./units { Minutes, Name, Prefix }

// `name` is used only if the month doesn't have the destination yet.
pub data Figures { name: Name, sent: Split }

// The whole month to date, so a prefix that it leaves out has had no minutes.
pub type Report = Map<Prefix, Figures>

// The report runs through `day`, in a month of `days`.
pub data Pace { day: Int, days: Int } where 1 <= day <= days and 28 <= days <= 31

pub type Forecasting = keep_minutes | follow(Pace)

// The minutes that a destination has to come, once `sent` have been sent there in all.
fn Forecasting.to_come(self, was: Traffic, sent: Int, has_route: Bool) -> Int {
  require sent >= 0
  claim @gives(was, sent, has_route, result)

  if sent == 0 and was.sent.sum() == 0 { return was.forecast }
  if not has_route { return 0 }
  match self {
    :keep_minutes => max(was.forecast + was.sent.sum() - sent, 0)
    :follow(pace) => (sent * (pace.days - pace.day) * 2 + pace.day) / (pace.day * 2)
  }
}

spec fn Forecasting.gives(self, was: Traffic, sent: Int, has_route: Bool, forecast: Int) -> Bool {
  if sent == 0 and was.sent.sum() == 0 { return forecast == was.forecast }
  if not has_route { return forecast == 0 }
  whole = was.sent.sum() + was.forecast
  match self {
    :keep_minutes => if sent > whole { forecast == 0 } else { sent + forecast == whole }
    // It's the nearest whole number, and of two that are as near, the larger.
    :follow(pace) =>
      -pace.day < 2 * (forecast * pace.day - sent * (pace.days - pace.day)) <= pace.day
  }
}

// These are the report's figures for a prefix.
pub spec fn is_reported(report: Report, code: Prefix, sent: [Minutes]) -> Bool {
  if report.get(code) is some(figures) { sent == figures.sent } else { sent.all(it => it == 0) }
}

// All that a report does to one destination.
pub spec fn is_updated(
  suppliers: [Supplier],
  report: Report,
  forecasting: Forecasting,
  falls: Falls,
  was: Destination,
  now: Destination,
) -> Bool {
  Traffic { name, code, sent, forecast } = now.traffic
  name == was.traffic.name
    and code == was.traffic.code
    and is_reported(report, code, sent)
    and forecasting.gives(
      was.traffic,
      sent.sum(),
      suppliers.any(it => it.has_rate_for(code)),
      forecast,
    )
    and is_priced_after(staying(was.kept, code, falls), suppliers, now.traffic, now.kept)
    and follows_plan(suppliers, was, now)
}

// This may lower sent minutes: first those in `falls`, and then the latest. Whether that's allowed
// is for the caller to say.
pub fn with_report(
  month: Month,
  report: Report,
  forecasting: Forecasting,
  falls: Falls = Falls(),
) -> Month {
  require every _, figures in report { figures.sent.size == month.suppliers.size }
  claim if succeeds { is_loaded(month, report, forecasting, falls, result) }

  // Loading it again in the same way changes nothing.
  claim if succeeds { is_up_to_date(result, report, forecasting) }
  claim if falls.is_empty() and is_up_to_date(month, report, forecasting) {
    succeeds and result.destinations == month.destinations
  }

  var loaded = with_new_destinations(month, report)
  spec start = loaded
  for at in 0..loaded.destinations.size {
    invariant identical(loaded.suppliers, month.suppliers)
    invariant loaded.destinations.size == start.destinations.size
    invariant every place, it in start.destinations {
      if place < at {
        is_updated(month.suppliers, report, forecasting, falls, it, loaded.destinations[place])
      } else {
        loaded.destinations[place] == it
      }
    }

    invariant if falls.is_empty() and is_up_to_date(month, report, forecasting) {
      loaded.destinations == month.destinations
    }

    was = copy loaded.destinations[at].traffic
    sent: Split = report.get(was.code)?.sent else List.filled(month.suppliers.size, 0)
    has_route = month.suppliers.any(it => it.has_rate_for(was.code))
    forecast = Minutes.of(forecasting.to_come(was, sent.sum(), has_route))
      else fail Refusal.too_many_to_come(was.name)
    loaded.record_sent(at, sent, forecast, falls)
  }

  loaded
}

// The month's destinations are updated, and are followed by just the report's others that have
// minutes.
pub spec fn is_loaded(
  before: Month,
  report: Report,
  forecasting: Forecasting,
  falls: Falls,
  after: Month,
) -> Bool {
  identical(after.suppliers, before.suppliers)
    and after.destinations.size >= before.destinations.size
    and has_all_of(report, after)
    and every at, now in after.destinations {
      if at < before.destinations.size {
        is_updated(before.suppliers, report, forecasting, falls, before.destinations[at], now)
      } else {
        is_named_by(report, now.traffic)
          and is_updated(before.suppliers, report, forecasting, falls, emptied(now), now)
      }
    }
}

spec fn is_up_to_date(month: Month, report: Report, forecasting: Forecasting) -> Bool {
  has_all_of(report, month) and every it in month.destinations {
    Traffic { code, sent, forecast, .. } = it.traffic
    has_route = month.suppliers.any(each => each.has_rate_for(code))
    is_reported(report, code, sent)
      and forecasting.gives(it.traffic, sent.sum(), has_route, forecast)
  }
}

spec fn has_all_of(report: Report, month: Month) -> Bool {
  every code, figures in report {
    figures.sent.sum() == 0 or month.destinations.any(it => it.traffic.code == code)
  }
}

spec fn is_named_by(report: Report, traffic: Traffic) -> Bool {
  report.get(traffic.code) is some(figures)
    and figures.sent.sum() > 0
    and traffic.name == figures.name
}

fn emptied(destination: Destination) -> Destination {
  count = destination.planned.size
  Destination {
    traffic: Traffic { ..destination.traffic, sent: List.filled(count, 0), forecast: 0 },
    planned: List.filled(count, 0),
    kept: List.filled(count, Batches()),
  }
}

// They start with no minutes, so that the report can treat them like any other.
fn with_new_destinations(take month: Month, report: Report) -> Month {
  claim identical(result.suppliers, old month.suppliers) and has_all_of(report, result)
  claim (old month.destinations).is_prefix_of(result.destinations)
  claim every at in old month.destinations.size..result.destinations.size {
    it = result.destinations[at]
    is_named_by(report, it.traffic) and it == emptied(it)
  }

  claim if has_all_of(report, old month) { result.destinations == old month.destinations }

  for code, figures in report {
    if figures.sent.sum() > 0 and month.find_destination(code) is none {
      sent: Split = List.filled(month.suppliers.size, 0)
      month.add_destination(Traffic { name: figures.name, code, sent, forecast: 0 }) catch _ {
        panic("its prefix is free, and it needs no rate")
      }
    }
  }

  month
}
