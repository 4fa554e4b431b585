// A report and the choices that go with it, while they're being entered.
import ../rules/month { Month }
import ../rules/report { Forecasting, Pace, is_loaded, with_report }
import ../rules/sent { only_adds_sent, reprices_nothing }
import ../words { explain }
import ./report_preview { lowered_figures }
import ./report_sheet { Rejection, read_report }

// `day` and `days` count only with `follows_pace`. `lowers_sent` is the box.
pub data ReportForm {
  text: Text = "",
  follows_pace: Bool = false,
  day: Text = "",
  days: Text = "",
  lowers_sent: Bool = false,
}

// The month that loading would give, if the box allowed it.
pub fn ReportForm.outcome(self, month: Month) -> Month {
  claim if succeeds {
    @forecasting() is some(chosen)
      and is_loaded(month, read_report(@text, month, false).report, chosen, result)
  }

  claim if succeeds { reprices_nothing(month, result) }

  report = read_report(@text, month, false).report
  forecasting = @forecasting() else fail Rejection {
    reasons: ["Enter the days in the month, from 28 to 31, and a day from 1 to that number."],
  }

  with_report(month, report, forecasting) catch refusal {
    fail Rejection { reasons: [explain(refusal)] }
  }
}

pub fn ReportForm.save(self, edit month: Month) {
  claim if fails { identical(month, old month) }
  claim if succeeds { month == @outcome(old month) }
  claim reprices_nothing(old month, month)
  claim @lowers_sent or only_adds_sent(old month, month)

  loaded = @outcome(month)
  if not @lowers_sent and not lowered_figures(month, loaded).is_empty() {
    fail Rejection { reasons: ["This report lowers minutes already sent, which needs the box."] }
  }

  month = loaded
}

fn ReportForm.forecasting(self) -> Forecasting? {
  if not @follows_pace { return :keep_minutes }
  (day, days) = (try @day.trim().to_int(), try @days.trim().to_int())
  if 1 <= day <= days and 28 <= days <= 31 { :follow(Pace { day, days }) } else { none }
}
