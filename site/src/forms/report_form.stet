// A report and the choices that go with it, while they're being entered.
import ../rules/month { Month }
import ../rules/report { Forecasting, Pace, is_loaded, with_report }
import ../rules/sent { only_adds_sent, reprices_nothing }
import ../rules/units { Prefix }
import ../words { explain }
import ./report_preview { lowered_figures }
import ./report_sheet { Rejection, Sheet, read_report }

// `day` and `days` count only with `follows_pace`. `counts_longer` and `lowers_sent` are the boxes.
pub data ReportForm {
  text: Text = "",
  counts_longer: Bool = false,
  follows_pace: Bool = false,
  day: Text = "",
  days: Text = "",
  lowers_sent: Bool = false,
}

// `longer` is how many longer prefixes each destination took in, if it took any.
pub data Outcome { month: Month, longer: Map<Prefix, Size> }

// What loading would give, if it were allowed to lower sent minutes.
pub fn ReportForm.outcome(self, month: Month) -> Outcome {
  claim if succeeds {
    @forecasting() is some(chosen)
      and is_loaded(month, read_report(@text, month, @counts_longer).report, chosen, result.month)
  }

  claim if succeeds { reprices_nothing(month, result.month) }

  Sheet { report, longer, dialed } = read_report(@text, month, @counts_longer)
  forecasting = @forecasting() else fail Rejection {
    reasons: ["Enter the days in the month, from 28 to 31, and a day from 1 to that number."],
  }

  var loaded = with_report(month, report, forecasting) catch refusal {
    fail Rejection { reasons: [explain(refusal)] }
  }

  loaded.record_dial_codes(dialed)
  Outcome { month: loaded, longer }
}

pub fn ReportForm.save(self, edit month: Month) {
  claim if fails { identical(month, old month) }
  claim if succeeds { month == @outcome(old month).month }
  claim reprices_nothing(old month, month)
  claim @lowers_sent or only_adds_sent(old month, month)

  loaded = @outcome(month).month
  if not @lowers_sent and not lowered_figures(month, loaded).is_empty() {
    fail Rejection { reasons: ["This report lowers minutes already sent, which needs the box."] }
  }

  month = loaded
}

fn ReportForm.forecasting(self) -> Forecasting? {
  if not @follows_pace { return :keep_minutes }
  (day, days) = (try @day.trim().to_int(), try @days.trim().to_int())
  if 1 <= day <= days and 28 <= days <= 31 { :follow(Pace { day, days }) } else { none }
}
