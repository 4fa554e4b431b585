// A report and the choices that go with it, while they're being entered.
import ../rules/dial_codes { Falls }
import ../rules/month { Month }
import ../rules/report { Forecasting, Pace, is_loaded, with_report }
import ../rules/sent { only_adds_sent, reprices_nothing }
import ../rules/units { Prefix }
import ../words { explain }
import ./report_preview { needs_lowering_box }
import ./report_sheet { Rejection, Sheet, read_report }

// `day` and `days` count only with `follows_pace`. `counts_longer` and `lowers_sent` are the boxes.
pub data ReportForm {
  text: Text = "",
  counts_longer: Bool = false,
  follows_pace: Bool = false,
  day: Text = "",
  days: Text = "",
  lowers_sent: Bool = false,
}

// `longer` is how many longer prefixes each destination took in, if it took any.
pub data Outcome { month: Month, longer: Map<Prefix, Size>, falls: Falls }

// What loading would give, if it were allowed to lower sent minutes.
pub fn ReportForm.outcome(self, month: Month) -> Outcome {
  claim if succeeds {
    @forecasting() is some(chosen)
      and is_loaded(
        month,
        read_report(@text, month, @counts_longer).report,
        chosen,
        result.falls,
        result.month,
      )
  }

  claim if succeeds { reprices_nothing(month, result.month, result.falls) }
  claim if succeeds { month.has_dial_codes() or result.falls.is_empty() }

  Sheet { report, longer, breakdown, falls } = read_report(@text, month, @counts_longer)
  forecasting = @forecasting() else fail Rejection {
    reasons: ["Enter the days in the month, from 28 to 31, and a day from 1 to that number."],
  }

  var loaded = with_report(month, report, forecasting, falls: falls) catch refusal {
    fail Rejection { reasons: [explain(refusal)] }
  }

  loaded.record_dial_codes(breakdown)
  Outcome { month: loaded, longer, falls }
}

pub fn ReportForm.save(self, edit month: Month) {
  claim if fails { identical(month, old month) }
  claim if succeeds { month == @outcome(old month).month }
  claim if succeeds {
    reprices_nothing(old month, month, @outcome(old month).falls)
  }

  claim @lowers_sent or only_adds_sent(old month, month)

  Outcome { month: loaded, falls, .. } = @outcome(month)
  if not @lowers_sent and needs_lowering_box(month, loaded, falls) {
    fail Rejection { reasons: ["This report lowers minutes already sent, which needs the box."] }
  }

  month = loaded
}

fn ReportForm.forecasting(self) -> Forecasting? {
  if not @follows_pace { return :keep_minutes }
  (day, days) = (try @day.trim().to_int(), try @days.trim().to_int())
  if 1 <= day <= days and 28 <= days <= 31 { :follow(Pace { day, days }) } else { none }
}
