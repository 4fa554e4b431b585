import ../example { example_month }
import ../rules/fixtures { promised_month, small_month }
import ../rules/outlook { Outlook }
import ./report_preview { Crossing, Lowered, Preview }

fn form_of(lines: Str) -> ReportForm { ReportForm { text: "Supplier,Prefix,Minutes\n{lines}" } }

fn preview(month: Month, lines: Str) -> Preview {
  outcome = form_of(lines).outcome(month)
  Preview.of(month, outcome.month, outcome.longer)
}

test "a report that lowers a figure is saved only with the box on" {
  form = form_of(each("Alpha,447,999\nBeta,447,900", "Alpha,447,1500"))
  var month = promised_month()
  expect form.save(edit month) fails Rejection { .. }
  expect month == promised_month()
  ReportForm { ..form, lowers_sent: true }.save(edit month)
  expect month == form.outcome(promised_month()).month
}

test "the pace needs a day within a month of 28 to 31" {
  form = ReportForm { ..form_of("Alpha,447,1300"), follows_pace: true }
  for (day, days) in [("1", "28"), ("28", "28"), (" 31", "31 ")] {
    _ = ReportForm { ..form, day, days }.outcome(promised_month())
  }

  (day, days) = each(("0", "30"), ("31", "30"), ("1", "27"), ("1", "32"), ("", "30"), ("2.5", "30"))
  expect ReportForm { ..form, day, days }.outcome(promised_month()) fails Rejection { .. }
}

test "a forecast that would pass the limit is explained" {
  form = ReportForm { ..form_of("Alpha,447,4000000"), follows_pace: true, day: "1", days: "30" }
  expect form.outcome(promised_month()) fails Rejection {
    reasons: ["UK mobile would have more than 100,000,000 minutes still to come."],
  }
}

test "a preview doesn't set a lowered figure against new minutes" {
  shown = preview(small_month(), "Ash,447,200\nBirch,447,1000\nCedar,33,850\nCedar,49,150")
  expect shown.new_minutes == [("Ash", 0), ("Birch", 600), ("Cedar", 150)]
  expect shown.added.map(it => Text(it.name)) == ["+49"]
  expect shown.lowered
    == [Lowered { destination: "France", code: "33", supplier: "Cedar", from: 900, to: 850 }]
  expect shown.crossings == [
    Crossing { supplier: "Birch", goal: :promise, is_won: true },
    Crossing { supplier: "Cedar", goal: :discount, is_won: true },
  ]

  // Ash has 600 minutes at 0.10 and Birch 1,000 at 0.12. Cedar's 1,400 at 0.20 and 150 at 0.13 have
  // 20% off.
  expect shown.to_come == (1500, 950) and shown.total == (508, 419.60)
}

test "on the example, a day that went as planned keeps Aurum's promise" {
  var month = example_month(), lines = ""
  month.assign(6, [0, 0, 40_000, 140_000])
  for it in month.destinations {
    for at, supplier in month.suppliers {
      lines.add("{supplier.name},{it.traffic.code},{it.traffic.sent[at] + it.planned[at] / 15}\n")
    }
  }

  expect Outlook.of(month).loads[3].minutes == 300_000
  shown = preview(month, lines)
  expect shown.crossings.is_empty() and shown.total.0 == shown.total.1
}
