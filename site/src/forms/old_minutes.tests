import json
import ../rules/batches { minutes_by_price }
import ../rules/fixtures { promised_month, supplier }
import ../rules/month { Traffic }
import ../rules/units { Minutes, Price }
import ./report_fixtures { form_of }
import ./report_form { ReportForm }
import ./report_sheet { Rejection }

const first_day = "Alpha,4471,100\nAlpha,4472,900"

// Beta's figure stays as it is, and the box for longer prefixes is on.
fn alpha_report(lines: Str) -> ReportForm { form_of("Beta,447,200\n{lines}", counts_longer: true) }

fn after_first_day() -> Month {
  var month = promised_month()
  alpha_report(first_day).save(edit month)
  month
}

fn price_4471_apart(edit month: Month) {
  month.update_supplier(0, supplier("Alpha", 80, [("447", 0.10), ("4471", 0.30)]))
}

fn type_sent(edit month: Month, minutes: Minutes) {
  month.update_destination(0, Traffic { ..month.destinations[0].traffic, sent: [minutes, 200] })
}

// Alpha's sent minutes, by destination and price.
fn sent(month: Month) -> List<(Text, Price, Int)> {
  month.destinations.flat_map(
    it => minutes_by_price(it.kept[0]).map((price, count) => (Text(it.traffic.code), price, count))
  )
}

test "with the box off, old minutes stay where they are, and new ones get their own destination" {
  var month = after_first_day()
  ReportForm { ..alpha_report("Alpha,4471,130\nAlpha,4472,900"), counts_longer: false }.save(
    edit month
  )
  expect sent(month) == [("447", 0.10, 1000), ("4471", 0.10, 30)]
}

test "a month whose reports never had the box on keeps no dial codes" {
  var month = promised_month()
  ReportForm { ..alpha_report("Alpha,447,1000.4\n{first_day}"), counts_longer: false }.save(
    edit month
  )
  expect not json.encode(month).contains("dialed")
  expect json.encode(after_first_day()).contains(`"dialed":[["4471","100"],["4472","900"]]`)
}

test "typed minutes take the dial codes that the next report counts under their destination" {
  var month = after_first_day()
  type_sent(edit month, 1050)
  lines = "Alpha,4471,150\nAlpha,4472,900"
  alpha_report(lines).save(edit month)
  price_4471_apart(edit month)
  alpha_report(lines).save(edit month)
  expect sent(month) == [("447", 0.10, 1050)]
}

test "typed minutes aren't taken for those of a dial code that's kept apart" {
  var month = promised_month()
  price_4471_apart(edit month)
  expect alpha_report(first_day).save(edit month) fails Rejection { .. }
  ReportForm { ..alpha_report(first_day), lowers_sent: true }.save(edit month)
  expect sent(month) == [("447", 0.10, 900), ("4471", 0.30, 100)]
}

test "minutes that were taken off by hand come back as new, and the others stay old" {
  var month = after_first_day()
  type_sent(edit month, 60)
  price_4471_apart(edit month)
  alpha_report(first_day).save(edit month)
  expect sent(month) == [("447", 0.10, 960), ("4471", 0.30, 40)]
}

test "dial codes outlast a correction of prices, and a supplier that comes and goes" {
  var month = after_first_day()
  month.update_supplier(0, supplier("Alpha", 80, [("447", 0.20)]))
  second_day = "Alpha,4471,150\nAlpha,4472,900"
  alpha_report(second_day).save(edit month)
  month.correct_prices(0)
  month.add_supplier(supplier("Gamma", 80, []))
  month.remove_supplier(2)
  price_4471_apart(edit month)
  alpha_report(second_day).save(edit month)
  expect sent(month) == [("447", 0.20, 1050)]
}

test "a line for the whole destination takes in its dial codes, which are still remembered" {
  var month = after_first_day()
  ReportForm { ..alpha_report("Alpha,447,1300"), counts_longer: each(false, true) }.save(edit month)
  price_4471_apart(edit month)
  alpha_report("Alpha,4471,100\nAlpha,4472,1200").save(edit month)
  expect sent(month) == [("447", 0.10, 1300)] and month.destinations[0].traffic.forecast == 700
}

test "minutes aren't new if the switch splits their dial code, or joins it to others" {
  var month = promised_month()
  split = "Alpha,44711,60\nAlpha,44712,40\nAlpha,4472,900"
  (before, after) = each((first_day, split), (split, first_day))
  alpha_report(before).save(edit month)
  month.update_supplier(0, supplier("Alpha", 80, [("447", 0.20)]))
  alpha_report(after).save(edit month)
  price_4471_apart(edit month)
  alpha_report(after).save(edit month)
  expect sent(month) == [("447", 0.10, 1000)]
}

test "old minutes with decimals aren't rounded again when their dial codes part" {
  var month = promised_month()
  form = alpha_report("Alpha,4471,100.5\nAlpha,4472,899.5")
  form.save(edit month)
  price_4471_apart(edit month)
  expect form.outcome(month).month == month
}

test "a dial code that's lowered loses its latest minutes, in whichever destination they are" {
  var month = after_first_day()
  price_4471_apart(edit month)
  alpha_report("Alpha,4471,150\nAlpha,4472,900").save(edit month)
  cases: List<(Int, List<(Text, Price, Int)>)> = [
    (120, [("447", 0.10, 1000), ("4471", 0.30, 20)]),
    (80, [("447", 0.10, 980)]),
  ]
  (minutes, expected) = each(cases)
  ReportForm { ..alpha_report("Alpha,4471,{minutes}\nAlpha,4472,900"), lowers_sent: true }.save(
    edit month
  )
  expect sent(month) == expected
}

test "a fall in one dial code doesn't stand in for the rate that another's new minutes need" {
  var month = after_first_day()
  month.update_supplier(0, supplier("Alpha", 80, []))
  expect alpha_report("Alpha,4471,50\nAlpha,4472,950").outcome(month) fails Rejection {
    reasons: ["Line 4: Alpha has no rate for +447, to price its new minutes."],
  }
}

test "a fraction that was rounded away isn't new later, and needs no rate" {
  var month = promised_month()
  price_4471_apart(edit month)
  form = alpha_report("Alpha,4471,0.4\nAlpha,4472,1000.2")
  form.save(edit month)
  month.update_supplier(0, supplier("Alpha", 80, each([("447", 0.20)], [])))
  expect form.outcome(month).month == month
}

test "the last fraction of a figure that falls to nothing isn't new at a second load" {
  var month = after_first_day()
  month.add_destination(Traffic { name: "London", code: "4471", sent: [0, 0], forecast: 0 })
  form = ReportForm { ..alpha_report("Alpha,4471,0.4\nAlpha,44712,0.3"), lowers_sent: true }
  form.save(edit month)
  expect form.outcome(month).month == month
}

test "a fraction stays with its supplier when one before it is removed, and through a backup" {
  var month = Month([supplier("Idle", 80, [])] + promised_month().suppliers)
  month.add_destination(Traffic { name: "UK mobile", code: "447", sent: [0, 0, 0], forecast: 0 })
  alpha_report("Idle,4472,0.2\nAlpha,4471,0.4").save(edit month)
  month.remove_supplier(0)
  month = json.decode<Month>(json.encode(month))
  price_4471_apart(edit month)
  alpha_report("Alpha,4471,0.8").save(edit month)
  expect sent(month).is_empty() and month.fractions.size == 2
}

test "dial codes and fractions are saved and read under the names that backups already have" {
  var month = promised_month()
  lines = "Alpha,4471,100.25\nAlpha,4472,900\nBeta,4473,0.4"
  form_of(lines, counts_longer: true, lowers_sent: true).save(edit month)
  saved = json.encode(month)
  expect saved.contains(
    `"kept":[[{"minutes":1000,"price":0.10000,"dialed":[["4471","100.25"],["4472","900"]]}],[]]`
  )
  expect saved.ends_with(`"fractions":[[{"home":"447","supplier":1,"code":"4473"},"0.4"]]}`)
  expect json.try_decode<Month>(saved) == month
}
