import random
import ../example { example_month }
import ../rules/fixtures { promised_month, small_month, supplier }
import ../rules/month { Traffic }
import ../rules/outlook { Outlook }
import ../rules/units { Price }
import ./report_fixtures { form_of, listed_price }
import ./report_preview { Crossing, Lowered, Preview }

fn preview(month: Month, lines: Str) -> Preview {
  outcome = form_of(lines).outcome(month)
  Preview.of(month, outcome.month, outcome.longer, outcome.falls)
}

test "a report that lowers a figure is saved only with the box on" {
  form = form_of(each("Alpha,447,999\nBeta,447,900", "Alpha,447,1500"))
  var month = promised_month()
  expect form.save(edit month) fails Rejection { .. }
  expect month == promised_month()
  ReportForm { ..form, lowers_sent: true }.save(edit month)
  expect month == form.outcome(promised_month()).month
}

test "the pace needs a day within a month of 28 to 31" {
  form = ReportForm { ..form_of("Alpha,447,1300"), follows_pace: true }
  for (day, days) in [("1", "28"), ("28", "28"), (" 31", "31 ")] {
    _ = ReportForm { ..form, day, days }.outcome(promised_month())
  }

  (day, days) = each(("0", "30"), ("31", "30"), ("1", "27"), ("1", "32"), ("", "30"), ("2.5", "30"))
  expect ReportForm { ..form, day, days }.outcome(promised_month()) fails Rejection { .. }
}

test "a forecast that would pass the limit is explained" {
  form = ReportForm { ..form_of("Alpha,447,4000000"), follows_pace: true, day: "1", days: "30" }
  expect form.outcome(promised_month()) fails Rejection {
    reasons: ["UK mobile would have more than 100,000,000 minutes still to come."],
  }
}

test "a preview doesn't set a lowered figure against new minutes" {
  shown = preview(small_month(), "Ash,447,200\nBirch,447,1000\nCedar,33,850\nCedar,49,150")
  expect shown.new_minutes == [("Ash", 0), ("Birch", 600), ("Cedar", 150)]
  expect shown.added.map(it => Text(it.name)) == ["+49"]
  expect shown.lowered
    == [Lowered { destination: "France", code: "33", supplier: "Cedar", from: 900, to: 850 }]
  expect shown.crossings == [
    Crossing { supplier: "Birch", goal: :promise, is_won: true },
    Crossing { supplier: "Cedar", goal: :discount, is_won: true },
  ]

  // Ash has 600 minutes at 0.10 and Birch 1,000 at 0.12. Cedar's 1,400 at 0.20 and 150 at 0.13 have
  // 20% off.
  expect shown.to_come == (1500, 950) and shown.total == (508, 419.60)
}

test "on the example, a day that went as planned keeps Aurum's promise" {
  var month = example_month(), lines = ""
  month.assign(6, [0, 0, 40_000, 140_000])
  for it in month.destinations {
    for at, supplier in month.suppliers {
      lines.add("{supplier.name},{it.traffic.code},{it.traffic.sent[at] + it.planned[at] / 15}\n")
    }
  }

  expect Outlook.of(month).loads[3].minutes == 300_000
  shown = preview(month, lines)
  expect shown.crossings.is_empty() and shown.total.0 == shown.total.1
}

const nested: List<Prefix> = ["4", "44", "447", "4471", "44712", "4472", "33", "331", "3315"]

data Entry { supplier: Size, code: Prefix, tenths: Int }

// A month with nothing sent, and a report whose lines all have a rate. Their prefixes lie inside
// each other, and there are only two prices, so that many are the same. Each line's minutes are a
// multiple of `step` tenths.
fn drawn_report(seed: u32, step: Int) -> (Month, List<Entry>) {
  var dice = random.new(seed), month = Month()
  for at in 0..3 {
    var prices = List<(Prefix, Price)>()
    for code in nested {
      if dice.below(2) == 0 {
        prices.push((code, if dice.below(3) == 0 { 0.30 } else { 0.10 }))
      }
    }

    month.add_supplier(supplier("S{at}", 80, prices))
  }

  for code in nested {
    if dice.below(4) == 0 {
      month.add_destination(Traffic { name: "Land {code}", code, sent: [0, 0, 0], forecast: 0 })
    }
  }

  // The first line is there so that the report is never empty.
  var entries: List<Entry> = [Entry { supplier: 0, code: "1", tenths: 0 }]
  for _ in 0..dice.below(20) {
    entry = Entry {
      supplier: dice.below(3),
      code: nested[dice.below(nested.size)],
      tenths: dice.below(9) * step,
    }

    if listed_price(month, entry.supplier, entry.code) is not none { entries.push(entry) }
  }

  (month, entries)
}

fn loaded_with(month: Month, entries: [Entry], counts_longer: Bool) -> Month {
  lines = entries.map(it => "S{it.supplier},{it.code},{it.tenths / 10}.{it.tenths % 10}").join("\n")
  form_of(lines, counts_longer: counts_longer).outcome(month).month
}

// The figures that aren't zero, by prefix and supplier.
type Sent = Map<(Prefix, Size), Int>

fn sent_in(month: Month) -> Sent {
  var sent = Sent()
  for it in month.destinations {
    for at, minutes in it.traffic.sent {
      if minutes > 0 { sent[(it.traffic.code, at)] = minutes }
    }
  }

  sent
}

// Counts each line under the longest of `codes` that it begins with, unless that would change its
// price, and rounds each figure once.
fn sent_by_hand(month: Month, entries: [Entry], codes: [Prefix]) -> Sent {
  var sent = Sent()
  for it in entries {
    fit = codes.filter(code => it.code.starts_with(code)).max_by(code => code.size) else it.code
    keeps_price = listed_price(month, it.supplier, fit) == listed_price(month, it.supplier, it.code)
    sent.get_or_insert((if keeps_price { fit } else { it.code }, it.supplier), 0) += it.tenths
  }

  for _, edit figure in sent { figure = (figure + 5) / 10 }

  sent.retain((_, figure) => figure > 0)
  sent
}

test "reports of nested prefixes are counted as they are by hand, and a second load changes nothing" (
  seed: u32,
) {
  (month, entries) = drawn_report(seed, each(1, 7))
  expect sent_in(loaded_with(month, entries, false)) == sent_by_hand(month, entries, [])
  loaded = loaded_with(month, entries, true)
  expect loaded_with(loaded, entries, true) == loaded
  expect sent_in(loaded)
    == sent_by_hand(month, entries, loaded.destinations.map(it => it.traffic.code))

  // The destinations that a report adds take in its other lines only if a second load would
  // otherwise change a figure.
  codes = month.destinations.map(it => it.traffic.code)
  first = sent_by_hand(month, entries, codes)
  second = sent_by_hand(month, entries, codes + first.keys().map(it => it.0))
  expect (sent_in(loaded) == first) == (second == first)
}

test "counting longer prefixes loses no supplier a whole minute, and changes no bill" (seed: u32) {
  (month, entries) = drawn_report(seed, 10)
  (on, off) = (loaded_with(month, entries, true), loaded_with(month, entries, false))
  for at in 0..3 {
    tenths = entries.filter(it => it.supplier == at).sum(it => it.tenths)
    expect Outlook.of(on).sent_with(at) * 10 == tenths
    expect Outlook.of(on).bill(at) == Outlook.of(off).bill(at)
  }
}
