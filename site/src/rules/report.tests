import random
import ./drawn { drawn_month }
import ./fixtures { promised_month, supplier }
import ./outlook { Outlook }
import ./units { Price }

fn report_of(rows: [(Prefix, Split)]) -> Report {
  Map.of(rows, ((code, sent)) => (code, Figures { name: "Land {code}", sent }))
}

fn at_pace(day: Int, days: Int) -> Forecasting { :follow(Pace { day, days }) }

test "a day that went as planned uses up each supplier's own plan" {
  month = with_report(promised_month(), report_of([("447", [1300, 300])]), :keep_minutes)
  expect month.destinations[0].planned == [300, 300] and Outlook.of(month).total() == 250
}

test "the pace rounds halves up" {
  (sent, to_come) = each((1, 1), (2, 1), (3, 2))
  month = with_report(promised_month(), report_of([("447", [sent, 0])]), at_pace(20, 30))
  expect month.destinations[0].traffic.forecast == to_come
}

test "a destination with nothing sent, before or after, is left alone" {
  var month = promised_month()
  month.add_destination(Traffic { name: "London", code: "4420", sent: [0, 0], forecast: 90 })
  month.assign(1, [50, 40])
  report = report_of(each([("447", [1300, 300])], [("4420", [0, 0])]))
  loaded = with_report(month, report, each(Forecasting.keep_minutes, at_pace(10, 30)))
  expect loaded.destinations[1] == month.destinations[1]
}

test "a destination that nobody has a rate for gets none to come" {
  var month = Month([supplier("Alpha", 80, [("44", 0.10)])])
  month.add_destination(Traffic { name: "UK", code: "44", sent: [100], forecast: 0 })
  month.update_supplier(0, supplier("Alpha", 80, []))
  forecasting = each(Forecasting.keep_minutes, at_pace(10, 30))
  expect with_report(month, report_of([("44", [60])]), forecasting).destinations[0].traffic
    == Traffic { name: "UK", code: "44", sent: [60], forecast: 0 }
}

test "a forecast may reach the limit, but not pass it" {
  month = with_report(promised_month(), report_of([("447", [100_000_000, 0])]), at_pace(15, 30))
  expect month.destinations[0].traffic.forecast == 100_000_000
  expect with_report(
    month,
    report_of([("447", [100_000_000, 1])]),
    at_pace(15, 30),
  ) fails :too_many_to_come("UK mobile")
  expect with_report(
    month,
    report_of([("447", [99_999_999, 0])]),
    :keep_minutes,
  ) fails :too_many_to_come("UK mobile")
}

// A destination with the price of every single minute that each supplier has sent there.
data Ledger { name: Text, code: Text, prices: List<List<Price>>, planned: List<Int> }

fn ledgers_of(month: Month) -> List<Ledger> {
  month.destinations.map(it => Ledger {
    name: it.traffic.name,
    code: it.traffic.code,
    prices: it.kept.map(
      batches => batches.flat_map(batch => List.filled(batch.minutes, batch.price))
    ),
    planned: it.planned.map(minutes => Int(minutes)),
  })
}

// README.md's rules for a report, a minute at a time. This is none if the report has to be refused.
fn by_hand(month: Month, report: Report, forecasting: Forecasting) -> List<Ledger>? {
  count = month.suppliers.size
  var ledgers = ledgers_of(month)
  for code, figures in report {
    if figures.sent.any(it => it > 0) and ledgers.all(it => it.code != code) {
      prices = List.filled(count, List<Price>())
      ledgers.push(Ledger { name: figures.name, code, prices, planned: List.filled(count, 0) })
    }
  }

  for edit ledger in ledgers {
    routes = month.suppliers.map(it => it.route_to(ledger.code))
    (before, remaining) = (ledger.prices.sum(it => it.size), ledger.planned.sum())
    for at, route in routes {
      figure = report.get(ledger.code).map(it => it.sent[at]) else 0
      ledger.prices[at].truncate(figure)
      while ledger.prices[at].size < figure {
        ledger.prices[at].push(try route?.price)
        if ledger.planned[at] > 0 { ledger.planned[at] -= 1 }
      }
    }

    after = ledger.prices.sum(it => it.size)
    if before + after == 0 { continue }
    to_come = match forecasting {
      :keep_minutes => remaining - (after - before)
      :follow(pace) =>
        (F64(after * (pace.days - pace.day)) / F64(pace.day) + 0.5).floor().to_int() else 0
    }

    order = List
      .filled_by(count, at => at)
      .filter(at => routes[at] is not none)
      .sorted_by(at => routes[at].map(it => (it.price.units, -it.quality)) else (0, 0))
    for at in order {
      while ledger.planned.sum() < to_come { ledger.planned[at] += 1 }
      while ledger.planned.sum() > to_come and ledger.planned[at] > 0 { ledger.planned[at] -= 1 }
    }
  }

  ledgers
}

test "a run of reports leaves the month as it's worked out by hand" (seed: u32) {
  var dice = random.new(seed), month = drawn_month(seed, [9, 0])
  for _ in 0..4 {
    var report = Report()
    for code in ["33", "447", "4479", "49", "1"] {
      if dice.below(4) == 0 { continue }
      sent: Split = month.suppliers.map(it => {
        is_idle = dice.below(if it.has_rate_for(code) { 3 } else { 60 }) != 1
        if is_idle { 0 } else { dice.below(12) }
      })

      report[code] = Figures { name: "New {code}", sent }
    }

    forecasting = if dice.below(2) == 0 {
      :keep_minutes
    } else {
      at_pace(1 + dice.below(28), 28 + dice.below(4))
    }

    expected = by_hand(month, report, forecasting)
    month = with_report(month, report, forecasting) catch _ {
      expect expected is none
      continue
    }

    expect ledgers_of(month) == expected
    expect with_report(month, report, forecasting) == month

    // One list changes before the next report, and drops some of its prefixes.
    at = 1 + dice.below(month.suppliers.size - 1)
    var changed = copy month.suppliers[at]
    changed.rates.retain((code, _) => code.size != seed % 5)
    for _, edit rate in changed.rates { rate.price += 0.001 }

    month.update_supplier(at, changed)
  }
}

test "a report that stays within the plan leaves every bill as it was" (seed: u32) {
  var dice = random.new(seed), report = Report()
  month = drawn_month(seed, [9, 30, 4], scale: 1003)
  for it in month.destinations {
    var sent = it.traffic.sent
    for at, planned in it.planned { sent[at] += dice.below(planned + 1) }

    report[it.traffic.code] = Figures { name: "Ignored", sent }
  }

  (before, after) = (Outlook.of(month), Outlook.of(with_report(month, report, :keep_minutes)))
  for at in 0..month.suppliers.size { expect after.bill(at) == before.bill(at) }
}
