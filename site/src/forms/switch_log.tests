// Follows a month through its reports, beside a log that has the price of every single minute to
// each dial code. The log is written from README.md's rules, and knows nothing of destinations.
import json
import random
import ../rules/fixtures { supplier }
import ../rules/month { Month, Traffic }
import ../rules/units { FineUsd, Prefix, Price }
import ./report_fixtures { form_of, listed_price }
import ./report_form { ReportForm }
import ./report_preview { Preview }

const dial_codes: List<Prefix> = ["4471", "44712", "4472", "4473", "4480", "331"]
const prefixes: List<Prefix> = ["44", "447", "4471", "44712", "4472", "33"]

// What the switch has counted, in tenths of a minute, by supplier and dial code.
type Counts = Map<(Size, Prefix), Int>

// The price of each minute that a report has given, the earliest first.
type Log = Map<(Size, Prefix), List<Price>>

// There are few prices, so that a dial code often has its destination's.
fn change_list(edit month: Month, at: Size, edit dice: random.Rng) {
  var prices = List<(Prefix, Price)>()
  if dice.below(6) > 0 { prices = [("4", 1), ("3", 1)] }
  for prefix in prefixes {
    if dice.below(4) == 0 { prices.push((prefix, FineUsd(1 + dice.below(3)))) }
  }

  month.update_supplier(at, supplier("S{at}", 80, prices))
}

fn add_destination(edit month: Month, code: Prefix) {
  if month.find_destination(code) is not none { return }
  month.add_destination(Traffic { name: "Land", code, sent: [0, 0, 0], forecast: 500 })
}

// The last supplier has a rate for everything, so that no forecast is refused.
fn first_month(edit dice: random.Rng) -> Month {
  var month = Month(List.filled_by(3, at => supplier("S{at}", 80, [("4", 9), ("3", 9)])))
  for at in 0..2 { change_list(edit month, at, edit dice) }

  add_destination(edit month, "447")
  month
}

// Something that may happen between two reports.
fn pass_time(edit month: Month, edit dice: random.Rng) {
  match dice.below(4) {
    0 => add_destination(edit month, prefixes[dice.below(prefixes.size)])
    1 => month = json.try_decode<Month>(json.encode(month)) else panic("it can't be loaded")
    else => change_list(edit month, dice.below(2), edit dice)
  }
}

// Each count may rise by some tenths, which `rise` draws. A few of those calls have no rate.
fn after_calls(
  take counts: Counts,
  month: Month,
  edit dice: random.Rng,
  rise: fn(edit random.Rng) -> Int,
) -> Counts {
  for at in 0..2 {
    for code in dial_codes {
      odds = if listed_price(month, at, code) is none { 30 } else { 2 }
      if dice.below(odds) == 0 { counts.get_or_insert((at, code), 0) += rise(edit dice) }
    }
  }

  counts
}

// One count may be corrected to a lower one. 4471 and 44712 are left alone, since a fall in one
// and a rise in the other are taken to be the same calls.
fn after_correction(take counts: Counts, edit dice: random.Rng) -> Counts {
  code = dial_codes[dice.below(dial_codes.size)]
  if not code.starts_with("4471") and edit counts.get((dice.below(2), code)) is some(tenths) {
    tenths = dice.below(tenths / 10 + 1) * 10
  }

  counts
}

// The first line is there so that the report is never empty.
fn switch_report(counts: Counts, counts_longer: Bool, lowers_sent: Bool) -> ReportForm {
  lines = counts.map((key, tenths) => "S{key.0},{key.1},{tenths / 10}.{tenths % 10}")
  form_of("S0,1,0\n{lines.join("\n")}", counts_longer: counts_longer, lowers_sent: lowers_sent)
}

fn loaded(take month: Month, form: ReportForm) -> Month? {
  form.save(edit month) catch _ { return none }
  month
}

// This is none if a new minute has no rate, or if an old one is taken off without the box.
fn logged(take log: Log, counts: Counts, month: Month, lowers_sent: Bool) -> Log? {
  for key, tenths in counts {
    edit prices = log.get_or_insert(key, [])
    if prices.size > tenths / 10 and not lowers_sent { return none }
    prices.truncate(tenths / 10)
    while prices.size < tenths / 10 { prices.push(try listed_price(month, key.0, key.1)) }
  }

  log
}

fn prices_logged(log: Log, at: Size) -> List<Price> {
  log.keys().filter(key => key.0 == at).flat_map(key => log[key]).sorted()
}

fn prices_billed(month: Month, at: Size) -> List<Price> {
  batches = month.destinations.flat_map(it => it.kept[at])
  batches.flat_map(it => List.filled(it.minutes, it.price)).sorted()
}

test "through any run of reports, each minute has the price of the day when it was first given" (
  seed: u32,
) {
  var dice = random.new(seed), counts = Counts(), log = Log()
  var month = first_month(edit dice)
  for _ in 0..8 {
    later =
      after_calls(after_correction(counts, edit dice), month, edit dice, it => it.below(6) * 10)
    form = switch_report(later, dice.below(4) > 0, dice.below(3) > 0)
    (next, expected) = (loaded(month, form), logged(log, later, month, form.lowers_sent))
    expect (next is none) == (expected is none)
    (month, log, counts) = (next else continue, expected else continue, later)
    for at in 0..2 { expect prices_billed(month, at) == prices_logged(log, at) }

    pass_time(edit month, edit dice)
  }
}

test "a report that has been loaded changes nothing later, whatever else has changed" (seed: u32) {
  var dice = random.new(seed), counts = Counts()
  var month = first_month(edit dice)
  (least, spread) = each((5, 40), (1, 4))
  for _ in 0..6 {
    later = after_calls(
      after_correction(counts, edit dice),
      month,
      edit dice,
      it => least + it.below(spread),
    )

    // Until the box has been used, a figure that rounds to nothing leaves no trace.
    needs_box = least < 5 and not month.has_dial_codes()
    month = loaded(month, switch_report(later, needs_box or dice.below(4) > 0, true)) else continue
    counts = later
    for _ in 0..2 { pass_time(edit month, edit dice) }

    expect loaded(month, switch_report(counts, dice.below(2) == 0, dice.below(2) == 0)) == month
  }
}

// One sent figure is typed over, or a supplier's prices are corrected. Either may be refused.
fn edit_by_hand(edit month: Month, edit dice: random.Rng) {
  at = dice.below(month.destinations.size)
  var traffic = month.destinations[at].traffic
  traffic.sent[dice.below(2)] = dice.below(12)
  if dice.below(3) == 0 {
    month.correct_prices(dice.below(2)) catch _ {}
  } else {
    month.update_destination(at, traffic) catch _ {}
  }
}

// Its lines have nothing to do with the last report's, and may be for a destination's own prefix.
fn any_counts(month: Month, step: Int, edit dice: random.Rng) -> Counts {
  var counts = Counts()
  for _ in 0..dice.below(12) {
    code = (dial_codes + prefixes)[dice.below(dial_codes.size + prefixes.size)]
    at = dice.below(2)
    if listed_price(month, at, code) is not none { counts[(at, code)] = dice.below(14) * step }
  }

  counts
}

test "whatever came before, each line is counted once, and a second load changes nothing" (
  seed: u32,
) {
  var dice = random.new(seed)
  var month = first_month(edit dice)
  step = each(1, 7, 10)
  for _ in 0..8 {
    counts = any_counts(month, step, edit dice)
    form = switch_report(counts, dice.below(4) > 0, true)
    month = loaded(month, form) else panic("every line has a rate")
    expect loaded(month, ReportForm { ..form, lowers_sent: false }) == month
    for at in 0..2 {
      tenths = counts.keys().filter(key => key.0 == at).sum(key => counts[key])

      // Each figure is rounded once, and is for a destination or for a prefix that wasn't added.
      rounding = if step == 10 { 0 } else { 5 * (month.destinations.size + counts.size) }
      expect (month.destinations.sum(it => it.traffic.sent[at]) * 10 - tenths).abs() <= rounding
    }

    pass_time(edit month, edit dice)
    edit_by_hand(edit month, edit dice)
  }
}

test "a report needs the box for lowering just when its preview lists something lowered" (
  seed: u32,
) {
  var dice = random.new(seed)
  var month = first_month(edit dice)
  for _ in 0..8 {
    form = switch_report(any_counts(month, 7, edit dice), dice.below(4) > 0, false)
    outcome = form.outcome(month)
    preview = Preview.of(month, outcome.month, outcome.longer, outcome.falls)
    expect preview.lowered.is_empty() == not preview.needs_lowering_box
    expect preview.lowered.is_empty() == (loaded(month, form) is not none)
    month = outcome.month
    pass_time(edit month, edit dice)
  }
}
