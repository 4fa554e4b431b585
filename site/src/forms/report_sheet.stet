// The switch's report as text, whose lines are added up and checked against the month.
import ../rules/dial_codes { Breakdown, Falls, fallen_from }
import ../rules/month { Month }
import ../rules/report { Figures, Report }
import ../rules/split { Split }
import ../rules/tally { Tally }
import ../rules/units { Minutes, Name, Prefix, max_minutes }
import ./longer_prefixes { counted_under, counts_each_once }
import ./old_minutes { Parted, part_from_old, recount_all }
import ./report_lines { BadLine, Line, Lines, read_lines }

const max_listed = 20

// Why a report can't be loaded, in sentences.
pub data Rejection { reasons: List<Text> }

// All of the lines for one prefix. `naming` is the first of them that names its destination.
data Group { sums: List<Tally>, naming: Line? = none }

// `longer` has each destination that took in longer prefixes, and how many different ones.
pub data Sheet { report: Report, longer: Map<Prefix, Size>, breakdown: Breakdown, falls: Falls }

pub fn read_report(text: Str, month: Month, counts_longer: Bool) -> Sheet {
  spec written = read_lines(text, month.suppliers).good
  spec parted = part_from_old(written, month)
  claim if succeeds { month.has_dial_codes() or result.falls.is_empty() }
  claim if succeeds and not counts_longer and not month.has_dial_codes() {
    adds_up(written, result.report) and result.longer.is_empty()
  }

  claim if succeeds and not counts_longer { adds_up(parted.given + parted.rest, result.report) }
  claim if succeeds and counts_longer {
    adds_up(parted.given + under_destinations(parted.rest, month), result.report)
  }

  Lines { good, bad } = read_lines(text, month.suppliers)
  if good.is_empty() and bad.is_empty() {
    fail Rejection { reasons: ["The report has no lines of minutes."] }
  }

  Parted { given, rest } = part_from_old(good, month)
  lines = if counts_longer { under_destinations(rest, month) } else { rest }
  counted = given + lines
  groups = added_up(counted, month.suppliers.size)
  (breakdown, falls) = if counts_longer or month.has_dial_codes() {
    recount_all(counted, month)
  } else {
    (Breakdown {}, Falls())
  }

  var faults = bad
  for line in lines {
    group = groups.get(line.code) else panic("every line has its group")
    if fault_of(line, group, month, falls) is some(reason) {
      faults.push(BadLine { number: line.number, reason })
    }
  }

  if not faults.is_empty() { fail Rejection { reasons: listed(faults) } }
  Sheet { report: report_from(groups), longer: count_longer(counted), breakdown, falls }
}

// Every line has its prefix in the report, and each figure is the sum of its own supplier's lines,
// rounded once.
spec fn adds_up(lines: [Line], report: Report) -> Bool {
  lines.all(it => report.has(it.code)) and every code, figures in report {
    every supplier, minutes in figures.sent { minutes == sum_of(lines, code, supplier).rounded() }
  }
}

spec fn sum_of(lines: [Line], code: Prefix, supplier: Size) -> Tally {
  claim if lines.all(it => it.code != code) { result == Tally() }

  last = lines.last() else return Tally()
  earlier = sum_of(lines[..lines.size - 1], code, supplier)
  if last.code == code and last.supplier == supplier { earlier.plus(last.minutes) } else { earlier }
}

// Lines are also counted under the destinations that this report adds, wherever that gives other
// figures.
fn under_destinations(lines: [Line], month: Month) -> List<Line> {
  require lines.all(it => it.supplier < month.suppliers.size)
  claim counts_each_once(lines, result, month.suppliers)

  // No line is counted under a shorter prefix than that of a destination that it begins with.
  claim every at, line in lines {
    every it in month.destinations {
      if line.code.starts_with(it.traffic.code) { result[at].code.starts_with(it.traffic.code) }
    }
  }

  var codes = Map.of(month.destinations, it => (it.traffic.code, true))
  var counted = counted_under(codes, lines, month.suppliers)
  loop {
    invariant month.destinations.all(it => codes.has(it.traffic.code))

    sent = whole_minutes(counted, month.suppliers.size)
    if sent.all((code, _) => codes.has(code)) { return counted }
    for code, _ in sent { codes[code] = true }

    again = counted_under(codes, lines, month.suppliers)
    if whole_minutes(again, month.suppliers.size) == sent { return counted }
    counted = again
  }
}

// Each supplier's figure, for just the prefixes that have minutes after rounding.
fn whole_minutes(lines: [Line], supplier_count: Size) -> Map<Prefix, List<Int>> {
  var sent = Map<Prefix, List<Int>>()
  for code, group in added_up(lines, supplier_count) {
    figures = group.sums.map(sum => sum.rounded())
    if figures.any(it => it > 0) { sent[code] = figures }
  }

  sent
}

fn added_up(lines: [Line], supplier_count: Size) -> Map<Prefix, Group> {
  require lines.all(it => it.supplier < supplier_count)
  claim lines.all(it => result.has(it.code))
  claim every code, group in result {
    group.sums.size == supplier_count
      and every supplier, sum in group.sums { sum == sum_of(lines, code, supplier) }
  }

  var groups = Map<Prefix, Group>()
  for at, line in lines {
    invariant lines[..at].all(it => groups.has(it.code))
    invariant every code, group in groups {
      group.sums.size == supplier_count
        and every supplier, sum in group.sums { sum == sum_of(lines[..at], code, supplier) }
    }

    edit group =
      groups.get_or_insert(line.code, Group { sums: List.filled(supplier_count, Tally()) })
    group.sums[line.supplier].add(line.minutes)
    if group.naming is none and not line.destination.is_empty() { group.naming = line }
  }

  groups
}

fn count_longer(counted: [Line]) -> Map<Prefix, Size> {
  claim if counted.all(it => it.code == it.dial_code) { result.is_empty() }

  var longer = Map<Prefix, Set<Prefix>>()
  for line in counted {
    if line.code != line.dial_code { longer.get_or_insert(line.code, Set()).add(line.dial_code) }
  }

  Map.of(longer.keys(), code => (code, longer[code].size))
}

// What's wrong with a line that reads well, now that it has been added to the others.
fn fault_of(line: Line, group: Group, month: Month, falls: Falls) -> Text? {
  known = month.find_destination(line.code)
  if known is none
      and group.naming?.number == line.number
      and Name.of(line.destination) is none
      and group.sums.any(sum => sum.rounded() > 0) {
    return "The destination's name is too long."
  }

  if line.minutes.is_zero() { return none }
  supplier = month.suppliers[line.supplier]
  sum = group.sums[line.supplier].rounded()
  if sum > max_minutes {
    return "{supplier.name}'s minutes to +{line.code} come to more than 100,000,000."
  }

  earlier = known.map(at => month.destinations[at].traffic.sent[line.supplier]) else 0
  if sum > earlier - fallen_from(line.code, line.supplier, falls)
      and not supplier.has_rate_for(line.code) {
    return "{supplier.name} has no rate for +{line.code}, to price its new minutes."
  }

  none
}

fn report_from(groups: Map<Prefix, Group>) -> Report {
  claim every code, _ in groups { result.has(code) }
  claim every code, figures in result {
    groups.get(code) is some(group)
      and figures.sent.size == group.sums.size
      and every supplier, minutes in figures.sent { minutes == group.sums[supplier].rounded() }
  }

  var report = Report()
  for code, group in groups { report[code] = group.figures(code) }

  report
}

// A name that's too long has been refused by now, unless it won't be used.
fn Group.figures(self, code: Prefix) -> Figures {
  sent: Split = @sums.map(sum => Minutes(sum.rounded()))
  Figures { name: Name.of(@naming?.destination else "") else "+{code}", sent }
}

fn listed(take faults: List<BadLine>) -> List<Text> {
  faults.sort_by(it => it.number)
  var reasons = faults[..min(faults.size, max_listed)].map(it => "Line {it.number}: {it.reason}")
  if faults.size > max_listed {
    reasons.push("And {(faults.size - max_listed).with_noun("more bad line", "more bad lines")}.")
  }

  reasons
}
