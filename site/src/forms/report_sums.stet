// Adds up a report's lines, by their supplier and the destination that they're counted under.
import ../rules/report { Figures, Report }
import ../rules/split { Split }
import ../rules/tally { Tally }
import ../rules/units { Minutes, Name, Prefix }
import ./report_lines { Line }

// All of the lines under one prefix. `naming` is the first of them that names its destination.
pub data Group { sums: List<Tally>, naming: Line? = none }

// Every line has its prefix in the report, and each figure is the sum of its own supplier's lines,
// rounded once.
pub spec fn adds_up(lines: [Line], report: Report) -> Bool {
  lines.all(it => report.has(it.code)) and every code, figures in report {
    every supplier, minutes in figures.sent { minutes == sum_of(lines, code, supplier).rounded() }
  }
}

spec fn sum_of(lines: [Line], code: Prefix, supplier: Size) -> Tally {
  claim if lines.all(it => it.code != code) { result == Tally() }

  last = lines.last() else return Tally()
  earlier = sum_of(lines[..lines.size - 1], code, supplier)
  if last.code == code and last.supplier == supplier { earlier.plus(last.minutes) } else { earlier }
}

pub fn added_up(lines: [Line], supplier_count: Size) -> Map<Prefix, Group> {
  require lines.all(it => it.supplier < supplier_count)
  claim lines.all(it => result.has(it.code))
  claim every code, group in result {
    group.sums.size == supplier_count
      and every supplier, sum in group.sums { sum == sum_of(lines, code, supplier) }
  }

  var groups = Map<Prefix, Group>()
  for at, line in lines {
    invariant lines[..at].all(it => groups.has(it.code))
    invariant every code, group in groups {
      group.sums.size == supplier_count
        and every supplier, sum in group.sums { sum == sum_of(lines[..at], code, supplier) }
    }

    edit group =
      groups.get_or_insert(line.code, Group { sums: List.filled(supplier_count, Tally()) })
    group.sums[line.supplier].add(line.minutes)
    if group.naming is none and not line.destination.is_empty() { group.naming = line }
  }

  groups
}

// Each supplier's figure, for just the prefixes that have minutes after rounding.
pub fn whole_minutes(lines: [Line], supplier_count: Size) -> Map<Prefix, List<Int>> {
  var sent = Map<Prefix, List<Int>>()
  for code, group in added_up(lines, supplier_count) {
    figures = group.sums.map(sum => sum.rounded())
    if figures.any(it => it > 0) { sent[code] = figures }
  }

  sent
}

pub fn report_from(groups: Map<Prefix, Group>) -> Report {
  claim every code, _ in groups { result.has(code) }
  claim every code, figures in result {
    groups.get(code) is some(group)
      and figures.sent.size == group.sums.size
      and every supplier, minutes in figures.sent { minutes == group.sums[supplier].rounded() }
  }

  var report = Report()
  for code, group in groups { report[code] = group.figures(code) }

  report
}

// A name that's too long has been refused by now, unless it won't be used.
fn Group.figures(self, code: Prefix) -> Figures {
  sent: Split = @sums.map(sum => Minutes(sum.rounded()))
  Figures { name: Name.of(@naming?.destination else "") else "+{code}", sent }
}
