// The steps from the text of the switch's report to its figures, or to the reasons for refusing it.
import ../rules/dial_codes { Breakdown, Falls, fallen_from }
import ../rules/month { Month }
import ../rules/report { Report }
import ../rules/units { Name, Prefix, max_minutes }
import ./longer_prefixes { count_longer, under_destinations }
import ./old_minutes { recount_all, set_old_apart }
import ./report_lines { BadLine, Line, read_lines }
import ./report_sums { Group, added_up, adds_up, report_from }

const max_listed = 20

// Why a report can't be loaded, in sentences.
pub data Rejection { reasons: List<Text> }

// `longer` has each destination that took in longer prefixes, and how many different ones.
pub data Sheet { report: Report, longer: Map<Prefix, Size>, breakdown: Breakdown, falls: Falls }

pub fn read_report(text: Str, month: Month, counts_longer: Bool) -> Sheet {
  spec as_written = read_lines(text, month.suppliers).good
  spec as_parted = set_old_apart(as_written, month)
  claim if succeeds { month.has_dial_codes() or result.falls.is_empty() }
  claim if succeeds and not counts_longer and not month.has_dial_codes() {
    adds_up(as_written, result.report) and result.longer.is_empty()
  }

  claim if succeeds and not counts_longer {
    adds_up(as_parted.old_minutes + as_parted.others, result.report)
  }

  claim if succeeds and counts_longer {
    adds_up(as_parted.old_minutes + under_destinations(as_parted.others, month), result.report)
  }

  // 1. Read each line by itself.
  written = read_lines(text, month.suppliers)
  if written.good.is_empty() and written.bad.is_empty() {
    fail Rejection { reasons: ["The report has no lines of minutes."] }
  }

  // 2. Find each minute's destination. Old minutes stay in the one that has them.
  var parted = set_old_apart(written.good, month)
  if counts_longer { parted.others = under_destinations(parted.others, month) }
  counted = parted.old_minutes + parted.others

  // 3. Add up each figure, and compare its dial codes with those that the month remembers.
  groups = added_up(counted, month.suppliers.size)
  (breakdown, falls) = recount_if_needed(counted, month, counts_longer)

  // 4. Refuse the whole report if any line is bad.
  faults = written.bad + faults_in(parted.others, groups, month, falls)
  if not faults.is_empty() { fail Rejection { reasons: listed(faults) } }
  Sheet { report: report_from(groups), longer: count_longer(counted), breakdown, falls }
}

// A month begins to remember dial codes with the box for longer prefixes. Without it, and with none
// remembered, every line is under its own prefix, so there's no dial code to keep and none to fall.
// A recount would still keep the figures that round to nothing, and tie later reports to them.
fn recount_if_needed(counted: [Line], month: Month, counts_longer: Bool) -> (Breakdown, Falls) {
  if counts_longer or month.has_dial_codes() {
    recount_all(counted, month)
  } else {
    (Breakdown {}, Falls())
  }
}

fn faults_in(
  lines: [Line],
  groups: Map<Prefix, Group>,
  month: Month,
  falls: Falls,
) -> List<BadLine> {
  lines.filter_map(line => {
    group = groups.get(line.code) else panic("every line has its group")
    BadLine { number: line.number, reason: try fault_of(line, group, month, falls) }
  })
}

// What's wrong with a line that reads well, now that it has been added to the others.
fn fault_of(line: Line, group: Group, month: Month, falls: Falls) -> Text? {
  known = month.find_destination(line.code)
  if known is none
      and group.naming?.number == line.number
      and Name.of(line.destination) is none
      and group.sums.any(sum => sum.rounded() > 0) {
    return "The destination's name is too long."
  }

  if line.minutes.is_zero() { return none }
  supplier = month.suppliers[line.supplier]
  sum = group.sums[line.supplier].rounded()
  if sum > max_minutes {
    return "{supplier.name}'s minutes to +{line.code} come to more than 100,000,000."
  }

  earlier = known.map(at => month.destinations[at].traffic.sent[line.supplier]) else 0
  if sum > earlier - fallen_from(line.code, line.supplier, falls)
      and not supplier.has_rate_for(line.code) {
    return "{supplier.name} has no rate for +{line.code}, to price its new minutes."
  }

  none
}

fn listed(take faults: List<BadLine>) -> List<Text> {
  faults.sort_by(it => it.number)
  var reasons = faults[..min(faults.size, max_listed)].map(it => "Line {it.number}: {it.reason}")
  if faults.size > max_listed {
    reasons.push("And {(faults.size - max_listed).with_noun("more bad line", "more bad lines")}.")
  }

  reasons
}
