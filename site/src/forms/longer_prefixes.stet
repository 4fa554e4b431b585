// Which destination each line of a report is counted under, when the switch's prefixes are longer.
import ../rules/month { Month }
import ../rules/rates { longest_prefix }
import ../rules/supplier { Supplier }
import ../rules/units { Prefix, Price }
import ./report_lines { Line }
import ./report_sums { whole_minutes }

// The destinations' prefixes. Only the keys matter.
type Codes = Map<Prefix, Bool>

// Counts lines under the month's destinations. They're also counted under those that this report
// adds, wherever that gives other figures, or else a second load would move them.
pub fn under_destinations(lines: [Line], month: Month) -> List<Line> {
  require lines.all(it => it.supplier < month.suppliers.size)
  claim counts_each_once(lines, result, month.suppliers)

  // No line is counted under a shorter prefix than that of a destination that it begins with.
  claim every at, line in lines {
    every it in month.destinations {
      if line.code.starts_with(it.traffic.code) { result[at].code.starts_with(it.traffic.code) }
    }
  }

  var codes = Map.of(month.destinations, it => (it.traffic.code, true))
  var counted = counted_under(codes, lines, month.suppliers)
  loop {
    invariant month.destinations.all(it => codes.has(it.traffic.code))

    sent = whole_minutes(counted, month.suppliers.size)
    if sent.all((code, _) => codes.has(code)) { return counted }
    for code, _ in sent { codes[code] = true }

    again = counted_under(codes, lines, month.suppliers)
    if whole_minutes(again, month.suppliers.size) == sent { return counted }
    counted = again
  }
}

// Gives each line the prefix that it's counted under. One that moves no longer names a destination.
fn counted_under(codes: Codes, lines: [Line], suppliers: [Supplier]) -> List<Line> {
  require lines.all(it => it.supplier < suppliers.size)
  claim counts_each_once(lines, result, suppliers)
  claim every at, line in lines {
    is_code_for(line.code, codes, suppliers[line.supplier], result[at].code)
  }

  lines.map(line => {
    code = code_for(line.code, codes, suppliers[line.supplier])
    if code == line.code { line } else { Line { ..line, code, destination: "" } }
  })
}

// Each line is there once, with its own supplier and minutes, and under a prefix that it begins
// with and that has the same price in that supplier's list.
spec fn counts_each_once(written: [Line], counted: [Line], suppliers: [Supplier]) -> Bool {
  counted.size == written.size and every at, was in written {
    now = counted[at]
    now.supplier == was.supplier
      and now.minutes == was.minutes
      and was.code.starts_with(now.code)
      and suppliers.get(was.supplier) is some(supplier)
      and supplier.route_to(now.code)?.price == supplier.route_to(was.code)?.price
  }
}

// It's the longest destination that fits, unless there's none or that has another price.
spec fn is_code_for(dial_code: Prefix, codes: Codes, supplier: Supplier, code: Prefix) -> Bool {
  if longest_prefix(codes, dial_code) is some(longest)
      and supplier.route_to(longest)?.price == supplier.route_to(dial_code)?.price {
    code == longest
  } else {
    code == dial_code
  }
}

// A destination's minutes all have its own prefix's price, so it can't take in a dial code for
// which the supplier has another.
fn code_for(dial_code: Prefix, codes: Codes, supplier: Supplier) -> Prefix {
  longest = longest_prefix(codes, dial_code) else return dial_code
  if price_of(longest, supplier) == price_of(dial_code, supplier) { longest } else { dial_code }
}

fn price_of(prefix: Prefix, supplier: Supplier) -> Price? { supplier.route_to(prefix)?.price }

// Each destination that took in longer prefixes, and how many different ones.
pub fn count_longer(counted: [Line]) -> Map<Prefix, Size> {
  claim if counted.all(it => it.code == it.dial_code) { result.is_empty() }

  var longer = Map<Prefix, Set<Prefix>>()
  for line in counted {
    if line.code != line.dial_code { longer.get_or_insert(line.code, Set()).add(line.dial_code) }
  }

  Map.of(longer.keys(), code => (code, longer[code].size))
}
