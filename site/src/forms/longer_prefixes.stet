// Which destination each line of a report is counted under, when the switch's prefixes are longer.
import ../rules/rates { longest_prefix }
import ../rules/supplier { Supplier }
import ../rules/units { Prefix, Price }
import ./report_lines { Line }

// The destinations' prefixes. Only the keys matter.
pub type Codes = Map<Prefix, Bool>

// Gives each line the prefix that it's counted under. One that moves no longer names a destination.
pub fn counted_under(codes: Codes, lines: [Line], suppliers: [Supplier]) -> List<Line> {
  lines.map(line => {
    code = home_of(line.code, codes, suppliers[line.supplier])
    if code == line.code { line } else { Line { ..line, code, destination: "" } }
  })
}

// A destination's minutes all have its own prefix's price, so it can't take in a prefix for which
// the supplier has another.
fn home_of(code: Prefix, codes: Codes, supplier: Supplier) -> Prefix {
  longest = longest_prefix(codes, code) else return code
  if price_of(longest, supplier) == price_of(code, supplier) { longest } else { code }
}

fn price_of(code: Prefix, supplier: Supplier) -> Price? { supplier.route_to(code)?.price }
