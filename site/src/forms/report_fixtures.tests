// What the tests of a report's form share.
import ../rules/month { Month }
import ../rules/units { Prefix, Price }
import ./report_form { ReportForm }

// A form that has these lines, under their headings.
pub fn form_of(lines: Str, counts_longer: Bool = false, lowers_sent: Bool = false) -> ReportForm {
  ReportForm { text: "Supplier,Prefix,Minutes\n{lines}", counts_longer, lowers_sent }
}

// The slow models look up a price with this, so that they share no code with the page.
pub fn listed_price(month: Month, at: Size, code: Prefix) -> Price? {
  rates = month.suppliers[at].rates
  rates[try rates.keys().filter(it => code.starts_with(it)).max_by(it => it.size)].price
}
