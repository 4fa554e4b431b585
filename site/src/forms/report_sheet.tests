import ../rules/fixtures { promised_month, supplier }

const headings = "Supplier,Prefix,Minutes,Destination\n"

fn figures(lines: Str, month: Month = promised_month()) -> List<(Text, Text, Split)> {
  read_report(headings + lines, month).map((code, it) => (Text(code), Text(it.name), it.sent))
}

fn reasons(lines: Str, month: Month = promised_month()) -> List<Text> {
  _ = read_report(headings + lines, month) catch rejection { return rejection.reasons }
  []
}

test "lines with one supplier and prefix are added before they're rounded" {
  expect figures("Alpha,+447,0.4\nBeta,447,0.4\nalpha,00447,0.1\nBeta,33,2.5\nBeta,33,2.5")
    == [("447", "+447", [1, 0]), ("33", "+33", [0, 5])]
}

test "a prefix is named by its first Destination cell that isn't blank" {
  expect figures("Beta,331,1, \nAlpha,331,0, Paris \nBeta,331,1,France")
    == [("331", "Paris", [0, 2])]
}

test "a report with no lines is refused" {
  expect reasons(each("", "\n,,,\n")) == ["The report has no lines of minutes."]
}

test "only new minutes need a rate" {
  var month = promised_month()
  month.update_supplier(0, supplier("Alpha", 80, [("33", 0.01)]))
  expect reasons("Alpha,447,1000.4\nAlpha,1,0.4", month: month).is_empty()
  expect reasons("Alpha,447,1000\nAlpha,447,0\nAlpha,447,0.5", month: month) == [
    "Line 2: Alpha has no rate for +447, to price its new minutes.",
    "Line 4: Alpha has no rate for +447, to price its new minutes.",
  ]
}

test "a sum may reach the limit, but not pass it" {
  expect figures("Alpha,447,100000000\nAlpha,447,0.4") == [("447", "+447", [100_000_000, 0])]
  expect reasons("Alpha,447,100000000.5")
    == ["Line 2: Alpha's minutes to +447 come to more than 100,000,000."]
}

test "a name that's too long is refused only where it would be used" {
  long = "x".repeat(121)
  expect reasons("Beta,331,0,{long}\nBeta,331,1,Paris")
    == ["Line 2: The destination's name is too long."]
  expect reasons("Beta,447,1,{long}\nBeta,33,0,{long}\nBeta,331,1,Paris\nBeta,331,1,{long}")
    .is_empty()
}

test "the first 20 bad lines are listed in order, whatever is wrong with them" {
  found = reasons("Alpha,33,5\nGamma,33,5\n".repeat(12))
  expect found[..20].map(it => Text(it.cut(':').0)) == List.filled_by(20, at => "Line {at + 2}")
  expect found[20..] == ["And 4 more bad lines."]
  expect reasons("Gamma,33,5\n".repeat(20)).size == 20
}
