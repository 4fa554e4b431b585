import ../rules/fixtures { promised_month, supplier }
import ../rules/report { with_report }
import ../rules/split { Split }

const headings = "Supplier,Prefix,Minutes,Destination\n"

fn figures(
  lines: Str,
  month: Month = promised_month(),
  counts_longer: Bool = false,
) -> List<(Text, Text, Split)> {
  read_report(headings + lines, month, counts_longer).report
    .map((code, it) => (Text(code), Text(it.name), it.sent))
}

fn reasons(lines: Str, month: Month = promised_month(), counts_longer: Bool = false) -> List<Text> {
  _ = read_report(headings + lines, month, counts_longer) catch rejection {
    return rejection.reasons
  }

  []
}

test "lines with one supplier and prefix are added before they're rounded" {
  expect figures("Alpha,+447,0.4\nBeta,447,0.4\nalpha,00447,0.1\nBeta,33,2.5\nBeta,33,2.5")
    == [("447", "+447", [1, 0]), ("33", "+33", [0, 5])]
}

test "a prefix is named by its first Destination cell that isn't blank" {
  expect figures("Beta,331,1, \nAlpha,331,0, Paris \nBeta,331,1,France")
    == [("331", "Paris", [0, 2])]
}

test "a report with no lines is refused" {
  expect reasons(each("", "\n,,,\n")) == ["The report has no lines of minutes."]
}

test "only new minutes need a rate" {
  var month = promised_month()
  month.update_supplier(0, supplier("Alpha", 80, [("33", 0.01)]))
  expect reasons("Alpha,447,1000.4\nAlpha,1,0.4", month: month).is_empty()
  expect reasons("Alpha,447,1000\nAlpha,447,0\nAlpha,447,0.5", month: month) == [
    "Line 2: Alpha has no rate for +447, to price its new minutes.",
    "Line 4: Alpha has no rate for +447, to price its new minutes.",
  ]
}

test "a sum may reach the limit, but not pass it" {
  expect figures("Alpha,447,100000000\nAlpha,447,0.4") == [("447", "+447", [100_000_000, 0])]
  expect reasons("Alpha,447,100000000.5")
    == ["Line 2: Alpha's minutes to +447 come to more than 100,000,000."]
}

test "a name that's too long is refused only where it would be used" {
  long = "x".repeat(121)
  expect reasons("Beta,331,0,{long}\nBeta,331,1,Paris")
    == ["Line 2: The destination's name is too long."]
  expect reasons("Beta,447,1,{long}\nBeta,33,0,{long}\nBeta,331,1,Paris\nBeta,331,1,{long}")
    .is_empty()
}

test "the first 20 bad lines are listed in order, whatever is wrong with them" {
  found = reasons("Alpha,33,5\nGamma,33,5\n".repeat(12))
  expect found[..20].map(it => Text(it.cut(':').0)) == List.filled_by(20, at => "Line {at + 2}")
  expect found[20..] == ["And 4 more bad lines."]
  expect reasons("Gamma,33,5\n".repeat(20)).size == 20
}

fn longer(lines: Str, month: Month = promised_month()) -> List<(Text, Int)> {
  read_report(headings + lines, month, true).longer.map((code, count) => (Text(code), Int(count)))
}

test "a supplier's lines under one destination are added before they're rounded" {
  lines = "Alpha,447,0.3\nAlpha,4471,0.3\nBeta,4471,0.5\nBeta,+4471,0.5\nBeta,44712,0"
  expect figures(lines, counts_longer: true) == [("447", "+447", [1, 1])]
  expect longer(lines) == [("447", 2)]
  expect figures(lines)
    == [("447", "+447", [0, 0]), ("4471", "+4471", [0, 1]), ("44712", "+44712", [0, 0])]
}

test "the limit applies to the sum under a destination" {
  expect reasons("Alpha,4471,60000000\nAlpha,4472,40000000.4", counts_longer: true).is_empty()
  expect reasons(
    "Alpha,4471,60000000\nBeta,4471,60000000\nAlpha,4472,40000000.5",
    counts_longer: true,
  )
    == [
      "Line 2: Alpha's minutes to +447 come to more than 100,000,000.",
      "Line 4: Alpha's minutes to +447 come to more than 100,000,000.",
    ]
}

test "under a destination, only the sum's new minutes need a rate, and no line's name is used" {
  var month = promised_month()
  month.update_supplier(0, supplier("Alpha", 80, [("33", 0.01)]))
  lines = "Alpha,4471,1000,{"x".repeat(121)}"
  expect reasons(lines, month: month, counts_longer: true).is_empty()
  expect reasons("{lines}\nAlpha,4472,1", month: month, counts_longer: true) == [
    "Line 2: Alpha has no rate for +447, to price its new minutes.",
    "Line 3: Alpha has no rate for +447, to price its new minutes.",
  ]
}

test "a line that its supplier prices differently is handled as it is without the box" {
  var month = promised_month()
  month.update_supplier(0, supplier("Alpha", 80, [("447", 0.10), ("4471", 0.30)]))
  lines = "Alpha,4471,700,Premium\nAlpha,4472,600"
  expect figures(lines, month: month, counts_longer: true)
    == [("4471", "Premium", [700, 0]), ("447", "+447", [600, 0])]
  expect longer(lines, month: month) == [("447", 1)]
}

// Each destination's name and sent minutes after a load with the box on, which a second has to
// keep.
fn loaded_twice(lines: Str, month: Month = promised_month()) -> List<(Text, Split)> {
  once = with_report(month, read_report(headings + lines, month, true).report, :keep_minutes)
  expect with_report(once, read_report(headings + lines, once, true).report, :keep_minutes) == once
  once.destinations.map(it => (Text(it.traffic.name), it.traffic.sent))
}

test "a destination that one supplier's price adds takes the other suppliers' lines at once" {
  var month = promised_month()
  month.update_supplier(0, supplier("Alpha", 80, [("447", 0.10), ("4471", 0.30)]))
  lines = "Beta,44712,20,Deep\nBeta,4471,300,Premium\nAlpha,4471,700\nAlpha,44713,5\nBeta,4472,9"
  expect loaded_twice(lines, month: month)
    == [("UK mobile", [0, 9]), ("Premium", [700, 320]), ("+44713", [5, 0])]
  expect longer(lines, month: month) == [("4471", 1), ("447", 1)]

  // Now 44712 has the price of 447, but not of the nearer destination that's being added.
  month.update_supplier(1, supplier("Beta", 80, [("44", 0.15), ("4471", 0.40), ("44712", 0.15)]))
  expect loaded_twice(
    "Alpha,4471,700\nBeta,44712,20\nAlpha,447123,0.3\nAlpha,447124,0.3",
    month: month,
  ) == [("UK mobile", [0, 0]), ("+4471", [700, 0]), ("+44712", [1, 20])]
}

test "minutes too few to be added go under a new destination only if they'd change its figure" {
  lines = "Beta,3315,0.4,Lyon\nBeta,331,40"
  expect loaded_twice(lines)[1..] == [("+331", [0, 40])] and longer(lines).is_empty()
  expect loaded_twice("{lines}.1")[1..] == [("+331", [0, 41])]
    and longer("{lines}.1") == [("331", 1)]
}
