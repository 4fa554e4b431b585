import ../rules/fixtures { promised_month }

// Each good line's number, supplier, prefix, rounded minutes and destination.
fn good(text: Str) -> List<(Int, Int, Text, Int, Text)> {
  lines = read_lines(text, promised_month().suppliers)
  expect lines.bad.is_empty()
  lines.good.map(
    it => (it.number, Int(it.supplier), Text(it.code), it.minutes.rounded(), it.destination)
  )
}

fn bad(text: Str) -> List<(Int, Text)> {
  read_lines(text, promised_month().suppliers).bad.map(it => (it.number, it.reason))
}

test "a report is read with any separator that a rate list has, and any line ending" {
  text = "Supplier,Prefix,Minutes\nALPHA,+447,1300\n\nbeta,33,2.5\n"
    .replace(",", each(",", ", ", ";", "\t", "|", " "))
    .replace("\n", each("\n", "\r\n", "\r"))
  expect good(each("", "\u{feff}") + text) == [(2, 0, "447", 1300, ""), (4, 1, "33", 3, "")]
}

test "headings are in any order or case, and other columns are ignored" {
  text = "minutes,Trunk,PREFIX,Destination,Supplier\n\"1,000.4\",\"A\n1\",82,\"Korea, South\",Beta\n,,,,\n5,,44, ,Alpha"
  expect good(text) == [(2, 1, "82", 1000, "Korea, South"), (5, 0, "44", 5, "")]
}

test "headings that are missing or repeated are refused" {
  expect bad(each("Alpha,447,5", "Supplier,Prefix\nAlpha,447"))
    == [(1, "It needs the headings Supplier, Prefix and Minutes.")]
  expect bad("\nSupplier,Prefix,Minutes,minutes\nAlpha,447,5,6")
    == [(2, "Two columns could be the minutes. Rename the one to leave out.")]
}

test "a bad line has its number and its reason, and doesn't hide the next" {
  (line, reason) = each(
    ("Gamma,447,5", "There's no supplier called Gamma."),
    ("Gamma,447,0", "There's no supplier called Gamma."),
    (",447,5", "It needs a supplier, a prefix and minutes."),
    ("Alpha,447", "It needs a supplier, a prefix and minutes."),
    ("Beta,447,1,400", "It has more cells than there are headings."),
    ("Beta 44 7 400", "It has more cells than there are headings."),
    (
      "Beta,4471-4479,5",
      "That looks like a range or a list. Enter each prefix by itself, in one piece.",
    ),
    ("Beta,07,5", "A prefix must be 1 to 15 digits, starting with the country's code."),
    (
      "Beta,44,",
      "The minutes must be a number from 0 to 100,000,000, with a point before any decimals.",
    ),
    ("Beta,44,5\"", "It can't be read. Check its quotation marks."),
  )
  expect bad("Supplier,Prefix,Minutes\nAlpha,447,1\n{line}\nDelta,1,1")
    == [(3, reason), (4, "There's no supplier called Delta.")]
}

test "a quotation that's never closed doesn't end the report unnoticed" {
  expect bad("Supplier,Prefix,Minutes,Destination\nAlpha,447,1,\"UK\nBeta,447,1,UK")
    == [(2, "It can't be read. Check its quotation marks.")]
}

test "half of a figure isn't taken for a destination's name" {
  text = each(
    "Supplier,Prefix,Minutes,Destination\nBeta,447,1,400",
    "Supplier,Prefix,Minutes,\nBeta,447,1,400",
    "Supplier Prefix Minutes Destination\nBeta 44 7 400",
  )
  expect bad(text) == [(2, "Its minutes seem to run on into the next cell, which has 400.")]
  expect good("Supplier,Prefix,Minutes,Destination\nBeta,447,1,447\nBeta,447,2")
    == [(2, 1, "447", 1, "447"), (3, 1, "447", 2, "")]
  expect good("Supplier,Prefix,Minutes,Calls\nBeta,447,900,400") == [(2, 1, "447", 900, "")]
}

test "between semicolons, 1.300 and 1,300 are read only if another figure shows which mark is which" {
  (figure, meant) = each(("1.300", 1), ("1,300", 1300))
  text = "Supplier;Prefix;Minutes\nAlpha;447;{figure}\n"
  expect bad(text + "Beta;447;7") == [
    (2, "Between semicolons, {figure} could have thousands or decimals. Write it as 1300 or 1.3."),
  ]
  expect good(text + "Beta;447;1234.567")[0].3 == meant
  expect good(text.replace(";", "\t"))[0].3 == meant
}

test "any text is read without a panic" (text: Text) {
  _ = read_lines(
    each("", "Supplier,Prefix,Minutes,Destination\nAlpha,447,") + text,
    promised_month().suppliers,
  )
}
