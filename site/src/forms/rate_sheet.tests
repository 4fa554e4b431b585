import unicode
import ../rules/units { Price, Quality }

test "rates are read with any common separator, and with blank lines" {
  text = each(
    "44, 0.004\n\n447, 0.0125, 80\n",
    "+44\t$0.004\t\r\n+44 7\t0.0125\t80\r\n\t\t\r\n",
    "44;0.004\n  \n447;.0125;80",
    "44 0.004\n447  0.0125 80",
  )
  expect write_rates(read_rates(text)) == "44, 0.0040\n447, 0.0125, 80\n"
}

test "a supplier's file is read by the names of its columns" {
  text =
    "Destination,Rate,Code,Effective\n\"Korea, South\",0.02,82,2027-01-01\nPeru,1,51,2027-01-01\n"
  expect write_rates(read_rates(text)) == "82, 0.0200\n51, 1.0000\n"
}

test "a line that can't be trusted is refused, by its number" {
  (line, reason) = each(
    ("447", "It needs a prefix, a price and perhaps a quality, as in 447, 0.0125, 80."),
    ("447, 0.1, 80, 9", "It needs a prefix, a price and perhaps a quality, as in 447, 0.0125, 80."),
    ("+44, 0.2", "+44 is listed twice."),
    ("447,0,12", "Write the price with a decimal point, as in 0.0125."),
    ("447, 0.1, 101", "Quality must be a whole number from 0 to 100."),
    (
      "447, free",
      "A price must be from 0 to 100 dollars, with up to five places after a decimal point.",
    ),
  )
  expect read_rates("44, 0.1\n\n{line}\n") fails Problem {
    message: "Line 3 of the rates: {reason}",
  }
}

test "a list that's written reads back the same" (lines: List<(u16, Price, Quality?)>) {
  var rates = RateList()
  for (code, price, quality) in lines { rates["1{code}"] = Rate { price, quality } }

  expect read_rates(write_rates(rates)) == rates
}

test "any text is either read or explained" (text: Text) {
  _ = read_rates(text) catch problem { expect problem.message.starts_with("Line ") }
}

test "half of a price isn't read as a prefix, nor half of a prefix as a price" {
  expect read_rates(each("447 0,012", "+44 20", "447;+0,012")) fails Problem { .. }
}

test "however a line is spelled, it's read as it was meant or refused" {
  prefix = each("4420", "+44 20", "0044-20")
  separator = each(",", ", ", ";", "\t", " ")
  (price, meant) = each(
    ("0.012", "0.0120"),
    ("0,012", "0.0120"),
    ("+0,012", "0.0120"),
    ("$0,05", "0.0500"),
    ("1,25", "1.2500"),
    ("2", "2.0000"),
    ("", "no price"),
  )
  quality = each("", "80")
  line = "{prefix}{separator}{price}" + if quality == "" { "" } else { "{separator}{quality}" }
  expected = "4420, {meant}" + if quality == "" { "\n" } else { ", {quality}\n" }

  // A prefix and a price with a point are always read, unless a space means two things.
  is_plain = price == "0.012" and not (separator == " " and prefix.has(' '))
  rates = read_rates(line) catch _ {
    expect not is_plain
    return
  }

  expect write_rates(rates) == expected
}

test "a range of prefixes isn't read as one long prefix" {
  expect read_rates("44, 0.01\n4471-4479, 0.20") fails Problem {
    message: "Line 2 of the rates: That looks like a range or a list. Enter each prefix by itself, in one piece.",
  }
}

test "a file with a country's code and an area's isn't priced by the country alone" {
  expect read_rates("Code,Prefix,Rate\n44,7,0.20\n") fails Problem {
    message: "Line 1 of the rates: Two columns could be the prefix. Rename the one to leave out.",
  }
}

test "the order of a file's columns never decides what's read" {
  extra = each(
    ("Code", "33"),
    ("prefix", "33"),
    ("Price", "0.5"),
    ("Rate", "0.5"),
    ("Quality", "10"),
    ("Note", "7"),
  )
  columns = [("Prefix", "44"), ("Rate", "0.1"), ("Quality", "80"), extra]
  expect read_columns(columns) == read_columns(columns.reversed())
}

fn read_columns(columns: [(Str, Str)]) -> RateList? {
  text = "{columns.map(it => it.0).join(",")}\n{columns.map(it => it.1).join(",")}"
  read_rates(text) catch _ { return none }
}

test "a list is refused if any cell at all says just that a prefix is blocked" {
  word = each("Blocked", "blocked", " BARRED ", "bArReD\u{a0}", "\"Barred\"")
  (line, column) = (each(0..3), each(0..4))
  var rows: List<List<Text>> = [
    ["Name", "Prefix", "Rate", "Status"],
    ["UK", "44", "0.01", "Unblocked"],
    ["Barred-Owl", "447", "0.00", "Active"],
  ]
  separator = each(",", ";", "\t")
  expect read_rates(rows.map(row => row.join(separator)).join("\n")).size == 2
  rows[line][column] = word
  expect read_rates(rows.map(row => row.join(separator)).join("\n")) fails Problem {
    message: "Line {line + 1} of the rates: It says \"{unicode.trim(word).replace("\"", "")}\", and this page can't bar a prefix. Deleting the line would let a shorter prefix price those calls.",
  }
}

type Digits = Int where 1 <= it <= 999

test "a rate is never saved for a prefix outside its line's country" (
  country: Digits,
  area: Digits,
) {
  prefix = each("{area}", "{country}{area}", "{country}")
  heading = each("Country code", " COUNTRY CODE ")
  written = each("{country}", "+{country}", " 00{country}")
  columns = [(Text(heading), written), ("Prefix", prefix), ("Rate", "0.1")]
  order = each([0, 1, 2], [2, 1, 0])
  text = "{order.map(at => columns[at].0).join(",")}\n{order.map(at => columns[at].1).join(",")}"
  if prefix.starts_with("{country}") {
    expect write_rates(read_rates(text)) == "{prefix}, 0.1000\n"
  } else {
    expect read_rates(text) fails Problem { .. }
  }
}

test "a blank country code isn't checked, and one that isn't a number fits no prefix" {
  start = "Prefix,Rate,Country code\n447,0.10"
  expect read_rates(start + each("", ",", ", ")).size == 1
  expect read_rates("{start},GB") fails Problem { .. }
}

test "a list's row may be of any length" {
  expect read_rates("Prefix,Price,Note\n44,0.01,{"x".repeat(1_100_000)}").size == 1
}
