// A rate list as text, which is typed, pasted from a spreadsheet or read from a supplier's file.
//
// Each line has a prefix, a price and perhaps a quality. If the first line names the columns, they
// may be in any order, and others are ignored.
import csv
import unicode
import ../rules/rates { Rate, RateList }
import ../rules/units { Prefix }
import ../words { price_digits }
import ./stray_quotes { has_stray_quotes }
import ./typed { Problem, prefix_in, price_in, quality_in, read_prefix, read_price }

data Columns {
  prefix: Size = 0,
  price: Size = 1,
  quality: Size? = 2,
  country: Size? = none,
  count: Size = 3,
}

pub fn read_rates(text: Str) -> RateList {
  separator = csv.guess_separator(text)
  var reader = csv.reader(csv.repair(text, separator), separator)
  var rates = RateList(), columns: Columns? = none
  {
    while reader.next() {
      if reader.row.all(cell => cell.is_blank()) { continue }
      named = if columns is none { named_columns(reader.row) } else { none }
      present = named else columns else Columns {}
      if has_stray_quotes(reader.row, separator, named is not none, it => present.has_rate(it)) {
        fail csv.ParseError { line: reader.line, kind: :bare_quote }
      }

      check_not_blocked(cells_of(reader.row))
      if named is none { add_rate(edit rates, reader.row, present) } else { columns = named }
    }
  } catch failure {
    message = match failure {
      Problem(problem) => "Line {reader.line} of the rates: {problem.message}"
      csv.ParseError(error) =>
        "Line {error.line} of the rates can't be read. Check its quotation marks."
    }

    fail Problem { message }
  }

  rates
}

fn named_columns(row: [Text]) -> Columns? {
  names = row.map(cell => cell.trim().lower_ascii())
  Columns {
    prefix: try column_for("prefix", names, ["prefix", "code", "dial code", "dialing prefix"]),
    price: try column_for("price", names, ["price", "rate"]),
    quality: column_for("quality", names, ["quality"]),
    country: column_for("country code", names, ["country code"]),
    count: row.size,
  }
}

fn Columns.has_rate(self, row: [Text]) -> Bool {
  cells = cells_of(row)
  read_prefix(cells.get(@prefix) else "") is not none
    and read_price(cells.get(@price) else "") is not none
}

pub fn column_for(purpose: Str, names: [Text], spellings: [Str]) -> Size? {
  if names.count(name => spellings.has(name)) > 1 {
    fail Problem { message: "Two columns could be the {purpose}. Rename the one to leave out." }
  }

  names.find_where(name => spellings.has(name))
}

// A line that has no separator is split at its spaces.
pub fn cells_of(row: [Text]) -> List<Text> {
  if row.size == 1 { row[0].words().list().map(word => Text(word)) } else { row }
}

fn check_not_blocked(cells: [Text]) {
  for cell in cells {
    word = unicode.trim(cell)
    if word.lower_ascii() is "blocked" | "barred" {
      fail Problem {
        message: "It says \"{word}\", and this page can't bar a prefix. Deleting the line would let a shorter prefix price those calls.",
      }
    }
  }
}

fn add_rate(edit rates: RateList, row: [Text], columns: Columns) {
  cells = cells_of(row)
  if cells.size <= max(columns.prefix, columns.price) or cells.size > columns.count {
    fail Problem {
      message: "It needs a prefix, a price and perhaps a quality, as in 447, 0.0125, 80.",
    }
  }

  prefix = prefix_in(cells[columns.prefix])
  check_country(prefix, unicode.trim(cells.get(columns.country else cells.size) else ""))
  if rates.has(prefix) { fail Problem { message: "+{prefix} is listed twice." } }
  has_spaces = row.size == 1 or cells[columns.prefix].trim().has(' ')
  rates[prefix] = rate_in(cells, columns, has_spaces)
}

// Some lists give only the digits after the country's code. A line with no such code can't be
// checked.
fn check_country(prefix: Prefix, country: Str) {
  if country.is_empty() or (read_prefix(country) is some(code) and prefix.starts_with(code)) {
    return
  }

  fail Problem {
    message: "+{prefix} doesn't begin with its country code, {country}. Write each prefix in full.",
  }
}

fn rate_in(cells: [Text], columns: Columns, has_spaces: Bool) -> Rate {
  price = price_in(cells[columns.price], "A price")
  score = cells.get(columns.quality else cells.size) else ""

  // Otherwise "44,0,12" would be a free route of quality 12, "447 0,012" would price +4470 at $12,
  // and "+44 20" would price +44 at $20.
  if (has_spaces or not score.is_blank()) and not cells[columns.price].has('.') {
    fail Problem { message: "Write the price with a decimal point, as in 0.0125." }
  }

  Rate { price, quality: if score.is_blank() { none } else { quality_in(score) } }
}

pub fn write_rates(rates: RateList) -> Text {
  var text = ""
  for prefix, rate in rates {
    text.add("{prefix}, {price_digits(rate.price)}")
    if rate.quality is some(score) { text.add(", {score}") }
    text.add("\n")
  }

  text
}
