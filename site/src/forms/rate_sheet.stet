// A rate list as text, which is typed, pasted from a spreadsheet or read from a supplier's file.
//
// Each line has a prefix, a price and perhaps a quality. If the first line names the columns, they
// may be in any order, and others are ignored.
import unicode
import ../rules/rates { Rate, RateList }
import ../rules/units { Prefix }
import ../words { price_digits }
import ./rows { Row, cell_at, column_for, walk_rows }
import ./typed { Problem, prefix_in, price_in, quality_in, read_prefix, read_price }

data Columns {
  prefix: Size = 0,
  price: Size = 1,
  quality: Size? = 2,
  country: Size? = none,
  count: Size = 3,
}

// A list is refused at its first bad line.
pub fn read_rates(text: Str) -> RateList {
  var rates = RateList(), columns: Columns? = none
  walk_rows(text, found => match found {
    :row(row) => read_row(row, edit columns, edit rates)
    :unreadable(_, bad_line) => fail bad_quotes(bad_line)
  })

  rates
}

// `columns` is none until a row has named them.
fn read_row(row: Row, edit columns: Columns?, edit rates: RateList) {
  named = if columns is none {
    named_columns(row.fields) catch problem { fail on_line(row.number, problem) }
  } else {
    none
  }

  present = named else columns else Columns {}
  if row.has_stray_quotes(named is not none, it => present.has_rate(it)) {
    fail bad_quotes(row.number)
  }

  {
    check_not_blocked(row.cells())
    if named is none { add_rate(edit rates, row, present) } else { columns = named }
  } catch problem {
    fail on_line(row.number, problem)
  }
}

fn on_line(number: Int, problem: Problem) -> Problem {
  Problem { message: "Line {number} of the rates: {problem.message}" }
}

fn bad_quotes(number: Int) -> Problem {
  Problem { message: "Line {number} of the rates can't be read. Check its quotation marks." }
}

fn named_columns(fields: [Text]) -> Columns? {
  names = fields.map(field => field.trim().lower_ascii())
  Columns {
    prefix: try column_for("prefix", names, ["prefix", "code", "dial code", "dialing prefix"]),
    price: try column_for("price", names, ["price", "rate"]),
    quality: column_for("quality", names, ["quality"]),
    country: column_for("country code", names, ["country code"]),
    count: fields.size,
  }
}

fn Columns.has_rate(self, cells: [Text]) -> Bool {
  read_prefix(cell_at(cells, @prefix)) is not none
    and read_price(cell_at(cells, @price)) is not none
}

fn check_not_blocked(cells: [Text]) {
  for cell in cells {
    word = unicode.trim(cell)
    if word.equals_no_case_ascii("blocked") or word.equals_no_case_ascii("barred") {
      fail Problem {
        message: "It says \"{word}\", and this page can't bar a prefix. Deleting the line would let a shorter prefix price those calls.",
      }
    }
  }
}

fn add_rate(edit rates: RateList, row: Row, columns: Columns) {
  cells = row.cells()
  if cells.size <= max(columns.prefix, columns.price) or cells.size > columns.count {
    fail Problem {
      message: "It needs a prefix, a price and perhaps a quality, as in 447, 0.0125, 80.",
    }
  }

  prefix = prefix_in(cells[columns.prefix])
  check_country(prefix, unicode.trim(cell_at(cells, columns.country)))
  if rates.has(prefix) { fail Problem { message: "+{prefix} is listed twice." } }
  has_spaces = not row.has_separator() or cells[columns.prefix].trim().has(' ')
  rates[prefix] = rate_in(cells, columns, has_spaces)
}

// Some lists give only the digits after the country's code. A line with no such code can't be
// checked.
fn check_country(prefix: Prefix, country: Str) {
  if country.is_empty() or (read_prefix(country) is some(code) and prefix.starts_with(code)) {
    return
  }

  fail Problem {
    message: "+{prefix} doesn't begin with its country code, {country}. Write each prefix in full.",
  }
}

fn rate_in(cells: [Text], columns: Columns, has_spaces: Bool) -> Rate {
  price = price_in(cells[columns.price], "A price")
  score = cell_at(cells, columns.quality)

  // Otherwise "44,0,12" would be a free route of quality 12, "447 0,012" would price +4470 at $12,
  // and "+44 20" would price +44 at $20.
  if (has_spaces or not score.is_blank()) and not cells[columns.price].has('.') {
    fail Problem { message: "Write the price with a decimal point, as in 0.0125." }
  }

  Rate { price, quality: if score.is_blank() { none } else { quality_in(score) } }
}

pub fn write_rates(rates: RateList) -> Text {
  var text = ""
  for prefix, rate in rates {
    text.add("{prefix}, {price_digits(rate.price)}")
    if rate.quality is some(score) { text.add(", {score}") }
    text.add("\n")
  }

  text
}
