// The lines of the switch's report, each read by itself.
import unicode
import ../rules/supplier { Supplier }
import ../rules/tally { Tally }
import ../rules/units { Prefix }
import ./rows { Row, cell_at, column_for, walk_rows }
import ./typed { Problem, prefix_in, read_prefix, read_tally }

// `supplier` is a position, and `destination` is empty if the line names none. `dial_code` is its
// prefix as written. `code` is that of the destination it's counted under, and starts out the same.
pub data Line {
  number: Int,
  supplier: Size,
  dial_code: Prefix,
  code: Prefix,
  minutes: Tally,
  destination: Text,
}

pub data BadLine { number: Int, reason: Text }

pub data Lines { good: List<Line> = [], bad: List<BadLine> = [] }

// `names` has every heading, in lower case.
data Columns { names: List<Text>, supplier: Size, prefix: Size, minutes: Size, destination: Size? }

const bad_quotes = "It can't be read. Check its quotation marks."

// A longer row, as after a quotation that's never closed, can't be read.
const max_row_bytes = 1 << 20

// Every bad line is given, unless the headings are bad.
pub fn read_lines(text: Str, suppliers: [Supplier]) -> Lines {
  claim result.good.all(it => it.supplier < suppliers.size and it.code == it.dial_code)

  var lines = Lines {}
  rows = readable_rows(text, edit lines.bad)
  headings = rows.first() else return lines
  columns = columns_of(headings.cells()) catch problem {
    lines.bad.push(BadLine { number: headings.number, reason: problem.message })
    return lines
  }

  // Semicolons come from countries where 1.300 is over a thousand, and 1,300 is less than two.
  is_point_unsure = headings.separator == ';'
    and not rows.any(row => has_decimal_point(cell_at(row.fields, columns.minutes)))
  keys = suppliers.map(it => unicode.name_key(it.name))
  for at, row in rows {
    {
      if row.has_stray_quotes(at == 0, it => columns.has_minutes(it)) {
        fail Problem { message: bad_quotes }
      }

      if at == 0 { continue }
      line = read_line(row, columns, keys)
      check_doubts(row, columns, line.dial_code, is_point_unsure)
      lines.good.push(line)
    } catch problem {
      lines.bad.push(BadLine { number: row.number, reason: problem.message })
    }
  }

  lines
}

fn readable_rows(text: Str, edit bad: List<BadLine>) -> List<Row> {
  var rows = List<Row>()
  walk_rows(
    text,
    found => match take found {
      :row(row) => rows.push(row)
      :unreadable(number, _) => bad.push(BadLine { number, reason: bad_quotes })
    },
    max_row_bytes: max_row_bytes,
  )

  rows
}

fn columns_of(cells: [Text]) -> Columns {
  names = cells.map(cell => unicode.trim(cell).lower_ascii())
  missing = Problem { message: "It needs the headings Supplier, Prefix and Minutes." }
  Columns {
    supplier: column_for("supplier", names, ["supplier"]) else fail missing,
    prefix: column_for("prefix", names, ["prefix"]) else fail missing,
    minutes: column_for("minutes", names, ["minutes"]) else fail missing,
    destination: column_for("destination", names, ["destination"]),
    names,
  }
}

fn Columns.has_minutes(self, cells: [Text]) -> Bool {
  read_prefix(cell_at(cells, @prefix)) is not none
    and read_tally(cell_at(cells, @minutes)) is not none
}

// `keys` has the suppliers' names, without their case.
fn read_line(row: Row, columns: Columns, keys: [Text]) -> Line {
  cells = row.cells()
  if cells.size > columns.names.size {
    fail Problem { message: "It has more cells than there are headings." }
  }

  if cells.size <= max(columns.supplier, max(columns.prefix, columns.minutes))
      or cells[columns.supplier].is_blank() {
    fail Problem { message: "It needs a supplier, a prefix and minutes." }
  }

  name = unicode.trim(cells[columns.supplier])
  supplier = keys.find(unicode.name_key(name))
    else fail Problem { message: "There's no supplier called {name}." }
  dial_code = prefix_in(cells[columns.prefix])
  Line {
    number: row.number,
    supplier,
    dial_code,
    code: dial_code,
    minutes: read_tally(cells[columns.minutes]) else fail Problem {
      message: "The minutes must be a number from 0 to 100,000,000, with a point before any decimals.",
    },
    destination: unicode.trim(cell_at(cells, columns.destination)),
  }
}

// Refuses minutes that read well, but may have been meant as another figure.
fn check_doubts(row: Row, columns: Columns, dial_code: Prefix, is_point_unsure: Bool) {
  cells = row.cells()
  figure = cells[columns.minutes].trim()
  if is_point_unsure and has_one_group(figure) {
    fail Problem {
      message: "Between semicolons, {figure} could have thousands or decimals. Write it as 1300 or 1.3.",
    }
  }

  // A line may leave off its last cell, so "Beta,447,1,400" could be 1 minute to a place
  // called 400.
  next = (cells.get(columns.minutes + 1) else return).trim()
  if (row.separator == ',' or not row.has_separator())
      and columns.names[columns.minutes + 1] is "destination" | ""
      and not figure.has('.')
      and read_tally(next) is not none
      and next != dial_code {
    fail Problem { message: "Its minutes seem to run on into the next cell, which has {next}." }
  }
}

// Whether it's shaped like 1,300 or 1.300.
fn has_one_group(figure: Str) -> Bool {
  5 <= figure.size <= 7
    and figure[0] != '0'
    and figure[figure.size - 4] is ',' | '.'
    and figure.bytes.count(b => not b.is_digit()) == 1
}

// Whether it has a point that can't be there to mark the thousands.
fn has_decimal_point(cell: Str) -> Bool {
  cell.has('.') and read_tally(cell) is not none and not has_one_group(cell.trim())
}
