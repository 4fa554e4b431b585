// The lines of the switch's report, each read by itself.
import csv
import unicode
import ../rules/supplier { Supplier }
import ../rules/tally { Tally }
import ../rules/units { Prefix }
import ./rate_sheet { cells_of, column_for }
import ./stray_quotes { has_stray_quotes }
import ./typed { Problem, prefix_in, read_prefix, read_tally }

// `supplier` is a position, and `destination` is empty if the line names none. `dial_code` is its
// prefix as written. `code` is that of the destination it's counted under, and starts out the same.
pub data Line {
  number: Int,
  supplier: Size,
  dial_code: Prefix,
  code: Prefix,
  minutes: Tally,
  destination: Text,
}

pub data BadLine { number: Int, reason: Text }

pub data Lines { good: List<Line> = [], bad: List<BadLine> = [] }

data Row { number: Int, cells: List<Text> }

// `names` has every heading, in lower case.
data Columns { names: List<Text>, supplier: Size, prefix: Size, minutes: Size, destination: Size? }

const bad_quotes = "It can't be read. Check its quotation marks."

pub fn read_lines(text: Str, suppliers: [Supplier]) -> Lines {
  claim result.good.all(it => it.supplier < suppliers.size and it.code == it.dial_code)

  var lines = Lines {}
  separator = csv.guess_separator(text)
  rows = rows_of(text, separator, edit lines.bad)
  headings = rows.first() else return lines
  columns = columns_of(cells_of(headings.cells)) catch problem {
    lines.bad.push(BadLine { number: headings.number, reason: problem.message })
    return lines
  }

  // Semicolons come from countries where 1.300 is over a thousand, and 1,300 is less than two.
  is_point_unsure = separator == ';'
    and not rows.any(row => has_decimal_point(row.cells.get(columns.minutes) else ""))
  keys = suppliers.map(it => unicode.name_key(it.name))
  for at, row in rows {
    {
      if has_stray_quotes(row.cells, separator, at == 0, it => columns.has_minutes(it)) {
        fail Problem { message: bad_quotes }
      }

      if at == 0 { continue }
      line = read_line(row, columns, keys)
      check_doubts(row, columns, line.dial_code, separator, is_point_unsure)
      lines.good.push(line)
    } catch problem {
      lines.bad.push(BadLine { number: row.number, reason: problem.message })
    }
  }

  lines
}

// Leaves out the blank rows, and goes on past one that can't be read.
fn rows_of(text: Str, separator: csv.Separator, edit bad: List<BadLine>) -> List<Row> {
  var reader = csv.line_reader(separator), rows = List<Row>()
  for line in csv.repair(text, separator).split('\n') {
    match reader.add_line("{line}\n") {
      :row => if not reader.row.all(cell => cell.is_blank()) {
        rows.push(Row { number: reader.line, cells: reader.row })
      }
      :need_input => {}
      :invalid(_) => bad.push(BadLine { number: reader.line, reason: bad_quotes })
    }
  }

  if reader.end() is :invalid(_) {
    bad.push(BadLine { number: reader.line, reason: bad_quotes })
  }

  rows
}

fn columns_of(cells: [Text]) -> Columns {
  names = cells.map(cell => unicode.trim(cell).lower_ascii())
  missing = Problem { message: "It needs the headings Supplier, Prefix and Minutes." }
  Columns {
    supplier: column_for("supplier", names, ["supplier"]) else fail missing,
    prefix: column_for("prefix", names, ["prefix"]) else fail missing,
    minutes: column_for("minutes", names, ["minutes"]) else fail missing,
    destination: column_for("destination", names, ["destination"]),
    names,
  }
}

fn Columns.has_minutes(self, row: [Text]) -> Bool {
  cells = cells_of(row)
  read_prefix(cells.get(@prefix) else "") is not none
    and read_tally(cells.get(@minutes) else "") is not none
}

// `keys` has the suppliers' names, without their case.
fn read_line(row: Row, columns: Columns, keys: [Text]) -> Line {
  cells = cells_of(row.cells)
  if cells.size > columns.names.size {
    fail Problem { message: "It has more cells than there are headings." }
  }

  if cells.size <= max(columns.supplier, max(columns.prefix, columns.minutes))
      or cells[columns.supplier].is_blank() {
    fail Problem { message: "It needs a supplier, a prefix and minutes." }
  }

  name = unicode.trim(cells[columns.supplier])
  supplier = keys.find(unicode.name_key(name))
    else fail Problem { message: "There's no supplier called {name}." }
  dial_code = prefix_in(cells[columns.prefix])
  Line {
    number: row.number,
    supplier,
    dial_code,
    code: dial_code,
    minutes: read_tally(cells[columns.minutes]) else fail Problem {
      message: "The minutes must be a number from 0 to 100,000,000, with a point before any decimals.",
    },
    destination: unicode.trim(cells.get(columns.destination else cells.size) else ""),
  }
}

// Refuses minutes that read well, but may have been meant as another figure.
fn check_doubts(
  row: Row,
  columns: Columns,
  dial_code: Prefix,
  separator: csv.Separator,
  is_point_unsure: Bool,
) {
  cells = cells_of(row.cells)
  figure = cells[columns.minutes].trim()
  if is_point_unsure and has_one_group(figure) {
    fail Problem {
      message: "Between semicolons, {figure} could have thousands or decimals. Write it as 1300 or 1.3.",
    }
  }

  // A line may leave off its last cell, so "Beta,447,1,400" could be 1 minute to a place
  // called 400.
  next = (cells.get(columns.minutes + 1) else return).trim()
  if (separator == ',' or row.cells.size == 1)
      and columns.names[columns.minutes + 1] is "destination" | ""
      and not figure.has('.')
      and read_tally(next) is not none
      and next != dial_code {
    fail Problem { message: "Its minutes seem to run on into the next cell, which has {next}." }
  }
}

// Whether it's shaped like 1,300 or 1.300.
fn has_one_group(figure: Str) -> Bool {
  5 <= figure.size <= 7
    and figure[0] != '0'
    and figure[figure.size - 4] is ',' | '.'
    and figure.bytes.count(b => not b.is_digit()) == 1
}

// Whether it has a point that can't be there to mark the thousands.
fn has_decimal_point(cell: Str) -> Bool {
  cell.has('.') and read_tally(cell) is not none and not has_one_group(cell.trim())
}
