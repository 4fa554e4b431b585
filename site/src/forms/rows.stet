// The rows and cells of a rate list or a report, whether it's typed, pasted or read from a file.
import csv
import ./stray_quotes { has_stray_quotes }
import ./typed { Problem }

// `number` is the line that it starts on, and `fields` are what lies between its separators. A row
// that has no separator is also split at its spaces, into `words`.
pub data Row { number: Int, separator: csv.Separator, fields: List<Text>, words: List<Text> }

fn Row.new(number: Int, separator: csv.Separator, fields: [Text]) -> Row {
  words: List<Text> = if fields.size == 1 {
    fields[0].words().list().map(it => Text(it))
  } else {
    []
  }

  Row { number, separator, fields, words }
}

pub fn Row.has_separator(self) -> Bool { @fields.size > 1 }

pub fn Row.cells(self) -> [Text] {
  if @has_separator() { @fields } else { @words }
}

// A quoted name may hold a line break, so a row can go wrong on a later line than its first.
pub type Found = row(Row) | unreadable(first_line: Int, bad_line: Int)

// Leaves out the blank rows, and goes on past one that can't be read, unless `visit` fails.
pub fn walk_rows<E>(text: Str, visit: fn(take Found) fails E, max_row_bytes: Size = Size.largest())
    fails E {
  separator = csv.guess_separator(text)
  var reader = csv.line_reader(separator)
  reader.max_row_bytes = max_row_bytes
  repaired = csv.repair(text, separator) + "\n"
  for line in repaired.split_inclusive('\n') {
    match reader.add_line(line) {
      :row => if not reader.row.all(field => field.is_blank()) {
        visit(:row(Row(reader.line, separator, reader.row)))
      }
      :need_input => {}
      :invalid(_) => visit(:unreadable(reader.line, reader.error_line()))
    }
  }

  if reader.end() is :invalid(_) { visit(:unreadable(reader.line, reader.error_line())) }
}

// `is_line` says whether some cells would make a line of the list or the report.
pub fn Row.has_stray_quotes(self, is_headings: Bool, is_line: fn([Text]) -> Bool) -> Bool {
  has_stray_quotes(
    @fields,
    @separator,
    is_headings,
    fields => is_line(Row(@number, @separator, fields).cells()),
  )
}

// This is empty if the headings have no such column, or the line stops short of it.
pub fn cell_at(cells: [Text], column: Size?) -> Str { cells.get(column else return "") else "" }

// Finds the heading that has one of these spellings. `names` has the headings, in lower case.
pub fn column_for(purpose: Str, names: [Text], spellings: [Str]) -> Size? {
  if names.count(name => spellings.has(name)) > 1 {
    fail Problem { message: "Two columns could be the {purpose}. Rename the one to leave out." }
  }

  names.find_where(name => spellings.has(name))
}
