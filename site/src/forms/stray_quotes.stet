// Two stray quotation marks read as the ends of one cell, which then takes in all that lies between
// them. That's good CSV, so the reader doesn't notice.
import csv

// `is_line` says whether some fields would make a line of the list or the report.
pub fn has_stray_quotes(
  row: [Text],
  separator: csv.Separator,
  is_headings: Bool,
  is_line: fn([Text]) -> Bool,
) -> Bool {
  for at, cell in row {
    if is_between_dittos(cell, separator) { return true }
    if not cell.has('\n') and not cell.has('\r') { continue }
    count = lines_through(row, at, separator).count(it => is_line(it))
    if count > 1 or (count > 0 and is_headings) { return true }
  }

  false
}

// Each of its marks stands alone, with the end of a cell or a line on its inner side.
fn is_between_dittos(cell: Str, separator: csv.Separator) -> Bool {
  if not cell.has(separator) { return false }
  inside = cell.bytes.filter(b => b != ' ')
  [inside[0], inside[inside.size - 1]].all(b => b == separator or b is '\n' | '\r')
}

// The lines that a row would be if this one cell weren't quoted.
fn lines_through(row: [Text], at: Size, separator: csv.Separator) -> List<List<Text>> {
  pieces = row[at].replace("\r", "\n").split('\n').list().map(it => Text(it))
  List.filled_by(pieces.size, line => {
    before: [Text] = if line == 0 { row[..at] } else { [] }
    after: [Text] = if line == pieces.size - 1 { row[at + 1..] } else { [] }
    before + pieces[line].split(separator).list().map(it => Text(it)) + after
  })
}
