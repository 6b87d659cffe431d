// Divides a CSV file into rows, and finds the four columns by their headings.
import csv
import unicode
import ./problems { Problem }
import ./visible { as_seen, looks_blank }

pub table Column | spanish: Str {
  invoice        | "factura"
  line           | "partida"
  quantity       | "cantidad"
  value          | "valor"
}

// A row that isn't empty, and has a cell for each heading.
pub type Row {
  pub readonly place: Int,  // the line of the file on which it starts, counted from 1
  cells: List<Text>,        // just the four that are read, in the order of `Column`
}

pub fn Row.cell(self, column: Column) -> Str { @cells[Int(column)] }

pub fn Row.filled_cell(self, column: Column) -> Str {
  cell = @cell(column)
  if looks_blank(cell) { fail Problem.blank(@place, column) }
  cell
}

// Only the columns that are read need names of their own, so this doesn't use `csv.named_reader`.
pub type RowReader {
  reader: csv.Reader,
  separator: csv.Separator,
  width: Int = 0,             // the number of headings
  positions: List<Int> = [],  // where each `Column` is among them
}

// Reads as far as the headings.
pub fn RowReader.new(text: Str, separator: csv.Separator) -> RowReader {
  var rows = RowReader { reader: csv.reader(text, separator), separator }
  headings = if rows.advance() { in_english(rows.reader.row) } else { [] }
  rows.width = headings.size
  for column in Column.all {
    rows.positions.push(headings.find(column.name) else fail Problem.missing_column(column))
    if headings.count(heading => heading == column.name) > 1 {
      fail csv.ParseError { line: rows.reader.line, kind: :duplicate_column }
    }
  }

  rows
}

pub fn RowReader.next(edit self) -> Row? {
  if not @advance() { return none }

  // Otherwise an amount could be cut short at a comma, or be read from another column.
  if @reader.row.size != @width {
    fail csv.ParseError { line: @reader.line, kind: :wrong_cell_count }
  }

  Row { place: @reader.line, cells: @positions.map(at => copy unicode.trim(@reader.row[at])) }
}

// Moves to the next row that isn't empty. Returns false if there's none.
fn RowReader.advance(edit self) -> Bool {
  while @reader.next() {
    if @reader.row.any(cell => is_opened_by_ditto_mark(cell, @separator)) {
      fail Problem.ditto_mark(@reader.line)
    }

    if not is_empty_row(@reader.row) { return true }
  }

  false
}

fn is_empty_row(cells: [Text]) -> Bool { cells.all(cell => looks_blank(cell)) }

const line_ends = ascii_set("\r\n")

// CSV takes a bare ditto mark for an opening quote. The cell then starts with the separator or the
// line end that came after the mark, and runs on to a quote in a later row.
fn is_opened_by_ditto_mark(cell: Str, separator: csv.Separator) -> Bool {
  (first_line, some(_)) = cell.cut_in(line_ends) else return false
  (before_separator, _) = first_line.cut(separator)
  looks_blank(before_separator)
}

// If neither gives all the columns, the one that gives more shows which is really missing.
pub fn separator_of(text: Str) -> csv.Separator {
  at_commas = count_named_columns(text, ',')
  if at_commas < Column.all.size and count_named_columns(text, ';') > at_commas { ';' } else { ',' }
}

// The wrong separator can make quoted headings invalid, and then they name nothing.
fn count_named_columns(text: Str, separator: csv.Separator) -> Size {
  var reader = csv.reader(text, separator)
  while (reader.next() catch _ { false }) {
    if is_empty_row(reader.row) { continue }

    headings = in_english(reader.row)
    return Column.all.count(column => headings.has(column.name))
  }

  0
}

fn in_english(headings: [Text]) -> List<Text> { headings.map(heading => english_name(heading)) }

fn english_name(heading: Str) -> Text {
  name = as_seen(heading).lower_ascii()
  if Column.all.first_where(column => column.spanish == name) is some(known) {
    known.name
  } else {
    name
  }
}
