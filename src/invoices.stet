// Reads the candidate invoice lines from a CSV file.
import csv
import unicode
import ./amounts { AmountError, Money, Quantity, Totals }
import ./line_sets { max_lines }

// The label is the invoice's number and the line's, as in F-1042#3.
pub data Line { label: Text, totals: Totals }

pub table Column | spanish: Str {
  invoice        | "factura"
  line           | "partida"
  quantity       | "cantidad"
  value          | "valor"
}

// A row is a line of the file, counted from 1.
pub type Problem =
  | bad_csv(csv.ParseError)
  | missing_column(Column)
  | blank(row: Int, Column)
  | bad_amount(row: Int, Column, AmountError)
  | repeated(row: Int, first_row: Int)
  | no_lines
  | too_many_lines

pub fn Problem.message(self) -> Text {
  match self {
    :bad_csv(error) => "row {error.line}: {error.kind.message()}"
    :missing_column(column) => "the first row has no column named {column.name} or {column.spanish}"
    :blank(row, column) => "row {row}: the {column.name} is blank"
    :bad_amount(row, column, error) => "row {row}: the {column.name} {error.message}"
    :repeated(row, first_row) => "row {row}: this invoice line is already in row {first_row}"
    :no_lines => "there are no invoice lines"
    :too_many_lines => "there are more than {max_lines} invoice lines"
  }
}

pub fn parse(bytes: [u8]) -> List<Line> {
  // Excel's plain CSV is in Windows-1252, which agrees with Latin-1 on every Spanish letter.
  text: Text = if bytes.utf8() is some(utf8) { utf8 } else { Text.from_latin1(bytes) }
  read_lines(text) catch csv.ParseError(error) { fail Problem.bad_csv(error) }
}

fn read_lines(text: Str) -> List<Line> {
  var reader = csv.named_reader(text, ',')
  reader.rename_columns(english_name)
  for column in Column.all {
    if not reader.names.has(column.name) { fail Problem.missing_column(column) }
  }

  var lines = List<Line>(), rows_by_label = Map<Text, Int>()
  while reader.next() {
    if reader.row.all(cell => cell.is_blank()) { continue }
    line = read_line(reader)

    // A line that was pasted in twice could be used twice in one match.
    key = unicode.name_key(line.label)
    if rows_by_label.get(key) is some(first_row) { fail Problem.repeated(reader.line, first_row) }
    rows_by_label[key] = reader.line

    if lines.size == max_lines { fail Problem.too_many_lines }
    lines.push(line)
  }

  if lines.is_empty() { fail Problem.no_lines }
  lines
}

fn english_name(heading: Str) -> Text {
  name = heading.trim().lower_ascii()
  if Column.all.first_where(column => column.spanish == name) is some(known) {
    known.name
  } else {
    name
  }
}

fn read_line(reader: csv.Reader) -> Line {
  Line {
    label: "{as_seen(read_cell(reader, :invoice))}#{as_seen(read_cell(reader, :line))}",
    totals: Totals {
      quantity: read_amount<Quantity>(reader, :quantity),
      value: read_amount<Money>(reader, :value),
    },
  }
}

fn read_amount<D: Decimal>(reader: csv.Reader, column: Column) -> D {
  cell = read_cell(reader, column)
  amounts.parse<D>(cell) catch error { fail Problem.bad_amount(reader.line, column, error) }
}

fn read_cell(reader: csv.Reader, column: Column) -> Str {
  cell = unicode.trim(reader.get(column.name) else panic("the header has every column"))
  if as_seen(cell).is_empty() { fail Problem.blank(reader.line, column) }
  cell
}

// Returns the words that a person would see, with one space between them. Pasted text often has
// invisible characters or no-break spaces.
fn as_seen(text: Str) -> Text {
  visible = unicode.split_where(text, unicode.is_default_ignorable).join("")
  unicode.words(visible).join(" ")
}
