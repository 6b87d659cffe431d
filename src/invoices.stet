// Reads the candidate invoice lines from a CSV file, and finds them by name.
import csv
import unicode
import ./amounts { AmountError, Money, Quantity, Style, Totals }
import ./encoding
import ./line_sets { LineSet, max_lines }
import ./rows { Column, Row, RowReader, separator_of }
import ./visible { as_seen }

// The invoice's number and the line's are as a report shows them.
pub type Line {
  invoice: Text,
  number: Text,
  pub readonly key: LineKey,
  pub readonly totals: Totals,
}
  // A match that had a total would count its goods twice.
  claim not looks_like_total(@number)

  // A ditto mark would be an invoice of its own, and escape the conditions on the real one.
  claim has_letter_or_digit(@invoice)

// As in F-1042#3.
pub fn Line.label(self) -> Text { "{@invoice}#{@number}" }

fn looks_like_total(number: Str) -> Bool { number.lower_ascii().contains("total") }

fn has_letter_or_digit(number: Str) -> Bool { number.chars.any(c => is_letter_or_digit(c)) }

fn is_letter_or_digit(c: Char) -> Bool {
  match unicode.category(c) {
    :decimal_number | :letter_number | :other_number => true
    // Some of these are in no alphabet, such as U+02BA, which looks like a ditto mark.
    :modifier_letter => unicode.script(c) is not :common
    else => unicode.is_letter(c)
  }
}

// Two rows are the same invoice line exactly when their keys are equal. Their labels don't tell,
// since a label keeps leading zeros, and either of its numbers may have a # of its own.
pub data LineKey { invoice: Text, line: Text }

// An invoice line, and where it is in the file.
data PlacedLine { place: Int, line: Line }

// A quantity or a value, as the file has it.
pub data WrittenAmount { row: Int, column: Column, text: Text }

pub data BadAmount { amount: WrittenAmount, error: AmountError }

// A row is a line of the file, counted from 1.
pub type Problem =
  | bad_csv(csv.ParseError)
  | ditto_mark(row: Int)
  | missing_column(Column)
  | blank(row: Int, Column)
  | total(row: Int)
  | no_invoice_number(row: Int)
  | bad_amount(BadAmount)
  | unclear_style(WrittenAmount)
  | repeated(row: Int, first_row: Int)
  | no_lines
  | too_many_lines

pub fn Problem.message(self) -> Text {
  match self {
    :bad_csv(error) => "row {error.line}: {error.kind.message()}"
    :ditto_mark(row) => "row {row}: a ditto mark (\") would merge this row with the next"
    :missing_column(column) => "the first row has no column named {column.name} or {column.spanish}"
    :blank(row, column) => "row {row}: the {column.name} is blank"
    :total(row) => "row {row}: this looks like a total, and not an invoice line"
    :no_invoice_number(row) =>
      "row {row}: the invoice has no letter or digit, so write its number out"
    :bad_amount(bad) => "row {bad.amount.row}: the {bad.amount.column.name} {bad.error.message()}"
    :unclear_style(two_way) => ask_for_style(two_way)
    :repeated(row, first_row) => "row {row}: this invoice line is already in row {first_row}"
    :no_lines => "there are no invoice lines"
    :too_many_lines => "there are more than {max_lines} invoice lines"
  }
}

fn ask_for_style(two_way: WrittenAmount) -> Text {
  (if_thousands, if_decimals) = if two_way.text.has('.') {
    ("414,00", "414.00")
  } else {
    ("414.00", "414,00")
  }

  "row {two_way.row}: the {two_way.column.name} {two_way.text} could have decimals or thousands. "
    + "Write one value with its cents: as in {if_thousands} if the supplier means thousands, "
    + "or {if_decimals} if decimals"
}

pub fn parse(bytes: [u8]) -> List<Line> {
  text = encoding.decode(bytes)
  placed = read_file(text) catch csv.ParseError(error) { fail Problem.bad_csv(error) }
  placed.map(each => each.line)
}

fn read_file(text: Str) -> List<PlacedLine> {
  // A file with commas is only read in our style, and one with semicolons in a style that it fits.
  claim if succeeds {
    reading(text, separator_of(text), :ours) == some(result)
      or (separator_of(text) == ';' and reading(text, ';', :swapped) == some(result))
  }

  // Nothing is guessed, since no style that fits the file would give other amounts.
  claim if succeeds and separator_of(text) == ';' {
    every style: Style {
      if reading(text, ';', style) is some(rows) { rows == result }
    }
  }

  // Nor does the style rest on two-way amounts. If there are any, another amount has a mark.
  claim if succeeds and separator_of(text) == ';' {
    written_amounts(text).all(amount => not amounts.is_two_way(amount.text))
      or written_amounts(text).any(amount => amounts.shows_style(amount.text))
  }

  if separator_of(text) == ',' { read_rows(text, ',', :ours) } else { read_with_semicolons(text) }
}

// The file's rows, if it fits this separator and style.
spec fn reading(text: Str, separator: csv.Separator, style: Style) -> List<PlacedLine>? {
  some(read_rows(text, separator, style)) catch _ { none }
}

fn read_with_semicolons(text: Str) -> List<PlacedLine> {
  rows = read_in_either_style(text) catch Problem.bad_amount(bad) {
    // A two-way amount is only wrong if another shows the style.
    if amounts.is_two_way(bad.amount.text) and first_in_doubt(text) is some(first) {
      fail Problem.unclear_style(first)
    }

    fail Problem.bad_amount(bad)
  }

  // The file may fit just one style only because a two-way value can't have decimals.
  if first_in_doubt(text) is some(first) { fail Problem.unclear_style(first) }
  rows
}

// An amount such as 1.200 fits both styles, so only the whole file can show which it has.
fn read_in_either_style(text: Str) -> List<PlacedLine> {
  ours = read_rows(text, ';', :ours) catch Problem.bad_amount(as_ours) {
    return read_rows(text, ';', :swapped) catch Problem.bad_amount(as_swapped) {
      fail Problem.bad_amount(
        if as_swapped.progress() > as_ours.progress() { as_swapped } else { as_ours }
      )
    }
  }

  swapped = read_rows(text, ';', :swapped) catch Problem.bad_amount(_) { return ours }
  if swapped != ours {
    fail Problem.unclear_style(
      first_in_doubt(text) else panic("no amount shows a style, if both fit")
    )
  }

  ours
}

// Returns the first two-way amount, unless another amount shows the file's style.
fn first_in_doubt(text: Str) -> WrittenAmount? {
  written = written_amounts(text)
  if written.any(amount => amounts.shows_style(amount.text)) { return none }

  written.first_where(amount => amounts.is_two_way(amount.text))
}

// Returns each row's quantity and then its value, from a file that has semicolons.
fn written_amounts(text: Str) -> List<WrittenAmount> {
  var reader = RowReader(text, ';'), written = List<WrittenAmount>()
  while reader.next() is some(row) {
    for column in [Column.quantity, :value] { written.push(written_amount(row, column)) }
  }

  written
}

// How far a style got through the file. The one that got further is likelier to be the file's own.
fn BadAmount.progress(self) -> (Int, Int, Bool) {
  (@amount.row, Int(@amount.column), @error is not :malformed(_))
}

fn read_rows(text: Str, separator: csv.Separator, style: Style) -> List<PlacedLine> {
  var reader = RowReader(text, separator), placed = List<PlacedLine>()
  while reader.next() is some(row) {
    line = read_line(row, style)

    // A line that was pasted in twice could be used twice in one match.
    if placed.first_where(earlier => earlier.line.key == line.key) is some(first) {
      fail Problem.repeated(row.place, first.place)
    }

    if placed.size == max_lines { fail Problem.too_many_lines }
    placed.push(PlacedLine { place: row.place, line })
  }

  if placed.is_empty() { fail Problem.no_lines }
  placed
}

fn read_line(row: Row, style: Style) -> Line {
  // This comes first, since it wouldn't help to fill in a total's blank cells.
  if looks_like_total(as_seen(row.cell(:line))) { fail Problem.total(row.place) }

  (invoice, line) = (row.filled_cell(:invoice), row.filled_cell(:line))
  if not has_letter_or_digit(as_seen(invoice)) { fail Problem.no_invoice_number(row.place) }

  Line {
    invoice: as_seen(invoice),
    number: as_seen(line),
    key: LineKey { invoice: number_key(invoice), line: number_key(line) },
    totals: Totals {
      quantity: read_amount<Quantity>(row, :quantity, style),
      value: read_amount<Money>(row, :value, style),
    },
  }
}

// Spreadsheets drop the leading zeros of a number that has only digits.
fn number_key(cell: Str) -> Text {
  number = as_seen(cell)
  if amounts.is_digits(number) { number.trim_start_chars("0") } else { unicode.name_key(number) }
}

fn read_amount<D: Decimal>(row: Row, column: Column, style: Style) -> D {
  amount = written_amount(row, column)
  amounts.parse<D>(amount.text, style) catch error {
    fail Problem.bad_amount(BadAmount { amount, error })
  }
}

fn written_amount(row: Row, column: Column) -> WrittenAmount {
  WrittenAmount { row: row.place, column, text: row.filled_cell(column) }
}

pub table NameError | message: Str {
  unknown           | "fits no invoice or line"
  ambiguous         | "fits more than one invoice or line"
}

// Returns the one line that has this name, or all the lines of the one invoice that has it.
pub fn lines_named(lines: [Line], name: Str) -> LineSet {
  claim if succeeds { result != 0 }

  var invoice: LineSet = 0, fits = List<LineSet>()
  for i, line in lines {
    if has_key(name, line.key.invoice) { invoice |= LineSet(1) << i }
    if is_name_of(name, line.key) { fits.push(LineSet(1) << i) }
  }

  if invoice != 0 { fits.push(invoice) }
  if fits.size > 1 { fail NameError.ambiguous }
  fits.first() else fail NameError.unknown
}

// Any # in the name may be the one between the two numbers.
fn is_name_of(name: Str, key: LineKey) -> Bool {
  for at, byte in name.bytes {
    if byte == '#' and has_key(name[..at], key.invoice) and has_key(name[at + 1..], key.line) {
      return true
    }
  }

  false
}

// A blank would have the key of the number 0.
fn has_key(number: Str, key: Str) -> Bool {
  not as_seen(number).is_empty() and number_key(number) == key
}
