// Reads the candidate invoice lines from a CSV file, and finds them by name.
import csv
import unicode
import ./amounts { AmountError, Money, Quantity, Style, Totals }
import ./encoding
import ./line_sets { LineSet, max_lines }
import ./rows { Column, Row, RowReader, separator_of }
import ./styles { BadAmount, FileAmounts, WrittenAmount }
import ./visible { as_seen, looks_blank }

pub data Line { id: LineId, totals: Totals }

// The numbers that identify a line, as a report shows them.
pub type LineId { invoice_number: Text, line_number: Text, pub readonly key: LineKey }
  // A match that had a total would count its goods twice.
  claim not looks_like_total(@line_number)

  // A ditto mark would be an invoice of its own, and escape the conditions on the real one.
  claim has_letter_or_digit(@invoice_number)

// As in F-1042#3.
pub fn Line.label(self) -> Text { "{@id.invoice_number}#{@id.line_number}" }

fn looks_like_total(number: Str) -> Bool { number.lower_ascii().contains("total") }

fn has_letter_or_digit(number: Str) -> Bool { number.chars.any(c => is_letter_or_digit(c)) }

fn is_letter_or_digit(c: Char) -> Bool {
  match unicode.category(c) {
    :decimal_number | :letter_number | :other_number => true
    // Some of these are in no alphabet, such as U+02BA, which looks like a ditto mark.
    :modifier_letter => unicode.script(c) is not :common
    else => unicode.is_letter(c)
  }
}

// Two rows are the same invoice line exactly when their keys are equal. Their labels don't tell,
// since a label keeps leading zeros, and either of its numbers may have a # of its own.
pub data LineKey { invoice: Text, line: Text }

// An invoice line, and where it is in the file.
// A row is a line of the file, counted from 1.
pub type Problem =
  | bad_csv(csv.ParseError)
  | ditto_mark(row: Int)
  | missing_column(Column)
  | blank(row: Int, Column)
  | total(row: Int)
  | no_invoice_number(row: Int)
  | bad_amount(BadAmount)
  | unclear_style(WrittenAmount)
  | repeated(row: Int, first_row: Int)
  | no_lines
  | too_many_lines

pub fn Problem.message(self) -> Text {
  match self {
    :bad_csv(error) => "row {error.line}: {error.kind.message()}"
    :ditto_mark(row) => "row {row}: a ditto mark (\") would merge this row with the next"
    :missing_column(column) => "the first row has no column named {column.name} or {column.spanish}"
    :blank(row, column) => "row {row}: the {column.name} is blank"
    :total(row) => "row {row}: this looks like a total, and not an invoice line"
    :no_invoice_number(row) =>
      "row {row}: the invoice has no letter or digit, so write its number out"
    :bad_amount(bad) => "row {bad.amount.row}: the {bad.amount.column.name} {bad.error.message()}"
    :unclear_style(two_way) => ask_for_style(two_way)
    :repeated(row, first_row) => "row {row}: this invoice line is already in row {first_row}"
    :no_lines => "there are no invoice lines"
    :too_many_lines => "there are more than {max_lines} invoice lines"
  }
}

fn ask_for_style(two_way: WrittenAmount) -> Text {
  (if_thousands, if_decimals) = if two_way.text.has('.') {
    ("414,00", "414.00")
  } else {
    ("414.00", "414,00")
  }

  "row {two_way.row}: the {two_way.column.name} {two_way.text} could have decimals or thousands. "
    + "Write one value with its cents: as in {if_thousands} if the supplier means thousands, "
    + "or {if_decimals} if decimals"
}

pub fn parse(bytes: [u8]) -> List<Line> {
  text = encoding.decode(bytes)
  read_lines(text) catch csv.ParseError(error) { fail Problem.bad_csv(error) }
}

fn read_lines(text: Str) -> List<Line> {
  // The lines have the amounts that were read in the file's style, going by its own separator.
  claim if succeeds {
    any FileAmounts.totals(given) returned totals {
      given.separator == separator_of(text) and result.map(line => line.totals) == totals
    }
  }

  separator = separator_of(text)
  var reader = RowReader(text, separator), file_amounts = FileAmounts(separator)
  var ids = List<LineId>(), places = List<Int>()
  while reader.next() is some(row) {
    id = read_id(row)
    file_amounts.add(row)
    if not file_amounts.fit_a_style() { break }

    // A line that was pasted in twice could be used twice in one match.
    if ids.find_where(earlier => earlier.key == id.key) is some(first) {
      fail Problem.repeated(row.place, places[first])
    }

    if ids.size == max_lines { fail Problem.too_many_lines }
    ids.push(id)
    places.push(row.place)
  }

  // Rows are only left if the file fits no style. Their amounts decide how it's refused.
  while reader.next() is some(row) { file_amounts.add(row) }

  totals = file_amounts.totals()
  if totals.is_empty() { fail Problem.no_lines }
  List.filled_by(totals.size, i => Line { id: ids[i], totals: totals[i] })
}

fn read_id(row: Row) -> LineId {
  // This comes first, since it wouldn't help to fill in a total's blank cells.
  if looks_like_total(as_seen(row.cell(:line))) { fail Problem.total(row.place) }

  invoice_number = as_seen(row.filled_cell(:invoice))
  line_number = as_seen(row.filled_cell(:line))
  if not has_letter_or_digit(invoice_number) { fail Problem.no_invoice_number(row.place) }

  key = LineKey { invoice: number_key(invoice_number), line: number_key(line_number) }
  LineId { invoice_number, line_number, key }
}

// Spreadsheets drop the leading zeros of a number that has only digits.
fn number_key(number: Str) -> Text {
  if amounts.is_digits(number) { number.trim_start_chars("0") } else { unicode.name_key(number) }
}

pub table NameError | message: Str {
  unknown           | "fits no invoice or line"
  ambiguous         | "fits more than one invoice or line"
}

// Returns the one line that has this name, or all the lines of the one invoice that has it.
pub fn lines_named(lines: [Line], name: Str) -> LineSet {
  claim if succeeds { result != 0 }

  var invoice: LineSet = 0, fits = List<LineSet>()
  for i, line in lines {
    if has_key(name, line.id.key.invoice) { invoice |= LineSet(1) << i }
    if is_name_of(name, line.id.key) { fits.push(LineSet(1) << i) }
  }

  if invoice != 0 { fits.push(invoice) }
  if fits.size > 1 { fail NameError.ambiguous }
  fits.first() else fail NameError.unknown
}

// Any # in the name may be the one between the two numbers.
fn is_name_of(name: Str, key: LineKey) -> Bool {
  for at, byte in name.bytes {
    if byte == '#' and has_key(name[..at], key.invoice) and has_key(name[at + 1..], key.line) {
      return true
    }
  }

  false
}

// A blank would have the key of the number 0.
fn has_key(number: Str, key: Str) -> Bool {
  not looks_blank(number) and number_key(as_seen(number)) == key
}
