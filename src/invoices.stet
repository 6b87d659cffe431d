// Reads the candidate invoice lines from a CSV file.
import csv
import printf
import unicode
import ./amounts { Totals }
import ./encoding
import ./line_keys { LineKey, number_key }
import ./line_sets { max_file_lines }
import ./problems { Problem }
import ./rows { Row, RowReader, separator_of }
import ./styles { FileAmounts }
import ./visible { as_seen }

pub data Line { id: LineId, totals: Totals }

// The numbers that identify a line, as a person would see them in the file.
pub type LineId { invoice_number: Text, line_number: Text, pub readonly key: LineKey }
  // A match that had a total would count its goods twice.
  claim not looks_like_total(@line_number)

  // A ditto mark would be an invoice of its own, and escape the conditions on the real one.
  claim has_letter_or_digit(@invoice_number)

// As in F-1042#3. It's safe to print, even if the file has control characters.
pub fn Line.label(self) -> Text {
  printf.replace_control_chars("{@id.invoice_number}#{@id.line_number}")
}

pub fn parse(bytes: [u8]) -> List<Line> {
  text = encoding.decode(bytes)
  read_lines(text) catch csv.ParseError(error) { fail Problem.bad_csv(error) }
}

fn read_lines(text: Str) -> List<Line> {
  // The lines have the amounts that were read in the file's style, going by its own separator.
  claim if succeeds {
    any FileAmounts.totals(given) returned totals {
      given.separator == separator_of(text) and result.map(line => line.totals) == totals
    }
  }

  separator = separator_of(text)
  var reader = RowReader(text, separator), file_amounts = FileAmounts(separator)
  var ids = List<LineId>(), places = List<Int>()
  while reader.next() is some(row) {
    id = read_id(row)
    file_amounts.add(row)
    if not file_amounts.fit_a_style() { break }

    // A line that was pasted in twice could be used twice in one match.
    if ids.find_where(earlier => earlier.key == id.key) is some(first) {
      fail Problem.repeated(row.place, places[first])
    }

    if ids.size == max_file_lines { fail Problem.too_many_lines }
    ids.push(id)
    places.push(row.place)
  }

  // Rows are only left if the file fits no style. Their amounts decide how it's refused.
  while reader.next() is some(row) { file_amounts.add(row) }

  totals = file_amounts.totals()
  if totals.is_empty() { fail Problem.no_lines }
  List.filled_by(totals.size, i => Line { id: ids[i], totals: totals[i] })
}

fn read_id(row: Row) -> LineId {
  // This comes first, since it wouldn't help to fill in a total's blank cells.
  if looks_like_total(as_seen(row.cell(:line))) { fail Problem.total(row.place) }

  invoice_number = as_seen(row.filled_cell(:invoice))
  line_number = as_seen(row.filled_cell(:line))
  if not has_letter_or_digit(invoice_number) { fail Problem.no_invoice_number(row.place) }

  key = LineKey { invoice: number_key(invoice_number), line: number_key(line_number) }
  LineId { invoice_number, line_number, key }
}

fn looks_like_total(number: Str) -> Bool { number.lower_ascii().contains("total") }

fn has_letter_or_digit(number: Str) -> Bool { number.chars.any(c => is_letter_or_digit(c)) }

fn is_letter_or_digit(c: Char) -> Bool {
  match unicode.category(c) {
    :decimal_number | :letter_number | :other_number => true
    // Some of these are in no alphabet, such as U+02BA, which looks like a ditto mark.
    :modifier_letter => unicode.script(c) is not :common
    else => unicode.is_letter(c)
  }
}
