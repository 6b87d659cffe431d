// What makes two rows the same invoice line.
import unicode
import ./amounts

// Two rows are the same invoice line exactly when their keys are equal. Their labels don't tell,
// since a label keeps leading zeros, and either of its numbers may have a # of its own.
pub data LineKey { invoice: Text, line: Text }

// Takes a number as it's seen. Spreadsheets drop the leading zeros of one that has only digits.
pub fn number_key(number: Str) -> Text {
  if amounts.is_digits(number) { number.trim_start_chars("0") } else { unicode.name_key(number) }
}
