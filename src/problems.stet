// The reasons that a file is refused, and how each is worded.
import csv
import ./line_sets { max_file_lines }
import ./rows { Column }
import ./styles { BadAmount, WrittenAmount }

// Each `row` is a `Row.place`, which counts the lines of the file from 1.
pub type Problem =
  | bad_csv(csv.ParseError)
  | ditto_mark(row: Int)
  | missing_column(Column)
  | blank(row: Int, Column)
  | total(row: Int)
  | no_invoice_number(row: Int)
  | bad_amount(BadAmount)
  | unclear_style(WrittenAmount)
  | repeated(row: Int, first_row: Int)
  | no_lines
  | too_many_lines

pub fn Problem.message(self) -> Text {
  match self {
    :bad_csv(error) => "row {error.line}: {error.kind.message()}"
    :ditto_mark(row) => "row {row}: a ditto mark (\") would merge this row with the next"
    :missing_column(column) => "the first row has no column named {column.name} or {column.spanish}"
    :blank(row, column) => "row {row}: the {column.name} is blank"
    :total(row) => "row {row}: this looks like a total, and not an invoice line"
    :no_invoice_number(row) =>
      "row {row}: the invoice has no letter or digit, so write its number out"
    :bad_amount(bad) => "row {bad.amount.row}: the {bad.amount.column.name} {bad.error.message()}"
    :unclear_style(two_way) => ask_for_style(two_way)
    :repeated(row, first_row) => "row {row}: this invoice line is already in row {first_row}"
    :no_lines => "there are no invoice lines"
    :too_many_lines => "there are more than {max_file_lines} invoice lines"
  }
}

fn ask_for_style(two_way: WrittenAmount) -> Text {
  (if_thousands, if_decimals) = if two_way.text.has('.') {
    ("414,00", "414.00")
  } else {
    ("414.00", "414,00")
  }

  "row {two_way.row}: the {two_way.column.name} {two_way.text} could have decimals or thousands. "
    + "Write one value with its cents: as in {if_thousands} if the supplier means thousands, "
    + "or {if_decimals} if decimals"
}
