// Helpers for the tests of reading a file.
import random { Rng }
import unicode
import ./amounts { Totals }
import ./invoices
import ./line_keys { LineKey }

pub const header = "invoice,line,quantity,value\n"
pub const semicolon_header = "invoice;line;quantity;value\n"

// All that can be known of a Line, which only its own module can build.
pub data ReadLine { label: Text, key: LineKey, totals: Totals }

pub fn lines_read(bytes: [u8]) -> List<ReadLine> {
  invoices.parse(bytes)
    .map(line => ReadLine { label: line.label(), key: line.id.key, totals: line.totals })
}

// For numbers that have no leading zeros or unseen characters.
pub fn line_of(invoice: Str, number: Int, totals: Totals) -> ReadLine {
  key = LineKey { invoice: unicode.lower(invoice), line: if number == 0 { "" } else { "{number}" } }
  ReadLine { label: "{invoice}#{number}", key, totals }
}

pub fn refusal(text: Str) -> Text {
  _ = invoices.parse(text) catch problem { return problem.message() }
  "accepted"
}

pub fn ditto_refusal(row: Int) -> Text {
  "row {row}: a ditto mark (\") would merge this row with the next"
}

pub fn total_refusal(row: Int) -> Text {
  "row {row}: this looks like a total, and not an invoice line"
}

pub fn no_invoice_refusal(row: Int) -> Text {
  "row {row}: the invoice has no letter or digit, so write its number out"
}

const gaps: List<Text> = [" ", "  ", "\t", "\u{a0}", "\u{202f}"]
const unseen: List<Text> = ["", "\u{ad}", "\u{200b}", "\u{200e}", "\u{202c}", "\u{feff}"]

pub fn pick(edit rng: Rng, texts: [Text]) -> Text { texts[rng.below(texts.size)] }

// Returns text that a person would read as the same.
pub fn disguised(edit rng: Rng, text: Str) -> Text {
  var written = ""
  for c in (" ".repeat(rng.below(2)) + text + " ".repeat(rng.below(2))).chars {
    written.add(pick(edit rng, unseen))
    written.add(pick(edit rng, if c == ' ' { gaps } else { ["{c}", unicode.upper("{c}")] }))
  }

  written + pick(edit rng, unseen)
}
