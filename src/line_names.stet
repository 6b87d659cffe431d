// Finds the lines that a NAME on the command line means.
import ./invoices { Line }
import ./line_keys { LineKey, number_key }
import ./line_sets { LineSet }
import ./visible { as_seen, looks_blank }

pub table NameError | message: Str {
  unknown           | "fits no invoice or line"
  ambiguous         | "fits more than one invoice or line"
}

// Returns the one line that has this name, or all the lines of the one invoice that has it.
pub fn lines_named(lines: [Line], name: Str) -> LineSet {
  claim if succeeds { result != 0 }

  var invoice: LineSet = 0, fits = List<LineSet>()
  for i, line in lines {
    if has_key(name, line.id.key.invoice) { invoice |= LineSet(1) << i }
    if is_name_of(name, line.id.key) { fits.push(LineSet(1) << i) }
  }

  if invoice != 0 { fits.push(invoice) }
  if fits.size > 1 { fail NameError.ambiguous }
  fits.first() else fail NameError.unknown
}

// Any # in the name may be the one between the two numbers.
fn is_name_of(name: Str, key: LineKey) -> Bool {
  for at, byte in name.bytes {
    if byte == '#' and has_key(name[..at], key.invoice) and has_key(name[at + 1..], key.line) {
      return true
    }
  }

  false
}

// A blank would have the key of the number 0.
fn has_key(number: Str, key: Str) -> Bool {
  not looks_blank(number) and number_key(as_seen(number)) == key
}
