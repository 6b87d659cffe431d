// Words the result of a search.
import masks
import printf
import unicode
import ./amounts { Totals }
import ./invoices { Line }
import ./line_sets { LineSet, has_line }
import ./search { Matches }

// Writes the report a piece at a time, since a full list of matches may not fit in memory.
pub fn write<E>(lines: [Line], matches: Matches, limit: Int, add: fn([u8]) fails E) {
  (declared, summary) = (matches.declared, matches.summary)
  add("Declared: quantity {quantity_text(declared)}, value {value_text(declared)}\n")
  add("Searched every combination of {lines.size.with_noun("line")}.\n\n")
  add("{verdict(summary.count)}\n")

  if summary.count == 1 {
    // The summary has these lines too, but `each` checks that they add up.
    matches.each(1, found => add(section("Lines in the match", lines_in(lines, found))))
  } else if summary.count > 1 {
    add(section("Lines in every match", lines_in(lines, summary.in_every)))
    add(section("Lines in only some matches", lines_in(lines, summary.in_doubt())))
    if limit > 0 { list_matches(lines, matches, limit, add) }
  }
}

fn list_matches<E>(lines: [Line], matches: Matches, limit: Int, add: fn([u8]) fails E) {
  labels = lines.map(line => printf.replace_control_chars(line.label))
  var listed = 0
  add("\nMatches:\n")
  matches.each(limit, found => {
    listed += 1
    add(match_row(listed, labels, found))
  })

  unlisted = matches.summary.count - listed
  if unlisted > 0 {
    add("  ... and {unlisted.with_commas()} more, which --all lists.\n")
  }
}

fn match_row(number: Int, labels: [Text], found: LineSet) -> Text {
  var row = "  {number}.", separator: Str = " ", left = found
  while left != 0 {
    row.add("{separator}{labels[masks.first_set_bit(left)]}")
    separator = ", "
    left = masks.clear_first_set_bit(left)
  }

  row + "\n"
}

fn verdict(count: Int) -> Text {
  claim (result == "Unique match.") == (count == 1)

  match count {
    0 => "No match."
    1 => "Unique match."
    else => "Ambiguous: {count.with_commas()} matches."
  }
}

fn section(heading: Str, lines: [Line]) -> Text {
  if lines.is_empty() { return "\n{heading}: none\n" }

  // The empty first column indents the table.
  var rows: List<List<Text>> = [["", "Line", "Quantity", "Value"]]
  for line in lines {
    rows.push(["", line.label, quantity_text(line.totals), value_text(line.totals)])
  }

  "\n{heading}:\n{unicode.format_table(rows, [:left, :left, :right, :right])}"
}

fn lines_in(lines: [Line], set: LineSet) -> List<Line> {
  var chosen = List<Line>()
  for i, line in lines {
    if has_line(set, i) { chosen.push(line) }
  }

  chosen
}

fn quantity_text(totals: Totals) -> Text {
  totals.quantity.text().without_trailing_zeros().with_commas()
}

fn value_text(totals: Totals) -> Text { totals.value.text().with_commas() }
