// Words the result of a search.
import masks
import unicode
import ./amounts { Totals }
import ./conditions { Conditions }
import ./invoices { Line }
import ./line_sets { LineSet, has_line }
import ./search { Matches, adds_up_to, all_matches, all_matches_has_every_set }

// Writes the report a piece at a time, since a full list of matches may not fit in memory.
pub fn write<E>(lines: [Line], matches: Matches, limit: Int, add: fn([u8]) fails E) {
  // Each table has just the lines that its heading says.
  claim before section(heading, shown) {
    if heading == "Lines in every match" {
      shown == lines_of(lines, matches.summary.in_every)
    } else if heading == "Lines in only some matches" {
      shown == lines_of(lines, matches.summary.in_any & ~matches.summary.in_every)
    } else {
      matches.summary.count == 1
        and any Matches.checked_match returned only { shown == lines_of(lines, only) }
    }
  }

  // No part of the report is left out.
  claim if succeeds { finding.calls.size == 1 and verdict.calls.size == 1 }
  claim if succeeds and matches.summary.count == 1 { section called }
  claim if succeeds and matches.summary.count > 1 {
    section(heading: "Lines in every match") called
      and section(heading: "Lines in only some matches") called
      and match_row.calls.size == max(min(limit, matches.summary.count), 0)
  }

  (declared, summary) = (matches.declared, matches.summary)
  add("Declared: quantity {quantity_text(declared)}, value {value_text(declared)}\n")
  add("Searched every combination of {lines.size.with_noun("line")}.\n\n")
  add(finding(lines, matches))

  if summary.count == 1 {
    // The summary has these lines too, but `each` checks that they add up.
    matches.each(1, found => add(section("Lines in the match", lines_in(lines, found))))
  } else if summary.count > 1 {
    add(section("Lines in every match", lines_in(lines, summary.in_every)))
    add(section("Lines in only some matches", lines_in(lines, summary.in_doubt())))
    if limit > 0 { list_matches(lines, matches, limit, add) }
  }
}

fn list_matches<E>(lines: [Line], matches: Matches, limit: Int, add: fn([u8]) fails E) {
  // Each match that passes the checks gets one row.
  claim before match_row(_, _, shown) {
    last Matches.checked_match returned checked and checked == shown
  }

  claim before match_row(_, _, _) { Matches.checked_match.calls.size == match_row.calls.size + 1 }

  labels = lines.map(line => line.label())
  var listed = 0
  add("\nMatches:\n")
  matches.each(limit, found => {
    listed += 1
    add(match_row(listed, labels, found))
  })

  unlisted = matches.summary.count - listed
  if unlisted > 0 {
    add("  ... and {unlisted.with_commas()} more, which --all lists.\n")
  }
}

fn match_row(number: Int, labels: [Text], found: LineSet) -> Text {
  var row = "  {number}.", separator: Str = " ", left = found
  while left != 0 {
    row.add("{separator}{labels[masks.first_set_bit(left)]}")
    separator = ", "
    left = masks.clear_first_set_bit(left)
  }

  row + "\n"
}

// The verdict, below all that it assumes.
fn finding(lines: [Line], matches: Matches) -> Text {
  claim if matches.conditions != Conditions {} {
    any condition_rows(_, given) returned rows {
      given == matches.conditions and result.starts_with("Conditions:\n{rows}")
    }
  }

  if matches.conditions.is_empty() { return "{verdict(matches)}\n" }

  "Conditions:\n{condition_rows(lines, matches.conditions)}"
    + "Matches without these conditions: {matches.count_without_conditions.with_commas()}\n\n"
    + "{verdict(matches)}\n"
}

fn condition_rows(lines: [Line], given: Conditions) -> Text {
  // There's a row for each condition, which has the right lines.
  claim result.is_empty() == (given == Conditions {})
  claim if given.required != 0 {
    result.contains("  With: {labels_in(lines, given.required)}\n")
  }

  claim if given.ruled_out != 0 {
    result.contains("  Without: {labels_in(lines, given.ruled_out)}\n")
  }

  claim if given.invoices_to_keep_whole is not none { result.contains("  Whole invoices only\n") }
  claim if given.max_lines is some(most) { result.contains("  At most {most.with_noun("line")}\n") }

  var rows = ""
  if given.required != 0 { rows.add("  With: {labels_in(lines, given.required)}\n") }
  if given.ruled_out != 0 { rows.add("  Without: {labels_in(lines, given.ruled_out)}\n") }
  if given.invoices_to_keep_whole is not none { rows.add("  Whole invoices only\n") }
  if given.max_lines is some(most) { rows.add("  At most {most.with_noun("line")}\n") }
  rows
}

fn labels_in(lines: [Line], set: LineSet) -> Text {
  lines_in(lines, set).map(line => line.label()).join(", ")
}

spec fn is_match(set: LineSet, matches: Matches) -> Bool {
  set < 1 << matches.lines.size and adds_up_to(matches.lines, set, matches.declared)
}

fn verdict(matches: Matches) -> Text {
  spec is_plain = matches.conditions == Conditions {}
  claim (result == "Unique match.") == (is_plain and matches.summary.count == 1)
  claim (result == "No match.") == (is_plain and matches.summary.count == 0)
  claim (result == "Unique match under these conditions.")
    == (not is_plain and matches.summary.count == 1)
  claim (result == "No match under these conditions.")
    == (not is_plain and matches.summary.count == 0)

  // Nobody is told that no lines add up when some do, or that a match is unique when there's
  // another.
  claim every a: LineSet {
    every b: LineSet {
      if is_match(a, matches) and is_match(b, matches) {
        result != "No match." and (a == b or result != "Unique match.")
      }
    }
  } by {
    all_matches_has_every_set(matches.lines, matches.declared, b)
  }

  // Nor do the conditions hide a match that meets them.
  claim every a: LineSet {
    every b: LineSet {
      if is_match(a, matches)
          and is_match(b, matches)
          and matches.conditions.allow(a)
          and matches.conditions.allow(b) {
        result != "No match under these conditions."
          and (a == b or result != "Unique match under these conditions.")
      }
    }
  } by {
    all_matches_has_every_set(matches.lines, matches.declared, a)
  }

  count = matches.summary.count
  ending = if matches.conditions.is_empty() { "." } else { " under these conditions." }
  match count {
    0 => "No match{ending}"
    1 => "Unique match{ending}"
    else => "Ambiguous: {count.with_commas()} matches{ending}"
  }
}

fn section(heading: Str, lines: [Line]) -> Text {
  if lines.is_empty() { return "\n{heading}: none\n" }

  // The empty first column indents the table.
  var rows: List<List<Text>> = [["", "Line", "Quantity", "Value"]]
  for line in lines {
    rows.push(["", line.label(), quantity_text(line.totals), value_text(line.totals)])
  }

  "\n{heading}:\n{unicode.format_table(rows, [:left, :left, :right, :right])}"
}

spec fn lines_of(lines: [Line], set: LineSet) -> [Line] {
  last = lines.last() else return []
  lines_of(lines[..lines.size - 1], set) + if has_bit(set, lines.size - 1) { [last] } else { [] }
}

fn lines_in(lines: [Line], set: LineSet) -> List<Line> {
  claim result == lines_of(lines, set)

  var chosen = List<Line>()
  for i, line in lines {
    if has_line(set, i) { chosen.push(line) }
  }

  chosen
}

fn quantity_text(totals: Totals) -> Text {
  totals.quantity.text().without_trailing_zeros().with_commas()
}

fn value_text(totals: Totals) -> Text { totals.value.text().with_commas() }
