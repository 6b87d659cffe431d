// The meet-in-the-middle search. The subsets of the first half of the lines are stored by their
// totals, and each subset of the second half looks up what it still needs.
import ./amounts { Totals }
import ./half { Half, Subset }
import ./totals_table { Group, TotalsTable }

pub const max_lines = 2 * half.max_lines

// A set of candidate lines, in which bit i stands for line i.
pub type LineSet = u64

pub fn has_line(set: LineSet, line: Int) -> Bool {
  require 0 <= line < max_lines

  (set >> line) & 1 == 1
}

// What's known of all the matches together.
pub type Summary {
  pub readonly count: Int = 0,
  pub readonly in_every_match: LineSet = 0,  // empty if there's no match
  pub readonly in_any_match: LineSet = 0,
}

// A subset of the second half, and the first of the stored subsets that complete it.
type Hit { probed: Subset, first_stored: Subset }

// The result of a completed search. There can be far too many matches to hold, so it keeps what's
// needed to list them.
pub type Matches {
  pub readonly summary: Summary,
  pub readonly declared: Totals,
  lines: List<Totals>,
  stored_lines: Int,
  stored: TotalsTable,
  hits: List<Hit>,
}

pub fn find_matches(lines: [Totals], declared: Totals) -> Matches {
  require lines.size <= max_lines

  stored_lines = lines.size / 2
  stored = TotalsTable.new(Half.new(lines[..stored_lines]))
  probing = Half.new(lines[stored_lines..])
  var summary = Summary {}, hits = List<Hit>()
  for block, high in probing.high {
    needed = declared.minus(high)
    for low in probing.low { stored.prefetch(needed.minus(low)) }
    for offset, low in probing.low {
      group = stored.find(needed.minus(low)) else continue
      probed = Subset(block * probing.low.size + offset)
      summary.add(LineSet(probed) << stored_lines, group)
      hits.push(Hit { probed, first_stored: group.first })
    }
  }

  Matches { summary, lines, declared, stored_lines, stored, hits }
}

// Takes in the matches that are made of these lines and any one subset of the group.
fn Summary.add(edit self, probed: LineSet, group: Group) {
  first = probed | LineSet(group.first)
  common = first & ~LineSet(group.varying)
  @in_every_match = if @count == 0 { common } else { @in_every_match & common }
  @in_any_match |= first | LineSet(group.varying)
  @count += group.size
}

// Visits the first `limit` matches in rising order, so those that end on earlier lines come first.
pub fn Matches.each<E>(self, limit: Int, visit: fn(LineSet) fails E) {
  var visited = 0
  for hit in @hits {
    var next: Subset? = hit.first_stored
    while next is some(subset) {
      if visited >= limit { return }
      visit(@checked_match(hit.probed, subset))
      visited += 1
      next = @stored.next_in_group(subset)
    }
  }
}

// Joins a subset of each half, and adds the match up again from the lines, without the table.
fn Matches.checked_match(self, probed: Subset, stored: Subset) -> LineSet {
  claim adds_up_to(@lines, result, @declared)

  found = (LineSet(probed) << @stored_lines) | LineSet(stored)
  if add_up(@lines, found) != @declared { panic("a match doesn't add up to the declaration") }
  found
}

fn add_up(lines: [Totals], set: LineSet) -> Totals {
  require lines.size <= max_lines
  claim adds_up_to(lines, set, result)

  var sum = Totals {}
  for i, line in lines {
    invariant sum.quantity.units
      == range_list(0, i).sum(k => if has_bit(set, k) { lines[k].quantity.units } else { 0 })
    invariant sum.value.units
      == range_list(0, i).sum(k => if has_bit(set, k) { lines[k].value.units } else { 0 })

    if has_line(set, i) { sum = sum.plus(line) }
  }

  sum
}

// The set's lines, each taken once, have exactly these totals.
spec fn adds_up_to(lines: [Totals], set: LineSet, totals: Totals) -> Bool {
  positions = range_list(0, lines.size)
  quantity = positions.sum(i => if has_bit(set, i) { lines[i].quantity.units } else { 0 })
  value = positions.sum(i => if has_bit(set, i) { lines[i].value.units } else { 0 })
  quantity == totals.quantity.units and value == totals.value.units
}
