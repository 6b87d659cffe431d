// Finds the matches for a declaration, and lists them in order.
part proofs/combinations, proofs/narrowing

import ./amounts { Totals }
import ./batches { Batches }
import ./conditions { Bundles, Conditions, count_of_lines, last_bundle_is_out_or_in }
import ./key_search
import ./line_sets {
  LineSet, Presence, Subset, Summary, always_met, are_single_lines, has_line, match_count,
  max_file_lines, singletons, unlimited_room,
}
import ./proofs/sums { Need, Sum, is_right_within, need_of, sized_count, sum_of }
import ./slice_search { Found }
import ./tuning { Tuning }

// The result of a completed search. There can be far too many matches to hold, so it keeps what's
// needed to find them again.
pub type Matches {
  pub readonly summary: Summary,
  pub readonly declared: Totals,
  pub readonly lines: List<Totals>,
  pub readonly conditions: Conditions = Conditions {},
  pub readonly count_without_conditions: Int,
  kept: List<LineSet>?,  // every match in rising order, if the search held them
  batches: Batches,
}
  // Every match that meets the conditions is counted once, and the common lines are those that are
  // in all of them.
  claim @lines.size <= max_file_lines
    and describes(@summary, matches_under(@conditions, @lines, @declared))
    and @count_without_conditions == all_matches(@lines, @declared).size

pub spec fn matches_under(conditions: Conditions, lines: [Totals], declared: Totals) -> [LineSet] {
  claim if conditions == Conditions {} { result == all_matches(lines, declared) }

  all_matches(lines, declared).filter(set => conditions.allow(set))
}

// Each number below 2^n stands for a different set of the n lines.
pub spec fn all_matches(lines: [Totals], declared: Totals) -> [LineSet] {
  range_list(0, 1 << lines.size)
    .map(number => LineSet.wrap(number))
    .filter(set => adds_up_to(lines, set, declared))
}

// The set's lines, each taken once, have exactly these totals.
pub spec fn adds_up_to(lines: [Totals], set: LineSet, totals: Totals) -> Bool {
  quantity_in(lines, set) == totals.quantity.units and value_in(lines, set) == totals.value.units
}

spec fn quantity_in(lines: [Totals], set: LineSet) -> Int {
  range_list(0, lines.size).sum(i => if has_bit(set, i) { lines[i].quantity.units } else { 0 })
}

spec fn value_in(lines: [Totals], set: LineSet) -> Int {
  range_list(0, lines.size).sum(i => if has_bit(set, i) { lines[i].value.units } else { 0 })
}

spec fn describes(summary: Summary, sets: [LineSet]) -> Bool {
  summary.count == sets.size and every line in 0..64 {
    has_bit(summary.in_any, line) == (any set in sets { has_bit(set, line) })
      and has_bit(summary.in_every, line)
        == (sets.size > 0 and every set in sets { has_bit(set, line) })
  }
}

pub fn find_matches(lines: [Totals], declared: Totals, tuning: Tuning = Tuning {}) -> Matches {
  require lines.size <= max_file_lines
  claim result.lines == lines and result.declared == declared and result.conditions == Conditions {}

  undivided = singletons(lines)
  (subsets, target) = in_common_unit(undivided, declared)
  found = if key_search.search(subsets, target, tuning) is some(summary) {
    Found { summary, kept: none }
  } else {
    slice_search.search(subsets, target, unlimited_room, tuning)
  }

  prove every p: Presence {
    found.summary.agrees(
      p,
      match_count(undivided, declared.quantity.units, declared.value.units, p),
    )
  } by {
    // The search for one price knows nothing of sizes, and here none are counted.
    sizes_of_zero_are_ignored(subsets, need_of(target, unlimited_room, p))
    sizes_of_zero_are_ignored(undivided, need_of(declared, unlimited_room, p))
  }

  proof summary_is_of_every_set(found.summary, lines, undivided, declared)
  batches = Batches.new(subsets, target, unlimited_room, found.summary, tuning)
  Matches {
    summary: found.summary,
    declared,
    lines,
    count_without_conditions: found.summary.count,
    kept: found.kept,
    batches,
  }
}

// There can be too many matches to test each, so this searches again. It takes the lines that it
// has to, and looks for the rest of the declaration with each open bundle as one line.
pub fn Matches.under(take self, conditions: Conditions, tuning: Tuning = Tuning {}) -> Matches {
  require conditions.are_about(@lines.size)
  claim result.lines == old @lines
    and result.declared == old @declared
    and result.conditions == conditions

  if conditions == @conditions { return self }

  bundles = conditions.bundles(@lines.size)
  undivided = bundles.open.map(bundle => Subset {
    lines: bundle,
    totals: add_up(@lines, bundle),
    size: conditions.size_of(bundle),
  })

  needed = @declared.minus(add_up(@lines, bundles.taken))
  (subsets, target) = in_common_unit(undivided, needed)
  room = (conditions.max_lines else unlimited_room) - conditions.size_of(bundles.taken)
  rest = slice_search.search(subsets, target, room, tuning)
  found = rest.joined_by(bundles.taken)
  prove every p: Presence {
    found.summary.agrees(
      p,
      matches_under(conditions, @lines, @declared).count(set => p.is_met_by(set)),
    )
  } by {
    bundles_make_each_match_once(conditions, @lines, @declared, bundles, undivided, p)
    prove rest.summary.agrees(
      p.toggled(bundles.taken),
      sized_count(undivided, need_of(needed, room, p.toggled(bundles.taken))),
    )
  }

  proof counts_say_it_all(found.summary, matches_under(conditions, @lines, @declared))
  batches = Batches.new(subsets, target, room, found.summary, tuning)
  Matches { ..self, summary: found.summary, conditions, kept: found.kept, batches }
}

// The search counts in the largest units that it can, such as packs of 50.
fn in_common_unit(lines: [Subset], declared: Totals) -> (List<Subset>, Totals) {
  // Nothing is lost in the division, so the matches are the same.
  claim every p: Presence {
    every room: Int {
      sized_count(result.0, need_of(result.1, room, p))
        == sized_count(lines, need_of(declared, room, p))
    }
  }

  claim result.0.size == lines.size and every i, line in lines {
    result.0[i].lines == line.lines and result.0[i].size == line.size
  }

  var unit = declared
  for i, line in lines {
    invariant unit.divides(declared)
      and every earlier in lines[..i] { unit.divides(earlier.totals) }

    unit = unit.common_unit(line.totals)
  }

  divided = lines.map(line => Subset { ..line, totals: line.totals.in_units_of(unit) })
  target = declared.in_units_of(unit)
  prove every p: Presence {
    every room: Int {
      sized_count(divided, need_of(target, room, p))
        == sized_count(lines, need_of(declared, room, p))
    }
  } by {
    scaling_keeps_matches(divided, lines, unit, need_of(target, room, p))
  }

  (divided, target)
}

// Visits the first `limit` matches in rising order, so those that end on earlier lines come first.
pub fn Matches.each<E>(self, limit: Int, visit: fn(LineSet) fails E) {
  // Only the limit leaves any out, and none is listed twice.
  claim if succeeds {
    Matches.checked_match.calls.size == max(min(limit, @summary.count), 0)
  }

  claim before Matches.checked_match(_, _, previous) {
    every Matches.checked_match returned earlier { previous is some(last) and earlier <= last }
  }

  wanted = min(limit, @summary.count)
  if @kept is some(kept) and kept.size < wanted { panic("fewer matches were kept than counted") }

  var batches = copy @batches, listed = 0, previous: LineSet? = none
  while listed < wanted {
    invariant Matches.checked_match.calls.size == listed <= max(wanted, 0)

    batch = @kept else batches.next() else panic("fewer matches were found than counted")
    for found in batch.first_items(wanted - listed) {
      visit(@checked_match(found, previous))
      previous = found
      listed += 1
    }
  }
}

// The count is proved, but how the matches are listed isn't. So each is added up again from the
// lines, without the table, and tested against the conditions.
fn Matches.checked_match(self, found: LineSet, previous: LineSet?) -> LineSet {
  claim result == found and all_matches(@lines, @declared).has(result) and @conditions.allow(result)
  claim if previous is some(earlier) { earlier < result }

  if previous is some(earlier) and found <= earlier { panic("a match is repeated or out of order") }
  if found >= LineSet(1) << @lines.size { panic("a match has a line that isn't in the file") }
  if add_up(@lines, found) != @declared { panic("a match doesn't add up to the declaration") }
  if not @conditions.are_met_by(found) { panic("a match doesn't meet the conditions") }
  proof all_matches_has_every_set(@lines, @declared, found)
  found
}

fn add_up(lines: [Totals], set: LineSet) -> Totals {
  require lines.size <= max_file_lines
  claim adds_up_to(lines, set, result)

  var sum = Totals {}
  for i, line in lines {
    invariant sum.quantity.units
      == range_list(0, i).sum(k => if has_bit(set, k) { lines[k].quantity.units } else { 0 })
    invariant sum.value.units
      == range_list(0, i).sum(k => if has_bit(set, k) { lines[k].value.units } else { 0 })

    if has_line(set, i) { sum = sum.plus(line) }
  }

  sum
}
