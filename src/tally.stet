// Working out the common lines from counts, without listing any match.
part of key_search

// How many solutions there are, and the lines that are known to be in one, or missing from one.
type Tally {
  count: Int,
  present: LineSet = 0,
  absent: LineSet = 0,
  unsettled: List<Item> = [],  // those for which that may not be the whole truth
}

// Notes that `with_line` of some solutions have the line.
fn Tally.note(edit self, line: LineSet, with_line: Int, solutions: Int) {
  claim every p: Presence {
    @shows(p)
      == ((old self).shows(p)
        or (has_bit(line, p.line)
          and if p.is_present { with_line > 0 } else { with_line < solutions }))
  }

  if with_line > 0 { @present |= line }
  if with_line < solutions { @absent |= line }
}

fn Tally.is_in_doubt(self, item: Item) -> Bool { item.lines & ~(@present & @absent) == 0 }

fn Tally.note_parts(edit self, parts: [Item], solutions: [Int]) {
  proved require solutions.size == parts.size
  claim every p: Presence {
    @shows(p) == ((old self).shows(p) or (holds(parts, p.line) and parts_show(parts, solutions, p)))
  }

  var all_lines: LineSet = 0
  for i, part in parts {
    invariant every line in 0..64 { has_bit(all_lines, line) == holds(parts[..i], line) }

    all_lines |= part.lines
  }

  for i, part in parts {
    invariant every p: Presence {
      @shows(p)
        == ((old self).shows(p) or (holds(parts, p.line) and parts_show(parts[..i], solutions, p)))
    }

    if solutions[i] == 0 { continue }
    @present |= part.lines
    @absent |= all_lines & ~part.lines
  }
}

// The unsettled items start as all the stored ones. A few lookups usually show that every one is in
// doubt, which is all there is to know.
fn Tally.settle<C: Count + Number>(
  edit self,
  stored: CountTable<C>,
  lows: [Item],
  highs: [Item],
  by_high: [Int],
  target: Int,
  max_steps: Int,
) {
  spec items = old @unsettled
  proved require has_no_negative(items), are_disjoint(items), stored.keys == keys_of(items)
  proved require has_no_negative(lows), has_no_negative(highs), stored.max_key == target
  proved require by_high.size == highs.size,
    every i, high in highs {
      by_high[i] == lows.sum(low => subset_count(stored.keys, target - high.key - low.key))
    }

  claim @has_learned(old self, lows, highs, target)
  claim every p: Presence {
    if holds(items, p.line) and lookups_show(items, lows, highs, target, p) {
      @shows(p) or holds(@unsettled, p.line)
    }
  }

  prove every goal: Goal {
    solution_count(items, goal) <= subset_count(stored.keys, goal.key)
  } by {
    line_is_present_or_absent(items, goal.key, goal.presence.line)
    table_counts_solutions(items, goal.key)
  }

  var steps = 0
  for i, high in highs {
    invariant @has_noted(items, lows, highs[..i], target)

    if by_high[i] == 0 { continue }
    for j, low in lows {
      invariant @has_noted(items, lows, highs[..i], target)
        and @has_noted(items, lows[..j], [high], target)

      key = target - high.key - low.key
      if stored.count(key) == 0 { continue }
      if @unsettled.is_empty() or steps >= max_steps { return }

      steps += @unsettled.sum(item => key / max(item.key, 1) + 1)
      @note_stored(stored, proof_only(items), key)
    }
  }
}

// Notes what the stored subsets that have this key show of each unsettled item.
fn Tally.note_stored<C: Count + Number>(
  edit self,
  stored: CountTable<C>,
  items: ProofOnly<List<Item>>,
  key: Int,
) {
  proved require has_no_negative(items), are_disjoint(items), stored.keys == keys_of(items)
  proved require 0 <= key <= stored.max_key, @leaves_unsettled(items)
  claim @count == old @count and @leaves_unsettled(items)
  claim every p: Presence {
    @shows(p)
      == ((old self).shows(p)
        or (holds(items, p.line) and solution_count(items, Goal { key, presence: p }) > 0))
  }

  var unsettled = @unsettled.take()
  for i, item in unsettled {
    invariant @count == old @count and every p: Presence {
      @shows(p)
        == ((old self).shows(p)
          or (holds(unsettled[..i], p.line)
            and solution_count(items, Goal { key, presence: p }) > 0))
    }

    with_line = count_with(stored, item.key, key)
    prove every p: Presence {
      if has_bit(item.lines, p.line) {
        solution_count(items, Goal { key, presence: p })
          == if p.is_present { with_line } else { subset_count(stored.keys, key) - with_line }
      }
    } by {
      alternating_count_has_the_line(items, item, key, p.line)
      line_is_present_or_absent(items, key, p.line)
      table_counts_solutions(items, key)
    }

    @note(item.lines, with_line, stored.count(key))
  }

  unsettled.retain(item => not @is_in_doubt(item))
  @unsettled = unsettled
}

// How many of the stored subsets with this key have a certain stored line? As many as lack it and
// are short by its key, which is all of those less the ones that have it, and so on down.
fn count_with<C: Count + Number>(stored: CountTable<C>, line_key: Int, key: Int) -> Int {
  proved require line_key >= 0, 0 <= key <= stored.max_key
  claim result == alternating_count(stored.keys, line_key, key)

  if line_key == 0 { return stored.count(key) / 2 }

  var with_line = 0
  for step in reverse 0..key / line_key {
    invariant with_line == alternating_count(stored.keys, line_key, key - step * line_key)

    with_line = stored.count(key - (step + 1) * line_key) - with_line
  }

  with_line
}
