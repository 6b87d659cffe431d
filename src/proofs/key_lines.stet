// Why the search by keys finds the same common lines as the plain search.
part of key_search

spec fn holders(items: [Item], line: Int) -> Int { items.count(item => has_bit(item.lines, line)) }

spec fn holds(items: [Item], line: Int) -> Bool {
  any item in items { has_bit(item.lines, line) }
}

spec fn are_disjoint(items: [Item]) -> Bool {
  every line in 0..64 { holders(items, line) <= 1 }
}

spec fn having(line: Int) -> Presence { Presence { line, is_present: true } }

spec fn lacking(line: Int) -> Presence { Presence { line, is_present: false } }

spec fn Tally.shows(self, p: Presence) -> Bool {
  has_bit(if p.is_present { @present } else { @absent }, p.line)
}

// All that it shows is so.
spec fn Tally.is_sound(self, puzzle: Puzzle) -> Bool {
  @count == puzzle.count(always_met()) and every p: Presence {
    if @shows(p) { puzzle.count(p) > 0 }
  }
}

// It shows all that's so of the lines that are in any solution, apart from these.
spec fn Tally.is_complete(self, puzzle: Puzzle, unsettled: [Item]) -> Bool {
  every p: Presence {
    if puzzle.count(p) > 0 and puzzle.count(having(p.line)) > 0 {
      @shows(p) or holds(unsettled, p.line)
    }
  }
}

proof fn single_lines_are_disjoint(lines: [Subset], items: [Item], line: Int) {
  require are_single_lines(lines),
    items.size == lines.size,
    every i, item in items { item.lines == lines[i].lines }
  claim holders(items, line) <= 1

  if items.last() is some(last) {
    n = items.size - 1
    single_lines_are_disjoint(lines[..n], items[..n], line)
    prove every item in items {
      if has_bit(item.lines, line) { item.lines == LineSet(1) << line }
    }
  }
}

proof fn line_is_present_or_absent(items: [Item], key: Int, line: Int) {
  claim solution_count(items, Goal { key, presence: having(line) })
      + solution_count(items, Goal { key, presence: lacking(line) })
    == solution_count(items, Goal { key, presence: always_met() })
  claim holds(items, line) or solution_count(items, Goal { key, presence: having(line) }) == 0

  if items.last() is some(last) {
    line_is_present_or_absent(items[..items.size - 1], key, line)
    line_is_present_or_absent(items[..items.size - 1], key - last.key, line)
  }
}

// The solutions that have an item are as many as the other items have for what it leaves.
proof fn others_make_up_the_rest(items: [Item], item: Item, key: Int, line: Int) {
  spec others = items.filter(other => other.lines != item.lines)

  require are_disjoint(items), items.has(item), has_bit(item.lines, line)

  claim solution_count(items, Goal { key, presence: having(line) })
    == solution_count(others, Goal { key: key - item.key, presence: always_met() })
  claim solution_count(items, Goal { key, presence: lacking(line) })
    == solution_count(others, Goal { key, presence: always_met() })

  if items.find_where(each => each == item) is some(at) {
    prove holders(items.without(at), line) == 0
    prove not holds(items.without(at), line)
    prove others == items.without(at)
    any_item_can_go_last(items, at, Goal { key, presence: having(line) })
    any_item_can_go_last(items, at, Goal { key, presence: lacking(line) })
    line_is_present_or_absent(others, key, line)
    line_is_present_or_absent(others, key - item.key, line)
  }
}

proof fn others_count_the_solutions_with(puzzle: Puzzle, item: Item) {
  spec others = puzzle.items.filter(other => other.lines != item.lines)
  spec goal = Goal { key: puzzle.target - item.key, presence: always_met() }
  spec with_item = solution_count(others, goal)

  require has_no_negative(puzzle.items), are_disjoint(puzzle.items), puzzle.items.has(item)

  claim solution_count(others.filter(other => other.key <= goal.key), goal) == with_item
  claim every p: Presence {
    if has_bit(item.lines, p.line) {
      puzzle.count(p)
        == if p.is_present { with_item } else { puzzle.count(always_met()) - with_item }
    }
  } by {
    others_make_up_the_rest(puzzle.items, item, puzzle.target, p.line)
    line_is_present_or_absent(puzzle.items, puzzle.target, p.line)
  }

  large_items_are_no_use(others, goal.key, goal)
}

proof fn complete_tally_has_the_common_lines(puzzle: Puzzle, tally: Tally) {
  spec summary = Summary {
    count: tally.count,
    in_every: tally.present & ~tally.absent,
    in_any: tally.present,
  }

  require tally.is_sound(puzzle), tally.is_complete(puzzle, [])

  claim every p: Presence { summary.agrees(p, puzzle.count(p)) }

  prove every p: Presence {
    puzzle.count(having(p.line)) + puzzle.count(lacking(p.line)) == tally.count
      and (0 <= p.line < 64 or puzzle.count(having(p.line)) == 0)
  } by {
    line_is_present_or_absent(puzzle.items, puzzle.target, p.line)
  }

  prove every line in 0..64 {
    has_bit(tally.present, line) == tally.shows(having(line))
      and has_bit(tally.present, line) == (puzzle.count(having(line)) > 0)
  }
}

// What `count_with` works out.
spec fn alternating_count(keys: [Int], line_key: Int, key: Int) -> Int {
  decreases max(key, 0)

  if line_key <= 0 { return subset_count(keys, key) / 2 }
  if key < line_key { return 0 }
  subset_count(keys, key - line_key) - alternating_count(keys, line_key, key - line_key)
}

proof fn alternating_count_has_the_line(items: [Item], item: Item, key: Int, line: Int) {
  require has_no_negative(items), are_disjoint(items), items.has(item), has_bit(item.lines, line)
  decreases max(key, 0)
  claim alternating_count(keys_of(items), item.key, key)
    == solution_count(items, Goal { key, presence: having(line) })

  short = key - item.key
  others_make_up_the_rest(items, item, key, line)
  others_make_up_the_rest(items, item, short, line)
  line_is_present_or_absent(items, short, line)
  table_counts_solutions(items, short)
  negative_key_has_no_solution(items, Goal { key: short, presence: lacking(line) })
  if item.key > 0 and short >= 0 { alternating_count_has_the_line(items, item, short, line) }
}

// Each solution is a part from each list and some of the stored items, and no line is in two of
// those.
spec fn Puzzle.is_split_into(self, stored: [Item], firsts: [Item], seconds: [Item]) -> Bool {
  (every line in 0..64 {
    Int(holds(stored, line)) + Int(holds(firsts, line)) + Int(holds(seconds, line)) <= 1
  })
    and every presence: Presence {
      (@count(presence) > 0)
        == has_solution(stored, firsts, seconds, Goal { key: @target, presence })
    }
}

spec fn has_solution(stored: [Item], firsts: [Item], seconds: [Item], goal: Goal) -> Bool {
  any first in firsts {
    any second in seconds { solution_count(stored, goal.after(first).after(second)) > 0 }
  }
}

proof fn halves_split_the_puzzle(
  puzzle: Puzzle,
  stored: Int,
  middle: Int,
  lows: [Item],
  highs: [Item],
) {
  spec items = puzzle.items

  require has_no_negative(items), are_disjoint(items), 0 <= stored <= middle <= items.size
  require are_parts_of(lows, items[stored..middle], puzzle.target),
    has_only_lines_of(lows, items[stored..middle])
  require are_parts_of(highs, items[middle..], puzzle.target),
    has_only_lines_of(highs, items[middle..])

  claim puzzle.is_split_into(items[..stored], highs, lows)
    and puzzle.is_split_into(items[..stored], lows, highs)

  prove every line in 0..64 {
    holders(items[..stored], line)
        + holders(items[stored..middle], line)
        + holders(items[middle..], line)
      == holders(items, line)
  }

  prove every presence: Presence {
    goal = Goal { key: puzzle.target, presence }
    (puzzle.count(presence) > 0) == has_solution(items[..stored], highs, lows, goal)
      and (puzzle.count(presence) > 0) == has_solution(items[..stored], lows, highs, goal)
  } by {
    lookups_add_up(items, stored, middle, lows, highs, Goal { key: puzzle.target, presence })
  }
}

spec fn has_only_lines_of(parts: [Item], items: [Item]) -> Bool {
  every line in 0..64 {
    if holds(parts, line) { holds(items, line) }
  }
}

// One of the parts that's in a solution meets the `Presence`.
spec fn parts_show(parts: [Item], solutions: [Int], p: Presence) -> Bool {
  any i in 0..min(parts.size, solutions.size) { solutions[i] != 0 and p.is_met_by(parts[i].lines) }
}

proof fn parts_settle_their_lines(
  puzzle: Puzzle,
  stored: [Item],
  firsts: [Item],
  seconds: [Item],
  solutions: [Int],
  p: Presence,
) {
  require puzzle.is_split_into(stored, firsts, seconds), solutions.size == firsts.size
  require every i, first in firsts {
    solutions[i] == seconds.sum(
      second => subset_count(keys_of(stored), puzzle.target - first.key - second.key)
    )
  }

  claim if holds(firsts, p.line) { (puzzle.count(p) > 0) == parts_show(firsts, solutions, p) }

  if holds(firsts, p.line) {
    goal = Goal { key: puzzle.target, presence: p }
    prove every first in firsts {
      every second in seconds {
        solution_count(stored, goal.after(first).after(second))
          == if p.is_met_by(first.lines) {
            subset_count(keys_of(stored), puzzle.target - first.key - second.key)
          } else {
            0
          }
      }
    } by {
      line_is_present_or_absent(stored, puzzle.target - first.key - second.key, p.line)
      table_counts_solutions(stored, puzzle.target - first.key - second.key)
    }
  }
}

// One of the lookups for these parts finds a stored subset that meets the `Presence`.
spec fn lookups_show(
  stored: [Item],
  lows: [Item],
  highs: [Item],
  target: Int,
  presence: Presence,
) -> Bool {
  any high in highs {
    any low in lows {
      solution_count(stored, Goal { key: target - high.key - low.key, presence }) > 0
    }
  }
}

proof fn lookups_settle_other_lines(
  puzzle: Puzzle,
  stored: [Item],
  lows: [Item],
  highs: [Item],
  p: Presence,
) {
  require puzzle.is_split_into(stored, highs, lows),
    not holds(lows, p.line),
    not holds(highs, p.line)
  claim (puzzle.count(p) > 0) == lookups_show(stored, lows, highs, puzzle.target, p)
  claim if p.is_present and puzzle.count(p) > 0 { holds(stored, p.line) }

  prove every high in highs {
    every low in lows {
      goal = Goal { key: puzzle.target - high.key - low.key, presence: p }
      Goal { key: puzzle.target, presence: p }.after(high).after(low) == goal
        and (holds(stored, p.line) or not p.is_present or solution_count(stored, goal) == 0)
    }
  } by {
    line_is_present_or_absent(stored, puzzle.target - high.key - low.key, p.line)
  }
}

// The counts by part give the number of solutions, and settle the lines of the parts. The lookups
// themselves settle the stored lines.
proof fn lookups_solve_the_puzzle(
  puzzle: Puzzle,
  stored_count: Int,
  middle: Int,
  lows: [Item],
  highs: [Item],
  by_low: [Int],
  by_high: [Int],
) {
  spec items = puzzle.items
  spec target = puzzle.target
  spec stored = items[..stored_count]

  require has_no_negative(items), are_disjoint(items), 0 <= stored_count <= middle <= items.size
  require are_parts_of(lows, items[stored_count..middle], target),
    has_only_lines_of(lows, items[stored_count..middle])
  require are_parts_of(highs, items[middle..], target), has_only_lines_of(highs, items[middle..])
  require by_low.size == lows.size,
    every i, low in lows {
      by_low[i] == highs.sum(high => subset_count(keys_of(stored), target - high.key - low.key))
    }

  require by_high.size == highs.size,
    every i, high in highs {
      by_high[i] == lows.sum(low => subset_count(keys_of(stored), target - high.key - low.key))
    }

  claim by_high.sum() == puzzle.count(always_met())
  claim every p: Presence {
    (if holds(lows, p.line) { (puzzle.count(p) > 0) == parts_show(lows, by_low, p) })
      and if holds(highs, p.line) { (puzzle.count(p) > 0) == parts_show(highs, by_high, p) }
  } by {
    parts_settle_their_lines(puzzle, stored, lows, highs, by_low, p)
    parts_settle_their_lines(puzzle, stored, highs, lows, by_high, p)
  }

  claim every p: Presence {
    if holds(lows, p.line) or holds(highs, p.line) {
      not holds(stored, p.line)
    } else {
      (puzzle.count(p) > 0) == lookups_show(stored, lows, highs, target, p)
        and (puzzle.count(having(p.line)) == 0 or holds(stored, p.line))
    }
  } by {
    if not holds(lows, p.line) and not holds(highs, p.line) {
      lookups_settle_other_lines(puzzle, stored, lows, highs, p)
      lookups_settle_other_lines(puzzle, stored, lows, highs, having(p.line))
    }
  }

  whole = Goal { key: target, presence: always_met() }
  lookups_add_up(items, stored_count, middle, lows, highs, whole)
  prove every i, high in highs {
    by_high[i] == count_by_parts(stored, lows, whole.after(high))
  } by {
    prove every low in lows {
      subset_count(keys_of(stored), target - high.key - low.key)
        == solution_count(stored, whole.after(high).after(low))
    } by {
      table_counts_solutions(stored, target - high.key - low.key)
    }
  }

  halves_split_the_puzzle(puzzle, stored_count, middle, lows, highs)
}

// Its unsettled items are among these, and include all that aren't known to be in doubt.
spec fn Tally.leaves_unsettled(self, items: [Item]) -> Bool {
  (every item in @unsettled { items.has(item) }) and every p: Presence {
    if holds(items, p.line) { @shows(p) or holds(@unsettled, p.line) }
  }
}

// It still shows all that it did, and anything more is what a lookup showed of an unsettled item.
spec fn Tally.has_learned(self, before: Tally, lows: [Item], highs: [Item], target: Int) -> Bool {
  @count == before.count and @leaves_unsettled(before.unsettled) and every p: Presence {
    @shows(p) == before.shows(p)
      or (@shows(p)
        and holds(before.unsettled, p.line)
        and lookups_show(before.unsettled, lows, highs, target, p))
  }
}

spec fn Tally.has_noted(self, items: [Item], lows: [Item], highs: [Item], target: Int) -> Bool {
  every p: Presence {
    if holds(items, p.line) and lookups_show(items, lows, highs, target, p) { @shows(p) }
  }
}
