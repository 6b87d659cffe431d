// Why the search by keys counts what the plain search does.
part of key_search

// A question about some items: how many of their subsets have this key, and meet the `Presence`?
spec data Goal { key: Int, presence: Presence }

// What's left for the other items, once this one is taken.
spec fn Goal.after(self, item: Item) -> Goal {
  Goal { key: @key - item.key, presence: @presence.toggled(item.lines) }
}

spec fn solution_count(items: [Item], goal: Goal) -> Int {
  claim result >= 0

  last = items.last() else return if goal.key == 0 and not goal.presence.is_present { 1 } else { 0 }
  earlier = items[..items.size - 1]
  solution_count(earlier, goal) + solution_count(earlier, goal.after(last))
}

spec fn keys_of(items: [Item]) -> [Int] { items.map(item => item.key) }

spec fn has_no_negative(items: [Item]) -> Bool {
  every item in items { item.key >= 0 }
}

// The sum of `solution_count` for what each of the parts leaves.
spec fn count_by_parts(items: [Item], parts: [Item], goal: Goal) -> Int {
  parts.sum(part => solution_count(items, goal.after(part)))
}

spec data Question { items: List<Item>, goal: Goal }

// The parts can stand in for every subset of the items, in a count for any key up to the target.
spec fn are_parts_of(parts: [Item], items: [Item], target: Int) -> Bool {
  has_no_negative(parts) and every q: Question {
    if has_no_negative(q.items) and q.goal.key <= target {
      count_by_parts(q.items, parts, q.goal) == solution_count(q.items + items, q.goal)
    }
  }
}

// The parts count for as much as those before, and the first `done` of those again with the item.
spec fn are_extended(parts: [Item], before: [Item], done: Int, item: Item, target: Int) -> Bool {
  0 <= done <= before.size and every q: Question {
    if has_no_negative(q.items) and q.goal.key <= target {
      count_by_parts(q.items, parts, q.goal)
        == count_by_parts(q.items, before, q.goal)
          + count_by_parts(q.items, before[..done], q.goal.after(item))
    }
  }
}

// Taking the part is taking the item and the earlier part, and is no use if its key is too large.
proof fn part_follows_its_item(earlier: Item, item: Item, part: Item) {
  require part.key == earlier.key + item.key, part.lines == earlier.lines ^ item.lines
  claim every goal: Goal { goal.after(part) == goal.after(item).after(earlier) }
  claim every q: Question {
    if has_no_negative(q.items) and q.goal.key < part.key {
      solution_count(q.items, q.goal.after(part)) == 0
    }
  } by {
    negative_key_has_no_solution(q.items, q.goal.after(part))
  }
}

proof fn lookups_add_up(
  items: [Item],
  stored: Int,
  middle: Int,
  lows: [Item],
  highs: [Item],
  goal: Goal,
) {
  require has_no_negative(items), 0 <= stored <= middle <= items.size
  require are_parts_of(lows, items[stored..middle], goal.key),
    are_parts_of(highs, items[middle..], goal.key)
  claim solution_count(items, goal)
    == highs.sum(high => count_by_parts(items[..stored], lows, goal.after(high)))

  whole = Question { items: items[..middle], goal }
  prove count_by_parts(whole.items, highs, whole.goal) == solution_count(items, goal)
}

proof fn table_counts_solutions(items: [Item], key: Int) {
  claim subset_count(keys_of(items), key)
    == solution_count(items, Goal { key, presence: always_met() })

  if items.last() is some(last) {
    earlier = items[..items.size - 1]
    table_counts_solutions(earlier, key)
    table_counts_solutions(earlier, key - last.key)
  }
}

proof fn negative_key_has_no_solution(items: [Item], goal: Goal) {
  claim if has_no_negative(items) and goal.key < 0 { solution_count(items, goal) == 0 }
}

proof fn large_items_are_no_use(items: [Item], limit: Int, goal: Goal) {
  require has_no_negative(items), goal.key <= limit
  claim solution_count(items.filter(item => item.key <= limit), goal) == solution_count(items, goal)

  if items.last() is some(last) {
    earlier = items[..items.size - 1]
    large_items_are_no_use(earlier, limit, goal)
    large_items_are_no_use(earlier, limit, goal.after(last))
    negative_key_has_no_solution(earlier, goal.after(last))
  }
}

proof fn any_item_can_go_last(items: [Item], at: Int, goal: Goal) {
  require 0 <= at < items.size
  claim solution_count(items, goal)
    == solution_count(items.without(at), goal)
      + solution_count(items.without(at), goal.after(items[at]))

  n = items.size - 1
  if at < n {
    any_item_can_go_last(items[..n], at, goal)
    any_item_can_go_last(items[..n], at, goal.after(items[n]))
  }
}

proof fn order_is_ignored(a: [Item], b: [Item], goal: Goal) {
  require is_permutation(a, b)
  claim solution_count(a, goal) == solution_count(b, goal)

  if a.last() is some(last) and b.find_where(item => item == last) is some(at) {
    any_item_can_go_last(b, at, goal)
    order_is_ignored(a[..a.size - 1], b.without(at), goal)
    order_is_ignored(a[..a.size - 1], b.without(at), goal.after(last))
  }
}

// The goal for the items that a solution leaves out.
spec fn complement(items: [Item], goal: Goal) -> Goal {
  Goal {
    key: items.sum(item => item.key) - goal.key,
    presence: goal.presence.toggled(all_lines_of(items)),
  }
}

spec fn all_lines_of(items: [Item]) -> LineSet {
  last = items.last() else return 0
  all_lines_of(items[..items.size - 1]) ^ last.lines
}

proof fn complements_are_as_many(items: [Item], goal: Goal) {
  claim solution_count(items, complement(items, goal)) == solution_count(items, goal)

  if items.last() is some(last) {
    earlier = items[..items.size - 1]
    prove complement(items, goal) == complement(earlier, goal.after(last))
    complements_are_as_many(earlier, goal)
    complements_are_as_many(earlier, goal.after(last))
  }
}

spec fn negative_lines(lines: [Subset], keys: [Int]) -> LineSet {
  require lines.size == keys.size

  last = lines.last() else return 0
  n = lines.size - 1
  negative_lines(lines[..n], keys[..n]) ^ if keys[n] < 0 { last.lines } else { 0 }
}

// The goal once each line that has a negative key is taken.
spec fn without_negatives(lines: [Subset], keys: [Int], key: Int, p: Presence) -> Goal {
  require lines.size == keys.size

  Goal {
    key: key - keys.sum(each => min(each, 0)),
    presence: p.toggled(negative_lines(lines, keys)),
  }
}

proof fn solutions_are_matches(
  lines: [Subset],
  keys: [Int],
  items: [Item],
  quantity: Int,
  value: Int,
  key: Int,
  p: Presence,
) {
  require keys.size == lines.size, items.size == lines.size
  require is_perfect(lines.map(line => line.totals), keys, quantity, value, key)
  require every i, item in items { item.key == keys[i].abs() and item.lines == lines[i].lines }
  claim solution_count(items, without_negatives(lines, keys, key, p))
    == match_count(lines, quantity, value, p)

  if lines.last() is some(last) {
    n = lines.size - 1
    solutions_are_matches(lines[..n], keys[..n], items[..n], quantity, value, key, p)
    solutions_are_matches(
      lines[..n],
      keys[..n],
      items[..n],
      quantity - last.totals.quantity.units,
      value - last.totals.value.units,
      key - keys[n],
      p.toggled(last.lines),
    )
    goal = without_negatives(lines, keys, key, p)
    left_out = without_negatives(lines[..n], keys[..n], key, p)
    taken = without_negatives(lines[..n], keys[..n], key - keys[n], p.toggled(last.lines))
    prove (goal, goal.after(items[n]))
      == if keys[n] < 0 { (taken, left_out) } else { (left_out, taken) }
  }
}

// The solutions for this target are the matches, once the `taken` lines are toggled in each.
spec fn stand_for(
  items: [Item],
  target: Int,
  taken: LineSet,
  lines: [Subset],
  declared: Totals,
) -> Bool {
  every p: Presence {
    solution_count(items, Goal { key: target, presence: p.toggled(taken) })
      == match_count(lines, declared.quantity.units, declared.value.units, p)
  }
}

proof fn items_stand_for_the_lines(lines: [Subset], declared: Totals, keyed: Keyed, items: [Item]) {
  spec quantity = declared.quantity.units
  spec value = declared.value.units
  spec target = keyed.declared - keyed.lines.sum(key => min(key, 0))

  require are_single_lines(lines), keyed.lines.size == lines.size, items.size == lines.size
  require is_perfect(lines.map(line => line.totals), keyed.lines, quantity, value, keyed.declared)
  require every i, item in items {
    item.key == keyed.lines[i].abs() and item.lines == lines[i].lines
  }

  claim has_no_negative(items) and are_disjoint(items)
  claim stand_for(items, target, negative_lines(lines, keyed.lines), lines, declared)

  prove every line in 0..64 { holders(items, line) <= 1 } by {
    single_lines_are_disjoint(lines, items, line)
  }

  prove every p: Presence {
    solution_count(items, without_negatives(lines, keyed.lines, keyed.declared, p))
      == match_count(lines, quantity, value, p)
  } by {
    solutions_are_matches(lines, keyed.lines, items, quantity, value, keyed.declared, p)
  }
}

proof fn complements_stand_for_the_lines(
  lines: [Subset],
  declared: Totals,
  items: [Item],
  target: Int,
  taken: LineSet,
) {
  spec rest = items.sum(item => item.key) - target

  require stand_for(items, target, taken, lines, declared)

  claim stand_for(items, rest, taken ^ all_lines_of(items), lines, declared)

  prove every p: Presence {
    solution_count(items, Goal { key: rest, presence: p.toggled(taken ^ all_lines_of(items)) })
      == solution_count(items, Goal { key: target, presence: p.toggled(taken) })
  } by {
    complements_are_as_many(items, Goal { key: target, presence: p.toggled(taken) })
  }
}

// The items that aren't past the target have the same solutions as all of them, in any order.
proof fn usable_items_are_enough(items: [Item], usable: [Item], target: Int) {
  spec small = items.filter(item => item.key <= target)

  require has_no_negative(items), are_disjoint(items), is_permutation(usable, small)

  claim has_no_negative(usable) and are_disjoint(usable)
  claim every presence: Presence {
    solution_count(usable, Goal { key: target, presence })
      == solution_count(items, Goal { key: target, presence })
  } by {
    large_items_are_no_use(items, target, Goal { key: target, presence })
    order_is_ignored(usable, small, Goal { key: target, presence })
  }
}
