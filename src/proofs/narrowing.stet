// Why a search of the bundles counts each match that meets the conditions, once.
part of search

spec fn sum_in(conditions: Conditions, lines: [Totals], set: LineSet) -> Sum {
  Sum {
    quantity: quantity_in(lines, set),
    value: value_in(lines, set),
    size: if conditions.max_lines is none { 0 } else { count_of_lines(set) },
    lines: set,
  }
}

proof fn separate_sets_add_up(conditions: Conditions, lines: [Totals], a: LineSet, b: LineSet) {
  require a & b == 0
  claim sum_in(conditions, lines, a | b)
    == sum_in(conditions, lines, a).plus(sum_in(conditions, lines, b))

  prove a | b == a ^ b
  prove every k: Int {
    Int(has_bit(a | b, k)) == Int(has_bit(a, k)) + Int(has_bit(b, k))
  }

  prove quantity_in(lines, a | b) == quantity_in(lines, a) + quantity_in(lines, b)
  prove value_in(lines, a | b) == value_in(lines, a) + value_in(lines, b)
  prove count_of_lines(a | b) == count_of_lines(a) + count_of_lines(b)
}

// How many of the sets that the bundles make meet the need.
spec fn count_made(conditions: Conditions, lines: [Totals], bundles: Bundles, need: Need) -> Int {
  range_list(0, 1 << lines.size).count(
    number => bundles.make(u64.wrap(number))
      and need.is_met_by(sum_in(conditions, lines, u64.wrap(number)))
  )
}

spec fn stand_for(
  subsets: [Subset],
  conditions: Conditions,
  lines: [Totals],
  bundles: Bundles,
) -> Bool {
  lines.size <= max_file_lines
    and bundles.are_separate()
    and bundles.lines() < 1 << lines.size
    and subsets.size == bundles.open.size
    and every i, subset in subsets { sum_of(subset) == sum_in(conditions, lines, bundles.open[i]) }
}

proof fn plain_search_tries_every_choice(
  conditions: Conditions,
  lines: [Totals],
  bundles: Bundles,
  subsets: [Subset],
  need: Need,
) {
  spec taken = sum_in(conditions, lines, bundles.taken)

  require stand_for(subsets, conditions, lines, bundles)
  decreases subsets.size

  claim sized_count(subsets, need.after(taken)) == count_made(conditions, lines, bundles, need)

  if bundles.open.last() is some(last) {
    n = subsets.size - 1
    without = Bundles { taken: bundles.taken, open: bundles.open[..n] }
    with_last = Bundles { taken: bundles.taken | last, open: bundles.open[..n] }
    last_bundle_is_out_or_in(bundles, without, with_last)
    plain_search_tries_every_choice(conditions, lines, without, subsets[..n], need)
    plain_search_tries_every_choice(conditions, lines, with_last, subsets[..n], need)
    separate_sets_add_up(conditions, lines, bundles.taken, last)
    prove need.after(taken).after(sum_of(subsets[n]))
      == need.after(sum_in(conditions, lines, with_last.taken))
    prove count_made(conditions, lines, bundles, need)
      == count_made(conditions, lines, without, need)
        + count_made(conditions, lines, with_last, need)
  } else {
    prove every set: LineSet { bundles.make(set) == (set == bundles.taken) }
    prove count_made(conditions, lines, bundles, need) == range_list(0, 1 << lines.size)
      .count(number => number == bundles.taken and need.is_met_by(taken))
    prove every end in 0..=1 << lines.size {
      range_list(0, end).count(number => number == bundles.taken and need.is_met_by(taken))
        == Int(bundles.taken < end and need.is_met_by(taken))
    }
  }
}

proof fn bundles_make_each_match_once(
  conditions: Conditions,
  lines: [Totals],
  declared: Totals,
  bundles: Bundles,
  subsets: [Subset],
  p: Presence,
) {
  spec need = need_of(declared, conditions.max_lines else unlimited_room, p)

  require stand_for(subsets, conditions, lines, bundles), bundles.suit(conditions, lines.size)

  claim sized_count(subsets, need.after(sum_in(conditions, lines, bundles.taken)))
    == matches_under(conditions, lines, declared).count(set => p.is_met_by(set))

  plain_search_tries_every_choice(conditions, lines, bundles, subsets, need)
  prove matches_under(conditions, lines, declared).count(set => p.is_met_by(set))
    == range_list(0, 1 << lines.size).count(
      number => adds_up_to(lines, u64.wrap(number), declared)
        and conditions.allow(u64.wrap(number))
        and p.is_met_by(u64.wrap(number))
    )
  prove every number in 0..1 << lines.size {
    set = u64.wrap(number)
    (bundles.make(set) and need.is_met_by(sum_in(conditions, lines, set)))
      == (adds_up_to(lines, set, declared) and conditions.allow(set) and p.is_met_by(set))
  }
}
