// Why the plain search counts each set of lines that adds up, once.
part of search

spec fn count_among(lines: [Totals], from: Int, to: Int, need: Need) -> Int {
  range_list(from, to).count(number => is_met(lines, u64.wrap(number), need))
}

spec fn is_met(lines: [Totals], set: LineSet, need: Need) -> Bool {
  quantity_in(lines, set) == need.quantity
    and value_in(lines, set) == need.value
    and need.presence.is_met_by(set)
}

// The sets that have the last line are those that don't, with one more bit.
proof fn last_line_is_the_top_bit(lines: [Totals], number: Int, need: Need) {
  spec n = lines.size - 1
  spec last = sum_of(Subset { lines: LineSet(1) << n, totals: lines[n] })

  require 0 <= n < max_file_lines, 0 <= number < 1 << n

  claim is_met(lines, u64.wrap(number), need) == is_met(lines[..n], u64.wrap(number), need)
  claim is_met(lines, u64.wrap(number + (1 << n)), need)
    == is_met(lines[..n], u64.wrap(number), need.after(last))

  (without, with_last) = (u64.wrap(number), u64.wrap(number + (1 << n)))
  prove with_last == without ^ last.lines and not has_bit(without, n)
  prove every k in 0..64 { has_bit(with_last, k) == (k == n or has_bit(without, k)) }
  prove quantity_in(lines, without) == quantity_in(lines[..n], without)
    and value_in(lines, without) == value_in(lines[..n], without)
  prove quantity_in(lines, with_last) == quantity_in(lines[..n], without) + last.quantity
  prove value_in(lines, with_last) == value_in(lines[..n], without) + last.value
}

proof fn plain_search_tries_every_set(lines: [Totals], subsets: [Subset], need: Need) {
  require subsets.size == lines.size <= max_file_lines,
    every i, subset in subsets {
      subset.lines == LineSet(1) << i and subset.totals == lines[i]
    }

  claim match_count(subsets, need.quantity, need.value, need.presence)
    == count_among(lines, 0, 1 << lines.size, need)

  if subsets.last() is some(last) {
    (n, rest) = (lines.size - 1, need.after(sum_of(last)))
    plain_search_tries_every_set(lines[..n], subsets[..n], need)
    plain_search_tries_every_set(lines[..n], subsets[..n], rest)
    half = 1 << n
    prove every k in 0..half {
      is_met(lines, u64.wrap(k), need) == is_met(lines[..n], u64.wrap(k), need)
        and is_met(lines, u64.wrap(k + half), need) == is_met(lines[..n], u64.wrap(k), rest)
    } by {
      last_line_is_the_top_bit(lines, k, need)
    }

    prove count_among(lines, 0, half, need) == count_among(lines[..n], 0, half, need)
    prove every k in 0..half + 1 {
      count_among(lines, half, half + k, need) == count_among(lines[..n], 0, k, rest)
    }
  }
}

proof fn summary_is_of_every_set(
  summary: Summary,
  lines: [Totals],
  subsets: [Subset],
  declared: Totals,
) {
  require subsets.size == lines.size <= max_file_lines,
    every i, subset in subsets {
      subset.lines == LineSet(1) << i and subset.totals == lines[i]
    }

  require summary.is_right(subsets, declared)
  claim describes(summary, all_matches(lines, declared))

  matches = all_matches(lines, declared)
  prove every p: Presence { summary.agrees(p, matches.count(set => p.is_met_by(set))) } by {
    plain_search_tries_every_set(lines, subsets, need_of(declared, 0, p))
    prove matches.count(set => p.is_met_by(set))
      == count_among(lines, 0, 1 << lines.size, need_of(declared, 0, p))
  }

  counts_say_it_all(summary, matches)
}

proof fn counts_say_it_all(summary: Summary, matches: [LineSet]) {
  require every p: Presence { summary.agrees(p, matches.count(set => p.is_met_by(set))) }
  claim describes(summary, matches)

  prove every line in 0..64 {
    summary.has_one(Presence { line, is_present: true })
        == (any set in matches { has_bit(set, line) })
      and summary.has_one(Presence { line, is_present: false })
        == (any set in matches { not has_bit(set, line) })
  }
}

proof fn sizes_of_zero_are_ignored(lines: [Subset], need: Need) {
  require need.size == 0, every line in lines { line.size == 0 }
  claim sized_count(lines, need) == match_count(lines, need.quantity, need.value, need.presence)

  if lines.last() is some(last) {
    sizes_of_zero_are_ignored(lines[..lines.size - 1], need)
    sizes_of_zero_are_ignored(lines[..lines.size - 1], need.after(sum_of(last)))
  }
}

spec fn scaled(need: Need, unit: Totals) -> Need {
  Need {
    ..need,
    quantity: need.quantity * max(unit.quantity.units, 1),
    value: need.value * max(unit.value.units, 1),
  }
}

proof fn scaling_keeps_matches(small: [Subset], large: [Subset], unit: Totals, need: Need) {
  require small.size == large.size
  require every i, line in large {
    line.lines == small[i].lines
      and line.size == small[i].size
      and line.totals.is_product_of(small[i].totals, unit)
  }

  claim sized_count(small, need) == sized_count(large, scaled(need, unit))

  if small.last() is some(last) {
    n = small.size - 1
    scaling_keeps_matches(small[..n], large[..n], unit, need)
    scaling_keeps_matches(small[..n], large[..n], unit, need.after(sum_of(last)))
  }
}

// A set of the lines is among `all_matches` exactly when it adds up.
pub proof fn all_matches_has_every_set(lines: [Totals], declared: Totals, set: LineSet) {
  require lines.size <= max_file_lines
  claim all_matches(lines, declared).has(set)
    == (set < 1 << lines.size and adds_up_to(lines, set, declared))

  prove if set < 1 << lines.size {
    range_list(0, 1 << lines.size).map(number => LineSet.wrap(number))[set] == set
  }
}
