// Why a half's slices together have each subset that could be in a match, once.
part of half

spec fn count_by_parts(q: Question, parts: [Part]) -> Int {
  parts.sum(part => q.count_after(sum_of(part.subset)))
}

// No part's weight is more than its choices really weigh.
spec fn are_weighed(parts: [Part], q: Question) -> Bool {
  every part in parts {
    part.weight * q.scale.unit <= q.scale.of_sum(sum_of(part.subset)) - q.scale.of_sum(q.start)
  }
}

// The parts can stand in for `start` with each subset of the choices.
spec fn are_parts_of(parts: [Part], start: Sum, choices: [Choice], limit: u8) -> Bool {
  every q: Question {
    if q.suits(start, choices, limit) {
      are_weighed(parts, q) and count_by_parts(q, parts) == q.answer(choices)
    }
  }
}

// Those that were there before are there again with the choice, as far as any question can tell.
spec fn are_extended(parts: [Part], before: [Part], done: Int, choice: Choice, limit: u8) -> Bool {
  0 <= done <= before.size and every q: Question {
    if q.suits(q.start, [choice], limit) and are_weighed(before, q) {
      are_weighed(parts, q)
        and count_by_parts(q, parts)
          == count_by_parts(q, before)
            + count_by_parts(q.after(sum_of(choice.subset)), before[..done])
    }
  }
}

proof fn heavy_part_is_no_use(q: Question, sum: Sum, weight: Int, limit: u8) {
  claim if q.suits(q.start, [], limit)
      and weight > limit
      and weight * q.scale.unit <= q.scale.of_sum(sum) - q.scale.of_sum(q.start) {
    q.count_after(sum) == 0
  }

  if q.scale.fits(q.others) {
    negative_need_is_never_met(q.others, q.need.after(sum), q.scale)
  }
}

proof fn parts_gain_a_choice(
  parts: [Part],
  before: [Part],
  start: Sum,
  choices: [Choice],
  at: Int,
  limit: u8,
) {
  require 0 <= at < choices.size, are_parts_of(before, start, choices.without(at), limit)
  require are_extended(parts, before, before.size, choices[at], limit)
  claim are_parts_of(parts, start, choices, limit)

  added = sum_of(choices[at].subset)
  prove every q: Question {
    if q.suits(start, choices, limit) {
      are_weighed(parts, q) and count_by_parts(q, parts) == q.answer(choices)
    }
  } by {
    prove q.suits(start, choices.without(at), limit)
      and q.after(added).suits(start, choices.without(at), limit)
    any_choice_can_go_last(q.others + choices, q.others.size + at, q.need.after(start))
  }
}

spec fn Grid.count(self, q: Question, pairs: [Pair]) -> Int {
  pairs.sum(pair => q.count_after(@sum(pair)))
}

spec fn Grid.stands_for(self, choices: [Choice], limit: u8) -> Bool {
  are_parts_of(@low, Sum {}, choices[..choices.size / 2], limit)
    and are_parts_of(@high, Sum {}, choices[choices.size / 2..], limit)
    and max(@low.size, @high.size) <= 256
}

proof fn pairs_add_up_by_rows(grid: Grid, q: Question, high: Int, low: Int) {
  require 0 <= high <= grid.high.size <= 256,
    0 <= low <= grid.low.size <= 256,
    low == 0 or high < grid.high.size
  decreases (high, low)
  claim grid.count(q, grid.pairs_before(high, low))
    == grid.high[..high].sum(part => count_by_parts(q.after(sum_of(part.subset)), grid.low))
      + if low == 0 {
        0
      } else {
        count_by_parts(q.after(sum_of(grid.high[high].subset)), grid.low[..low])
      }

  if low > 0 {
    pairs_add_up_by_rows(grid, q, high, low - 1)
    prove q.need.after(grid.sum(Pair { low: u8(low - 1), high: u8(high) }))
      == q.need.after(sum_of(grid.high[high].subset)).after(sum_of(grid.low[low - 1].subset))
  }

  if high > 0 { pairs_add_up_by_rows(grid, q, high - 1, grid.low.size) }
}

proof fn pairs_answer_the_question(grid: Grid, choices: [Choice], limit: u8, q: Question) {
  require grid.stands_for(choices, limit), q.suits(Sum {}, choices, limit)
  claim every pair: Pair {
    grid.weight(pair) * q.scale.unit <= q.scale.of_sum(grid.sum(pair))
  }

  claim grid.count(q, grid.pairs()) == choice_count(q.others + choices, q.need)

  (lows, highs) = (choices[..choices.size / 2], choices[choices.size / 2..])
  with_lows = Question { ..q, others: q.others + lows }
  prove are_weighed(grid.low, q) and are_weighed(grid.high, with_lows)
  prove every part in grid.high {
    rest = q.after(sum_of(part.subset))
    rest.suits(Sum {}, lows, limit)
      and count_by_parts(rest, grid.low) == with_lows.count_after(sum_of(part.subset))
  }

  prove count_by_parts(with_lows, grid.high) == choice_count(q.others + choices, q.need)
  pairs_add_up_by_rows(grid, q, grid.high.size, 0)
}

spec fn Layout.count_in_runs(self, q: Question, outer: Part, slice_count: Int) -> Int {
  range_list(0, slice_count)
    .sum(slice => @run(outer, slice).sum(pair => q.count_after(@sum(outer, pair))))
}

proof fn runs_share_out_the_pairs(layout: Layout, q: Question, outer: Part, slice_count: Int) {
  require slice_count >= 0
  claim layout.count_in_runs(q, outer, slice_count) == layout.inner.by_weight.sum(pair => {
    sum = layout.sum(outer, pair)
    if 0 <= layout.hashing.slice_of(sum) < slice_count and layout.is_light(outer, pair) {
      q.count_after(sum)
    } else {
      0
    }
  })

  if slice_count > 0 { runs_share_out_the_pairs(layout, q, outer, slice_count - 1) }
}

proof fn runs_answer_the_question(layout: Layout, choices: [Choice], q: Question, i: Int) {
  spec outer = layout.outer[i]

  require layout.is_valid(),
    layout.inner.grid().stands_for(choices, layout.limit),
    0 <= i < layout.outer.size
  require q.suits(q.start, choices, layout.limit), are_weighed(layout.outer, q)

  claim every pair: Pair {
    q.scale.of_sum(layout.sum(outer, pair)) >= q.scale.of_sum(q.start)
  }

  claim layout.count_in_runs(q, outer, layout.hashing.slice_count)
    == choice_count(q.others + choices, q.need.after(sum_of(outer.subset)))

  unfold layout.is_valid()
  (grid, hashing, limit) = (layout.inner.grid(), layout.hashing, layout.limit)
  rest = Question { ..q.after(sum_of(outer.subset)), start: Sum {} }
  pairs_answer_the_question(grid, choices, limit, rest)
  prove every pair: Pair {
    sum = layout.sum(outer, pair)
    0 <= hashing.slice_of(sum) < hashing.slice_count
      and q.need.after(sum) == rest.need.after(grid.sum(pair))
      and (outer.weight + grid.weight(pair) <= limit or q.count_after(sum) == 0)
  } by {
    places_add_up(hashing, Sum {}, layout.sum(outer, pair))
    heavy_part_is_no_use(q, layout.sum(outer, pair), outer.weight + grid.weight(pair), limit)
  }

  runs_share_out_the_pairs(layout, q, outer, hashing.slice_count)
  prove layout.count_in_runs(q, outer, hashing.slice_count)
    == grid.count(rest, layout.inner.by_weight)
  permutation_sum(
    layout.inner.by_weight,
    grid.pairs().filter(pair => grid.weight(pair) <= limit),
    pair => rest.count_after(grid.sum(pair)),
  )
  prove grid.count(rest, layout.inner.by_weight)
    == grid.count(rest, grid.pairs().filter(pair => grid.weight(pair) <= limit))
  prove grid.count(rest, layout.inner.by_weight) == grid.count(rest, grid.pairs())
}

proof fn slices_answer_the_question(
  layout: Layout,
  choices: [Choice],
  q: Question,
  outer_count: Int,
) {
  require layout.is_valid(),
    layout.inner.grid().stands_for(choices, layout.limit),
    0 <= outer_count <= layout.outer.size
  require q.suits(q.start, choices, layout.limit), are_weighed(layout.outer, q)
  claim every slice in 0..Int(layout.hashing.slice_count) {
    every sum in layout.listed(slice, outer_count) {
      layout.hashing.slice_of(sum) == slice and q.scale.of_sum(sum) >= q.scale.of_sum(q.start)
    }
  }

  claim range_list(0, layout.hashing.slice_count)
      .sum(slice => q.count_by(layout.listed(slice, outer_count)))
    == count_by_parts(Question { ..q, others: q.others + choices }, layout.outer[..outer_count])

  if outer_count > 0 {
    outer = layout.outer[outer_count - 1]
    slices_answer_the_question(layout, choices, q, outer_count - 1)
    runs_answer_the_question(layout, choices, q, outer_count - 1)
    prove every slice in 0..Int(layout.hashing.slice_count) {
      q.count_by(layout.listed(slice, outer_count))
          == q.count_by(layout.listed(slice, outer_count - 1))
            + layout.run(outer, slice).sum(pair => q.count_after(layout.sum(outer, pair)))
        and every pair in layout.run(outer, slice) {
          layout.hashing.slice_of(layout.sum(outer, pair)) == slice
        }
    }
  }
}

proof fn half_answers_the_question(half: Half, choices: [Choice], inner_lines: Int, q: Question) {
  require 0 <= inner_lines <= choices.size, q.suits(q.start, choices, half.limit)
  require half.inner.grid().stands_for(choices[..inner_lines], half.limit),
    are_parts_of(half.outer, q.start, choices[inner_lines..], half.limit)
  claim half.answers(q, choices)

  with_inner = Question { ..q, others: q.others + choices[..inner_lines] }
  prove with_inner.suits(q.start, choices[inner_lines..], half.limit)
  prove with_inner.others + choices[inner_lines..] == q.others + choices
  prove are_weighed(half.outer, with_inner)
    and count_by_parts(with_inner, half.outer) == q.answer(choices)
  slices_answer_the_question(half.layout(), choices[..inner_lines], q, half.outer.size)
}
