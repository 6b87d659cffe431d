// Why the choices have the same matches as the lines.
part of weights

spec fn scale_of(factors: Factors, unit: Int) -> Scale {
  Scale { quantity: factors.quantity, value: factors.value, unit }
}

spec fn negative_sum(lines: [Subset], factors: Factors) -> Sum {
  last = lines.last() else return Sum {}
  earlier = negative_sum(lines[..lines.size - 1], factors)
  if factors.exactly(last.totals) < 0 { earlier.plus(sum_of(last)) } else { earlier }
}

// Once the negative lines are taken, the choices meet a need that's within the limit as often as
// the lines do.
spec fn stand_for(choices: [Choice], lines: [Subset], factors: Factors, limit: Int) -> Bool {
  every need: Need {
    rest = need.after(negative_sum(lines, factors))
    if factors.combine(rest.quantity, rest.value) <= limit {
      sized_count(lines, need) == choice_count(choices, rest)
    }
  }
}

proof fn next_line_is_a_choice(
  choices: [Choice],
  lines: [Subset],
  subset: Subset,
  factors: Factors,
  limit: Int,
  unit: Int,
) {
  spec n = lines.size - 1

  require n >= 0,
    scale_of(factors, unit).fits(choices),
    stand_for(choices, lines[..n], factors, limit)
  require if factors.exactly(lines[n].totals) < 0 {
    sum_of(subset).plus(sum_of(lines[n])) == Sum {}
  } else {
    subset == lines[n]
  }

  claim every need: Need {
    rest = need.after(negative_sum(lines, factors))
    with_line = choice_count(choices, rest.after(sum_of(subset)))
    if factors.combine(rest.quantity, rest.value) <= limit {
      sized_count(lines, need) == choice_count(choices, rest) + with_line
        and (factors.exactly(lines[n].totals).abs() <= limit or with_line == 0)
    }
  } by {
    rest = need.after(negative_sum(lines, factors))
    left_out = need.after(negative_sum(lines[..n], factors))
    taken = need.after(sum_of(lines[n])).after(negative_sum(lines[..n], factors))
    prove (rest, rest.after(sum_of(subset)))
      == if factors.exactly(lines[n].totals) < 0 { (taken, left_out) } else { (left_out, taken) }
    negative_need_is_never_met(choices, rest.after(sum_of(subset)), scale_of(factors, unit))
  }
}
