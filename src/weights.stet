// Rules out the subsets that have already gone past the declaration.
//
// Weigh totals by any multiple of the quantity plus any multiple of the value, and a match weighs
// what the declaration does. If no line weighs less than nothing, no part of a match weighs more.
// So a line of negative weight is taken to begin with, and the choice is whether to put it back.
part proofs/weighing

import ./amounts { Factors, Totals }
import ./line_sets { Presence, Subset, always_met }
import ./proofs/choices { Scale, choice_count, negative_need_is_never_met, order_is_ignored }
import ./proofs/sums { Need, Sum, need_of, sized_count, sum_of }

// Weights are scaled to fit in a byte. They're rounded down, which can't rule out a match.
pub const too_heavy = 252

pub data Choice { subset: Subset, weight: u8 }

// Every match is `start` plus some choices, whose weights add up to `limit` at most.
pub data Weighed {
  start: Subset,
  choices: List<Choice>,  // the lightest first
  limit: u8,
  scale: ProofOnly<Scale>,
}

// Returns none if that alone shows that there's no match.
pub fn weigh(lines: [Subset], declared: Totals) -> Weighed? {
  // The choices have the same matches as the lines.
  claim every p: Presence {
    every room: Int {
      need = need_of(declared, room, p)
      sized_count(lines, need)
        == if result is some(weighed) {
          choice_count(weighed.choices, need.after(sum_of(weighed.start)))
        } else {
          0
        }
    }
  }

  // No part of a match is over the limit.
  claim if result is some(weighed) {
    weighed.scale.fits(weighed.choices)
      and weighed.limit < too_heavy
      and weighed.scale.allows(
        need_of(declared, 0, always_met()).after(sum_of(weighed.start)),
        weighed.limit,
      )
  }

  factors = best_factors(lines, declared)
  var start = Subset {}
  for i, line in lines {
    invariant sum_of(start) == negative_sum(lines[..i], factors)

    if factors.times(line.totals) < 0 { start = start.plus(line) }
  }

  limit = factors.times(declared.minus(start.totals))
  unit = max(limit, 0) / too_heavy + 1
  spec scale = scale_of(factors, unit)
  choices = choices_within(lines, factors, limit, unit)
  prove every p: Presence {
    every room: Int {
      rest = need_of(declared, room, p).after(sum_of(start))
      scale.of_need(rest) == limit and (limit >= 0 or choice_count(choices, rest) == 0)
    }
  } by {
    negative_need_is_never_met(choices, need_of(declared, room, p).after(sum_of(start)), scale)
  }

  if limit < 0 { return none }

  Weighed { start, choices, limit: u8(limit / unit), scale: proof_only(scale) }
}

// Returns a choice for each line that isn't too heavy by itself, the lightest first.
fn choices_within(lines: [Subset], factors: Factors, limit: i128, unit: i128) -> List<Choice> {
  require unit > 0
  claim scale_of(factors, unit).fits(result) and stand_for(result, lines, factors, limit)

  var choices = List<Choice>()
  for i, line in lines {
    weight = factors.times(line.totals)
    subset = if weight < 0 { line.negated() } else { line }
    proof next_line_is_a_choice(choices, lines[..i + 1], subset, factors, limit, unit)
    if weight.abs() <= limit {
      choices.push(Choice { subset, weight: u8(weight.abs() / unit) })
    }
  }

  spec unsorted = choices
  choices.sort_by(choice => choice.weight)
  prove every need: Need { choice_count(choices, need) == choice_count(unsorted, need) } by {
    order_is_ignored(choices, unsorted, need)
  }

  choices
}

const max_factor = 1 << 30

// Any factors give the same matches. These rule out about the most, since they put the
// declaration as many standard deviations below the average subset as it can be. They're the
// inverse of the subsets' covariance, times the way from the declaration to their mean.
fn best_factors(lines: [Subset], declared: Totals) -> Factors {
  var quantity_gap = -F64(declared.quantity.units), value_gap = -F64(declared.value.units)
  var quantity_variance = 1.0, value_variance = 1.0, covariance = 0.0
  for line in lines {
    (quantity, value) = (F64(line.totals.quantity.units), F64(line.totals.value.units))
    quantity_gap += quantity / 2.0
    value_gap += value / 2.0
    quantity_variance += quantity * quantity
    value_variance += value * value
    covariance += quantity * value
  }

  covariance *= 0.999_999_999  // Otherwise there'd be no inverse if all the prices were equal.
  quantity_factor = value_variance * quantity_gap - covariance * value_gap
  value_factor = quantity_variance * value_gap - covariance * quantity_gap
  unit = max(max(quantity_factor.abs(), value_factor.abs()), 1.0) / F64(max_factor)
  Factors {
    quantity: (quantity_factor / unit).to_int() else panic("a factor is at most 2^30"),
    value: (value_factor / unit).to_int() else panic("a factor is at most 2^30"),
  }
}

// How many of the choices make up the light half, and about how many of its subsets are in the
// limit.
pub data Split { at: Int, light_count: Int }

// Divides the choices so that the halves are about as much work. The heavy half gets more of them,
// as more of its subsets are ruled out, and looking one up takes a third as long as storing one.
pub fn split(choices: [Choice], limit: u8) -> Split {
  var light = Census {}, heavy = Census {}, at = 0, heavy_start = choices.size
  while at < heavy_start {
    if 3 * light.count(limit) <= heavy.count(limit) {
      light.add(choices[at].weight)
      at += 1
    } else {
      heavy_start -= 1
      heavy.add(choices[heavy_start].weight)
    }
  }

  Split { at, light_count: light.count(limit) }
}

// Roughly how many subsets of some choices are within each weight, in steps of four.
type Census { within: [Int; 64] = [1; 64] }

fn Census.count(self, limit: u8) -> Int { @within[limit / 4] }

fn Census.add(edit self, weight: u8) {
  steps = (Int(weight) + 1) / 4
  for i in reverse steps..64 { @within[i] += @within[i - steps] }
}
