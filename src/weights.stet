// Rules out the subsets that have already gone past the declaration.
//
// Weigh totals by any multiple of the quantity plus any multiple of the value, and a match weighs
// what the declaration does. If no line weighs less than nothing, no part of a match weighs more.
// So a line of negative weight is taken to begin with, and the choice is whether to put it back.
import ./amounts { Factors, Totals }
import ./line_sets { Subset }

// Weights are scaled to fit in a byte. They're rounded down, which can't rule out a match.
pub const too_heavy = 252

pub data Choice { subset: Subset, weight: u8 }

// Every match is `start` plus some choices, whose weights add up to `limit` at most.
pub data Weighed {
  start: Subset,
  choices: List<Choice>,  // the lightest first
  limit: u8,
}

// Returns none if that alone shows that there's no match.
pub fn weigh(lines: [Subset], declared: Totals) -> Weighed? {
  factors = best_factors(lines, declared)
  var start = Subset {}
  for line in lines {
    if factors.times(line.totals) < 0 { start = start.plus(line) }
  }

  limit = factors.times(declared.minus(start.totals))
  if limit < 0 { return none }

  unit = limit / too_heavy + 1
  choices = lines.filter_map(line => {
    weight = factors.times(line.totals)
    if weight.abs() > limit { return none }
    some(Choice {
      subset: if weight < 0 { line.negated() } else { line },
      weight: u8(weight.abs() / unit),
    })
  })

  Weighed { start, choices: choices.sorted_by(choice => choice.weight), limit: u8(limit / unit) }
}

const max_factor = 1 << 30

// Any factors give the same matches. These rule out about the most, since they put the
// declaration as many standard deviations below the average subset as it can be. They're the
// inverse of the subsets' covariance, times the way from the declaration to their mean.
fn best_factors(lines: [Subset], declared: Totals) -> Factors {
  var quantity_gap = -F64(declared.quantity.units), value_gap = -F64(declared.value.units)
  var quantity_variance = 1.0, value_variance = 1.0, covariance = 0.0
  for line in lines {
    (quantity, value) = (F64(line.totals.quantity.units), F64(line.totals.value.units))
    quantity_gap += quantity / 2.0
    value_gap += value / 2.0
    quantity_variance += quantity * quantity
    value_variance += value * value
    covariance += quantity * value
  }

  covariance *= 0.999_999_999  // Otherwise there'd be no inverse if all the prices were equal.
  quantity_factor = value_variance * quantity_gap - covariance * value_gap
  value_factor = quantity_variance * value_gap - covariance * quantity_gap
  unit = max(max(quantity_factor.abs(), value_factor.abs()), 1.0) / F64(max_factor)
  Factors {
    quantity: (quantity_factor / unit).to_int() else panic("a factor is at most 2^30"),
    value: (value_factor / unit).to_int() else panic("a factor is at most 2^30"),
  }
}

// How many of the choices make up the light half, and about how many of its subsets are in the
// limit.
pub data Split { at: Int, light_count: Int }

// Divides the choices so that the halves are about as much work. The heavy half gets more of them,
// as more of its subsets are ruled out, and looking one up takes a third as long as storing one.
pub fn split(choices: [Choice], limit: u8) -> Split {
  var light = Census {}, heavy = Census {}, at = 0, heavy_start = choices.size
  while at < heavy_start {
    if 3 * light.count(limit) <= heavy.count(limit) {
      light.add(choices[at].weight)
      at += 1
    } else {
      heavy_start -= 1
      heavy.add(choices[heavy_start].weight)
    }
  }

  Split { at, light_count: light.count(limit) }
}

// Roughly how many subsets of some choices are within each weight, in steps of four.
type Census { within: [Int; 64] = [1; 64] }

fn Census.count(self, limit: u8) -> Int { @within[limit / 4] }

fn Census.add(edit self, weight: u8) {
  steps = (Int(weight) + 1) / 4
  for i in reverse steps..64 { @within[i] += @within[i - steps] }
}
