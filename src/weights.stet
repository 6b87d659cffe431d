// Rules out the subsets that have already gone past the declaration.
//
// Weigh totals by any multiple of the quantity plus any multiple of the value, and a match weighs
// what the declaration does. If no line weighs less than nothing, no part of a match weighs more.
// So a line of negative weight is taken to begin with, and the choice is whether to put it back.
import ./amounts { Factors, Totals }
import ./line_sets {
  LineSet, Subset, are_single_lines, is_match, is_one_line, quantity_in, value_in, total_where,
  one_line_toggles,
}

// Weights are scaled to fit in a byte. They're rounded down, which can't rule out a match.
pub const too_heavy = 252

pub data Choice { subset: Subset, weight: u8 }

// Every match is `start` plus some choices, whose weights add up to `limit` at most.
pub data Weighed {
  start: Subset,
  choices: List<Choice>,  // the lightest first
  limit: u8,
}

// The set is `start` plus some of the choices, which have its totals and are within the limit.
spec fn Weighed.keeps(self, lines: [Subset], set: LineSet) -> Bool {
  changed = set ^ @start.lines
  has_choices(@choices, lines, changed)
    and @start.totals.quantity.units + chosen_quantity(@choices, changed) == quantity_in(lines, set)
    and @start.totals.value.units + chosen_value(@choices, changed) == value_in(lines, set)
    and chosen_weight(@choices, changed) <= @limit
}

spec fn has_choices(choices: [Choice], lines: [Subset], set: LineSet) -> Bool {
  every line in lines {
    if line.is_in(set) {
      any choice in choices { choice.subset.lines == line.lines }
    }
  }
}

spec fn chosen_quantity(choices: [Choice], set: LineSet) -> Int {
  choices.sum(choice => if choice.subset.is_in(set) {
    choice.subset.totals.quantity.units
  } else {
    0
  })
}

spec fn chosen_value(choices: [Choice], set: LineSet) -> Int {
  choices.sum(choice => if choice.subset.is_in(set) { choice.subset.totals.value.units } else { 0 })
}

spec fn chosen_weight(choices: [Choice], set: LineSet) -> Int {
  choices.sum(choice => if choice.subset.is_in(set) { choice.weight } else { 0 })
}

// Returns none if that alone shows that there's no match.
pub fn weigh(lines: [Subset], declared: Totals) -> Weighed? {
  proved require are_single_lines(lines)

  // No match is ruled out.
  claim every set: LineSet {
    if is_match(lines, set, declared) { result is some(weighed) and weighed.keeps(lines, set) }
  }

  claim if result is some(weighed) { weighed.limit < too_heavy }

  factors = best_factors(lines, declared)
  start = total_where(lines, line => factors.times(line.totals) < 0)
  limit = factors.times(declared.minus(start.totals))
  prove every set: LineSet {
    if is_match(lines, set, declared) { weight_in(lines, set ^ start.lines, factors) == limit }
  } by {
    changes_weigh_the_rest(lines, set, start.lines, factors)
  }

  if limit < 0 { return none }

  unit = limit / too_heavy + 1
  var choices = List<Choice>()
  for i, line in lines {
    invariant every set: LineSet {
      if is_match(lines, set, declared) {
        changed = set ^ start.lines
        has_choices(choices, lines[..i], changed)
          and chosen_quantity(choices, changed)
            == quantity_in(lines[..i], set) - quantity_in(lines[..i], start.lines)
          and chosen_value(choices, changed)
            == value_in(lines[..i], set) - value_in(lines[..i], start.lines)
          and chosen_weight(choices, changed) * unit <= weight_in(lines[..i], changed, factors)
      }
    }

    prove every set: LineSet {
      line.is_in(set ^ start.lines) == (line.is_in(set) != line.is_in(start.lines))
    } by {
      one_line_toggles(line, set, start.lines)
    }

    weight = factors.times(line.totals)
    prove every set: LineSet {
      if line.is_in(set) { weight.abs() <= weight_in(lines, set, factors) }
    }

    if weight.abs() > limit { continue }
    choices.push(Choice {
      subset: if weight < 0 { line.negated() } else { line },
      weight: u8(weight.abs() / unit),
    })
  }

  Weighed { start, choices: choices.sorted_by(choice => choice.weight), limit: u8(limit / unit) }
}

// What the set's lines weigh before they're rounded, and without their signs.
spec fn weight_in(lines: [Subset], set: LineSet, factors: Factors) -> Int {
  lines.sum(line => if line.is_in(set) { factors.exactly(line.totals).abs() } else { 0 })
}

proof fn changes_weigh_the_rest(lines: [Subset], set: LineSet, start: LineSet, factors: Factors) {
  require every line in lines {
    is_one_line(line.lines) and line.is_in(start) == (factors.exactly(line.totals) < 0)
  }

  claim weight_in(lines, set ^ start, factors)
    == factors.combine(quantity_in(lines, set), value_in(lines, set))
      - factors.combine(quantity_in(lines, start), value_in(lines, start))

  if lines.last() is some(last) {
    changes_weigh_the_rest(lines[..lines.size - 1], set, start, factors)
    one_line_toggles(last, set, start)
  }
}

const max_factor = 1 << 30

// Any factors give the same matches. These rule out about the most, since they put the
// declaration as many standard deviations below the average subset as it can be. They're the
// inverse of the subsets' covariance, times the way from the declaration to their mean.
fn best_factors(lines: [Subset], declared: Totals) -> Factors {
  var quantity_gap = -F64(declared.quantity.units), value_gap = -F64(declared.value.units)
  var quantity_variance = 1.0, value_variance = 1.0, covariance = 0.0
  for line in lines {
    (quantity, value) = (F64(line.totals.quantity.units), F64(line.totals.value.units))
    quantity_gap += quantity / 2.0
    value_gap += value / 2.0
    quantity_variance += quantity * quantity
    value_variance += value * value
    covariance += quantity * value
  }

  covariance *= 0.999_999_999  // Otherwise there'd be no inverse if all the prices were equal.
  quantity_factor = value_variance * quantity_gap - covariance * value_gap
  value_factor = quantity_variance * value_gap - covariance * quantity_gap
  unit = max(max(quantity_factor.abs(), value_factor.abs()), 1.0) / F64(max_factor)
  Factors {
    quantity: (quantity_factor / unit).to_int() else panic("a factor is at most 2^30"),
    value: (value_factor / unit).to_int() else panic("a factor is at most 2^30"),
  }
}

// How many of the choices make up the light half, and about how many of its subsets are in the
// limit.
pub data Split { at: Int, light_count: Int }

// Divides the choices so that the halves are about as much work. The heavy half gets more of them,
// as more of its subsets are ruled out, and looking one up takes a third as long as storing one.
pub fn split(choices: [Choice], limit: u8) -> Split {
  var light = Census {}, heavy = Census {}, at = 0, heavy_start = choices.size
  while at < heavy_start {
    if 3 * light.count(limit) <= heavy.count(limit) {
      light.add(choices[at].weight)
      at += 1
    } else {
      heavy_start -= 1
      heavy.add(choices[heavy_start].weight)
    }
  }

  Split { at, light_count: light.count(limit) }
}

// Roughly how many subsets of some choices are within each weight, in steps of four.
type Census { within: [Int; 64] = [1; 64] }

fn Census.count(self, limit: u8) -> Int { @within[limit / 4] }

fn Census.add(edit self, weight: u8) {
  steps = (Int(weight) + 1) / 4
  for i in reverse steps..64 { @within[i] += @within[i - steps] }
}
