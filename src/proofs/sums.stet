// The terms that the search by slices is proved in. Their numbers can't overflow.
import ../amounts { Totals }
import ../line_sets { Condition, LineSet, Subset }

// A subset, as a proof sees it.
pub spec data Sum { quantity: Int = 0, value: Int = 0, lines: LineSet = 0 }

pub spec fn sum_of(subset: Subset) -> Sum {
  Sum {
    quantity: subset.totals.quantity.units,
    value: subset.totals.value.units,
    lines: subset.lines,
  }
}

pub spec fn Sum.plus(self, other: Sum) -> Sum {
  Sum {
    quantity: @quantity + other.quantity,
    value: @value + other.value,
    lines: @lines ^ other.lines,
  }
}

pub spec fn Sum.negated(self) -> Sum { Sum { quantity: -@quantity, value: -@value, lines: @lines } }

pub spec fn Sum.has_totals(self, totals: Totals) -> Bool {
  @quantity == totals.quantity.units and @value == totals.value.units
}

// The totals that a subset has to have, and a condition on its lines.
pub spec data Need { quantity: Int, value: Int, condition: Condition }

pub spec fn need_of(totals: Totals, condition: Condition) -> Need {
  Need { quantity: totals.quantity.units, value: totals.value.units, condition }
}

// What's still needed once the subset is taken.
pub spec fn Need.after(self, sum: Sum) -> Need {
  Need {
    quantity: @quantity - sum.quantity,
    value: @value - sum.value,
    condition: @condition.toggled(sum.lines),
  }
}

pub spec fn Need.is_met_by(self, sum: Sum) -> Bool {
  @quantity == sum.quantity and @value == sum.value and @condition.is_met_by(sum.lines)
}

pub spec fn Need.count_in(self, sums: [Sum]) -> Int { sums.count(sum => @is_met_by(sum)) }
