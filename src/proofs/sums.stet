// The terms that the search by slices is proved in. Their numbers can't overflow.
import ../amounts { Totals }
import ../line_sets { LineSet, Presence, Subset, Summary }

// A subset, as a proof sees it.
pub spec data Sum { quantity: Int = 0, value: Int = 0, size: Int = 0, lines: LineSet = 0 }

pub spec fn sum_of(subset: Subset) -> Sum {
  Sum {
    quantity: subset.totals.quantity.units,
    value: subset.totals.value.units,
    size: subset.size,
    lines: subset.lines,
  }
}

pub spec fn Sum.plus(self, other: Sum) -> Sum {
  Sum {
    quantity: @quantity + other.quantity,
    value: @value + other.value,
    size: @size + other.size,
    lines: @lines ^ other.lines,
  }
}

pub spec fn Sum.negated(self) -> Sum {
  Sum { quantity: -@quantity, value: -@value, size: -@size, lines: @lines }
}

pub spec fn Sum.has_totals(self, totals: Totals) -> Bool {
  @quantity == totals.quantity.units and @value == totals.value.units
}

pub spec type Bound = at_most | exactly | at_least

// The totals that a subset has to have, a bound on its size, and a line to have or lack.
pub spec data Need { quantity: Int, value: Int, bound: Bound, size: Int, presence: Presence }

pub spec fn need_of(totals: Totals, room: Int, presence: Presence) -> Need {
  Need {
    quantity: totals.quantity.units,
    value: totals.value.units,
    bound: :at_most,
    size: room,
    presence,
  }
}

// What's still needed once the subset is taken.
pub spec fn Need.after(self, sum: Sum) -> Need {
  Need {
    quantity: @quantity - sum.quantity,
    value: @value - sum.value,
    bound: @bound,
    size: @size - sum.size,
    presence: @presence.toggled(sum.lines),
  }
}

pub spec fn Need.is_met_by(self, sum: Sum) -> Bool {
  fits = match @bound {
    :at_most => sum.size <= @size
    :exactly => sum.size == @size
    :at_least => sum.size >= @size
  }

  @quantity == sum.quantity and @value == sum.value and fits and @presence.is_met_by(sum.lines)
}

pub spec fn Need.count_in(self, sums: [Sum]) -> Int { sums.count(sum => @is_met_by(sum)) }

// The plain search, as in `match_count`, but minding sizes too.
pub spec fn sized_count(lines: [Subset], need: Need) -> Int {
  claim result >= 0

  last = lines.last() else return if need.is_met_by(Sum {}) { 1 } else { 0 }
  earlier = lines[..lines.size - 1]
  sized_count(earlier, need) + sized_count(earlier, need.after(sum_of(last)))
}

// The summary is of just those matches that fit in the room.
pub spec fn is_right_within(
  summary: Summary,
  lines: [Subset],
  declared: Totals,
  room: Int,
) -> Bool {
  every p: Presence {
    summary.agrees(p, sized_count(lines, need_of(declared, room, p)))
  }
}
