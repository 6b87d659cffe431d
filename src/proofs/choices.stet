// Counting the subsets of some choices, and why those that are too heavy can be left out.
import ../weights { Choice }
import ./sums { Need, Sum, sum_of }

pub spec fn choice_count(choices: [Choice], need: Need) -> Int {
  claim result >= 0

  last = choices.last() else return if need.is_met_by(Sum {}) { 1 } else { 0 }
  earlier = choices[..choices.size - 1]
  choice_count(earlier, need) + choice_count(earlier, need.after(sum_of(last.subset)))
}

// Weighs totals exactly. A choice's weight is in whole units of that, rounded down.
pub spec data Scale { quantity: Int, value: Int, unit: Int }

pub spec fn Scale.of_sum(self, sum: Sum) -> Int { sum.quantity * @quantity + sum.value * @value }

pub spec fn Scale.of_need(self, need: Need) -> Int {
  need.quantity * @quantity + need.value * @value
}

pub spec fn Scale.fits(self, choices: [Choice]) -> Bool {
  @unit > 0 and every choice in choices { choice.weight * @unit <= @of_sum(sum_of(choice.subset)) }
}

// Choices whose weights add up to more than the limit weigh more than the need.
pub spec fn Scale.allows(self, need: Need, limit: u8) -> Bool {
  @of_need(need) < (limit + 1) * @unit
}

// In how many ways can `start`, some choices and some of the others meet the need?
pub spec data Question { start: Sum, others: List<Choice>, need: Need, scale: Scale }

pub spec fn Question.answer(self, choices: [Choice]) -> Int {
  choice_count(@others + choices, @need.after(@start))
}

// Subsets of the choices that are over the limit make no difference to it.
pub spec fn Question.suits(self, start: Sum, choices: [Choice], limit: u8) -> Bool {
  @start == start
    and @scale.fits(@others)
    and @scale.fits(choices)
    and @scale.allows(@need.after(start), limit)
}

pub spec fn Question.after(self, sum: Sum) -> Question {
  Question { ..self, need: @need.after(sum) }
}

pub spec fn Question.count_after(self, sum: Sum) -> Int { choice_count(@others, @need.after(sum)) }

// The answer, if these are `start` with each subset of the choices.
pub spec fn Question.count_by(self, sums: [Sum]) -> Int { sums.sum(sum => @count_after(sum)) }

pub proof fn negative_need_is_never_met(choices: [Choice], need: Need, scale: Scale) {
  require scale.fits(choices)
  claim if scale.of_need(need) < 0 { choice_count(choices, need) == 0 }

  if choices.last() is some(last) {
    negative_need_is_never_met(choices[..choices.size - 1], need, scale)
    negative_need_is_never_met(choices[..choices.size - 1], need.after(sum_of(last.subset)), scale)
  }
}

pub proof fn any_choice_can_go_last(choices: [Choice], at: Int, need: Need) {
  require 0 <= at < choices.size
  claim choice_count(choices, need)
    == choice_count(choices.without(at), need)
      + choice_count(choices.without(at), need.after(sum_of(choices[at].subset)))

  n = choices.size - 1
  if at < n {
    (moved, last) = (sum_of(choices[at].subset), sum_of(choices[n].subset))
    any_choice_can_go_last(choices[..n], at, need)
    any_choice_can_go_last(choices[..n], at, need.after(last))
  }
}

pub proof fn order_is_ignored(a: [Choice], b: [Choice], need: Need) {
  require is_permutation(a, b)
  claim choice_count(a, need) == choice_count(b, need)

  if a.last() is some(last) and b.find_where(choice => choice == last) is some(at) {
    any_choice_can_go_last(b, at, need)
    order_is_ignored(a[..a.size - 1], b.without(at), need)
    order_is_ignored(a[..a.size - 1], b.without(at), need.after(sum_of(last.subset)))
  }
}
