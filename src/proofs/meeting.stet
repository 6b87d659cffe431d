// Why the halves, met a slice at a time, make each match once.
part of slice_search

// It also describes `count` more sets that meet the `Presence`.
spec fn has_gained(summary: Summary, before: Summary, p: Presence, count: Int) -> Bool {
  summary.is_consistent()
    and summary.has_one(p) == (before.has_one(p) or count > 0)
    and (p != always_met() or summary.count == before.count + count)
}

spec fn are_completions(
  summary: Summary,
  need: GroupKey,
  stored: TotalsTable,
  extras: [Subset],
) -> Bool {
  every p: Presence {
    summary.agrees(p, completion_count(stored.subsets, extras, need_of(need.totals, need.size, p)))
  }
}

// The extras can stand in for the choices that were taken out.
spec fn stand_in(extras: [Subset], left: [Choice], all: [Choice], scale: Scale) -> Bool {
  scale.fits(left)
    and (every extra in extras { scale.of_sum(sum_of(extra)) <= 0 })
    and every need: Need {
      extras.sum(extra => choice_count(left, with_help(need, extra))) == choice_count(all, need)
    }
}

proof fn extras_gain_a_line(
  extras: [Subset],
  with_line: [Subset],
  left: [Choice],
  at: Int,
  all: [Choice],
  scale: Scale,
) {
  require stand_in(extras, left, all, scale), 0 <= at < left.size, with_line.size == extras.size
  require every k, extra in with_line {
    sum_of(extra) == sum_of(extras[k]).plus(sum_of(left[at].subset).negated())
  }

  claim stand_in(extras + with_line, left.without(at), all, scale)

  prove every need: Need {
    (extras + with_line).sum(extra => choice_count(left.without(at), with_help(need, extra)))
      == choice_count(all, need)
  } by {
    prove every k, extra in extras {
      choice_count(left, with_help(need, extra))
        == choice_count(left.without(at), with_help(need, extra))
          + choice_count(left.without(at), with_help(need, with_line[k]))
    } by {
      any_choice_can_go_last(left, at, with_help(need, extra))
    }
  }
}

spec fn are_negated(negated: [Choice], choices: [Choice]) -> Bool {
  negated.size == choices.size and every i, choice in negated {
    sum_of(choice.subset) == sum_of(choices[i].subset).negated()
      and choice.weight == choices[i].weight
  }
}

spec fn opposite(need: Need) -> Need {
  bound: Bound = match need.bound {
    :at_most => :at_least
    :exactly => :exactly
    :at_least => :at_most
  }

  Need { ..need, quantity: -need.quantity, value: -need.value, bound, size: -need.size }
}

proof fn negating_keeps_the_count(negated: [Choice], choices: [Choice], need: Need) {
  require are_negated(negated, choices)
  claim choice_count(negated, opposite(need)) == choice_count(choices, need)

  if choices.last() is some(last) {
    n = choices.size - 1
    negating_keeps_the_count(negated[..n], choices[..n], need)
    negating_keeps_the_count(negated[..n], choices[..n], need.after(sum_of(last.subset)))
  }
}

// What `search` has set up, before it looks at any slice.
spec data Plan {
  target: Subset,
  weighed: Weighed,
  negated: List<Choice>,
  at: Int,
  storing: Half,
  seeking: Half,
}

spec fn Plan.is_valid(self) -> Bool {
  0 <= @at <= @weighed.choices.size
    and @target.lines == 0
    and are_negated(@negated, @weighed.choices)
    and @weighed.scale.fits(@weighed.choices)
    and @weighed.scale.allows(
      need_of(@target.totals, 0, always_met()).after(sum_of(@weighed.start)),
      @weighed.limit,
    )
    and @storing.stands_for(sum_of(@weighed.start), @weighed.choices[..@at], @weighed.limit)
    and @seeking.stands_for(sum_of(@target), @negated[@at..], @weighed.limit)
    and @seeking.hashing == @storing.hashing
}

spec fn Plan.count(self, m: Meeting, slice_count: Int) -> Int {
  claim result >= 0

  range_list(0, slice_count).sum(slice => m.count(@storing.subsets(slice), @seeking.subsets(slice)))
}

spec fn Plan.count_with(self, extra: Subset, p: Presence, slice: Int) -> Int {
  @seeking.subsets(slice)
    .sum(seeker => with_help(need_of_seeker(seeker, p), extra).count_in(@storing.subsets(slice)))
}

proof fn one_slice_has_all_the_offers(plan: Plan, need: Need, slice: Int) {
  spec start = sum_of(plan.weighed.start)

  require plan.is_valid(), plan.weighed.scale.allows(need.after(start), plan.weighed.limit)
  require 0 <= slice < plan.storing.hashing.slice_count,
    every offer: Sum {
      if need.is_met_by(offer) { plan.storing.hashing.slice_of(offer) == slice }
    }

  claim need.count_in(plan.storing.subsets(slice))
    == choice_count(plan.weighed.choices[..plan.at], need.after(start))

  q = Question { start, others: [], need, scale: plan.weighed.scale }
  prove plan.storing.answers(q, plan.weighed.choices[..plan.at])
  prove every other in 0..Int(plan.storing.hashing.slice_count) {
    q.count_by(plan.storing.subsets(other)) == need.count_in(plan.storing.subsets(other))
      and (other == slice or need.count_in(plan.storing.subsets(other)) == 0)
  }

  prove every n in 0..=Int(plan.storing.hashing.slice_count) {
    range_list(0, n).sum(other => q.count_by(plan.storing.subsets(other)))
      == if n > slice { need.count_in(plan.storing.subsets(slice)) } else { 0 }
  }
}

proof fn halves_meet_with_an_extra(plan: Plan, extra: Subset, p: Presence) {
  spec slice_count = Int(plan.storing.hashing.slice_count)
  spec start = sum_of(plan.weighed.start)
  spec whole = with_help(need_of(plan.target.totals, plan.target.size, p).after(start), extra)

  require plan.is_valid(),
    plan.storing.hashing.is_blind_to(sum_of(extra)),
    plan.weighed.scale.of_sum(sum_of(extra)) <= 0

  claim range_list(0, slice_count).sum(slice => plan.count_with(extra, p, slice))
    == choice_count(plan.weighed.choices, whole)

  // The seeking half is asked with every sign changed.
  scale = plan.weighed.scale
  q = Question {
    start: sum_of(plan.target),
    others: plan.negated[..plan.at],
    need: opposite(with_help(need_of(Totals {}, 0, p).after(start), extra)),
    scale: Scale { quantity: -scale.quantity, value: -scale.value, unit: scale.unit },
  }

  prove q.suits(q.start, plan.negated[plan.at..], plan.weighed.limit)
  prove plan.seeking.answers(q, plan.negated[plan.at..])
  prove every slice in 0..slice_count {
    plan.count_with(extra, p, slice) == q.count_by(plan.seeking.subsets(slice))
  } by {
    prove every seeker in plan.seeking.subsets(slice) {
      with_help(need_of_seeker(seeker, p), extra).count_in(plan.storing.subsets(slice))
        == q.count_after(seeker)
    } by {
      need = with_help(need_of_seeker(seeker, p), extra)
      partners_hash_alike(plan.storing.hashing, seeker, extra, p)
      one_slice_has_all_the_offers(plan, need, slice)
      negating_keeps_the_count(q.others, plan.weighed.choices[..plan.at], need.after(start))
    }
  }

  prove q.others + plan.negated[plan.at..] == plan.negated
    and q.need.after(q.start) == opposite(whole)
  negating_keeps_the_count(plan.negated, plan.weighed.choices, whole)
}

proof fn halves_meet(plan: Plan, m: Meeting) {
  spec slice_count = Int(plan.storing.hashing.slice_count)
  spec whole =
    need_of(plan.target.totals, plan.target.size, m.presence).after(sum_of(plan.weighed.start))

  require plan.is_valid(),
    are_unseen(m.extras, plan.storing.hashing),
    every extra in m.extras { plan.weighed.scale.of_sum(sum_of(extra)) <= 0 }
  decreases m.extras.size

  claim plan.count(m, slice_count)
    == m.extras.sum(extra => choice_count(plan.weighed.choices, with_help(whole, extra)))

  if m.extras.last() is some(extra) {
    earlier = Meeting { ..m, extras: m.extras[..m.extras.size - 1] }
    halves_meet(plan, earlier)
    halves_meet_with_an_extra(plan, extra, m.presence)
    prove every slice in 0..slice_count {
      (offers, seekers) = (plan.storing.subsets(slice), plan.seeking.subsets(slice))
      m.count(offers, seekers)
        == earlier.count(offers, seekers) + plan.count_with(extra, m.presence, slice)
    }
  }
}
