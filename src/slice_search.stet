// The meet-in-the-middle search. The subsets of one half of the lines are stored by their totals,
// and each subset of the other half looks up what it still needs.
//
// Equal totals hash to the same slice, so that's done a slice at a time, in a table that stays in
// the processor's cache. Nearly every subset is in no match, so a filter on their hashes keeps out
// of the table those that nothing needs, and another skips the lookups that can't succeed.
part proofs/meeting, proofs/sifting

import ./amounts { Totals }
import ./filter { Chunk, Filter, Hit, are_rising }
import ./half { Half, has_hashes, hash_of }
import ./hashing { Hashing, find_blind, lines_are_ignored }
import ./line_sets { LineSet, Presence, Subset, Summary, always_met }
import ./proofs/choices { Question, Scale, any_choice_can_go_last, choice_count }
import ./proofs/sums { Bound, Need, Sum, is_right_within, need_of, sized_count, sum_of }
import ./totals_table { GroupKey, TotalsTable }
import ./tuning { Tuning }
import ./weights { Choice, Weighed, weigh }

pub data Found {
  summary: Summary = Summary {},
  kept: List<LineSet>? = List(),  // every match, or none if there are too many
}

// The same matches, each with some more lines that weren't in the search.
pub fn Found.joined_by(self, lines: LineSet) -> Found {
  Found { summary: @summary.toggled(lines), kept: @kept.map(kept => kept.map(set => set | lines)) }
}

// Only counts the matches whose lines' sizes add up to `room` at most. That's what is left
// of `--max-lines`, or else `unlimited_room`.
pub fn search(lines: [Subset], declared: Totals, room: Int, tuning: Tuning) -> Found {
  claim is_right_within(result.summary, lines, declared, room)

  var weighed = weigh(lines, declared) else return Found {}
  (hashing, extras) = choose_hashing(edit weighed, tuning)
  split = weights.split(weighed.choices, weighed.limit)
  var storing = Half.new(weighed.start, weighed.choices[..split.at], weighed.limit, hashing)

  // The totals of this half's subsets are what they still need, and a size is the room that's left.
  negated = weighed.choices.map(choice => Choice { ..choice, subset: choice.subset.negated() })
  target = Subset { totals: declared, size: room }
  var seeking = Half.new(target, negated[split.at..], weighed.limit, hashing)
  spec plan = Plan { target, weighed, negated, at: split.at, storing, seeking }

  var found = Found {}, stored = TotalsTable.new(tuning.max_kept)
  var sieve = Sieve { offered: Filter.new(split.light_count) }
  for slice in 0..hashing.slice_count {
    invariant every p: Presence {
      found.summary.agrees(p, plan.count(Meeting { extras, presence: p }, slice))
    }

    sieve.sift(slice, edit storing, edit seeking)
    store(edit stored, storing, sieve.offers)
    found.look_up(seeking, sieve.needs, stored, extras)
  }

  if edit found.kept is some(kept) { kept.sort() }
  prove every p: Presence {
    plan.count(Meeting { extras, presence: p }, hashing.slice_count)
      == sized_count(lines, need_of(declared, room, p))
  } by {
    halves_meet(plan, Meeting { extras, presence: p })
  }

  found
}

inline fn store(edit stored: TotalsTable, storing: Half, offers: [Hit]) {
  spec subsets = picked(storing.subsets(storing.slice), offers)
  proved require storing.is_at(storing.slice), are_rising(offers)
  claim stored.subsets == subsets

  stored.clear()
  storing.each_subset(offers, (done, subset) => {
    invariant stored.subsets == subsets[..done]

    stored.insert(subset)
  })
}

// Takes in the matches that each seeker makes with the stored subsets.
inline fn Found.look_up(
  edit self,
  seeking: Half,
  needs: [Hit],
  stored: TotalsTable,
  extras: [Subset],
) {
  spec seekers = picked(seeking.subsets(seeking.slice), needs)
  proved require seeking.is_at(seeking.slice), are_rising(needs), @summary.is_consistent()
  claim every p: Presence {
    has_gained(
      @summary,
      old @summary,
      p,
      Meeting { extras, presence: p }.count(stored.subsets, seekers),
    )
  }

  // Subsets that tie tend to come together, and need only one lookup.
  var last_need: GroupKey? = none, completions = Summary {}
  seeking.each_subset(needs, (done, seeker) => {
    invariant if last_need is some(last) { are_completions(completions, last, stored, extras) }
    invariant 0 <= done <= seekers.size and every p: Presence {
      has_gained(
        @summary,
        old @summary,
        p,
        Meeting { extras, presence: p }.count(stored.subsets, seekers[..done]),
      )
    }

    prove sum_of(seeker) == seekers[done]
    need = GroupKey { totals: seeker.totals, size: seeker.size }
    if last_need != need {
      (last_need, completions) = (need, completions_of(need, stored, extras))
    }

    prove every p: Presence {
      completions.agrees(
        p.toggled(seeker.lines),
        completion_count(stored.subsets, extras, need_of_seeker(sum_of(seeker), p)),
      )
    }

    if completions.count == 0 { return }
    @summary.add(completions.toggled(seeker.lines))
    @keep(seeker, stored, extras)
  })
}

// The subsets of each half that may be in a match, and the space to find them in.
type Sieve {
  offers: List<Hit> = [],
  needs: List<Hit> = [],
  offered: Filter,
  scratch: Chunk = Chunk {},
}

// Keeps each subset in the slice whose hash the other half has too, and hardly any others.
fn Sieve.sift(edit self, slice: u32, edit storing: Half, edit seeking: Half) {
  spec hashing = old storing.hashing
  spec offers = (old storing).subsets(slice)
  spec seekers = (old seeking).subsets(slice)
  proved require seeking.hashing == storing.hashing
  claim storing.lists_the_same_as(old storing) and storing.is_at(slice) and are_rising(@offers)
  claim seeking.lists_the_same_as(old seeking) and seeking.is_at(slice) and are_rising(@needs)

  // No match is lost.
  claim every m: Meeting {
    if are_unseen(m.extras, hashing) {
      m.count(picked(offers, @offers), picked(seekers, @needs)) == m.count(offers, seekers)
    }
  }

  @offers.clear()
  @needs.clear()
  @offered.clear()
  add_slice(edit @offered, edit storing, slice, edit @scratch)
  find_in_slice(@offered, edit seeking, slice, edit @scratch, edit @needs)
  spec hopeful = picked(seekers, @needs)
  prove every m: Meeting {
    if are_unseen(m.extras, hashing) { m.count(offers, hopeful) == m.count(offers, seekers) }
  } by {
    seekers_can_be_filtered(m, offers, seekers, @offered, hashing)
  }

  if @needs.is_empty() { return }

  needed = roomy_filter(@needs)
  find_in_slice(needed, edit storing, slice, edit @scratch, edit @offers)
  still_offered = roomy_filter(@offers)
  proof retained_hits_pass(@needs, seekers, still_offered, hashing)
  prove all_pass(hopeful, needed, hashing)
    and all_pass(picked(offers, @offers), still_offered, hashing)
  @needs.retain(need => still_offered.may_have(need.hash))
  prove every m: Meeting {
    if are_unseen(m.extras, hashing) {
      m.count(picked(offers, @offers), picked(seekers, @needs)) == m.count(offers, hopeful)
    }
  } by {
    offers_can_be_filtered(m, offers, hopeful, needed, hashing)
    seekers_can_be_filtered(m, picked(offers, @offers), hopeful, still_offered, hashing)
  }
}

inline fn add_slice(edit filter: Filter, edit half: Half, slice: u32, edit scratch: Chunk) {
  spec subsets = (old half).subsets(slice)
  claim half.lists_the_same_as(old half)
    and half.is_at(slice)
    and all_pass(subsets, filter, half.hashing)

  half.each_chunk(slice, edit scratch, chunk => {
    invariant every k, sum in subsets {
      if k < scratch.start { filter.may_have(hash_of(old half.hashing, sum)) }
    }

    filter.add_all(chunk)
  })
}

inline fn find_in_slice(
  filter: Filter,
  edit half: Half,
  slice: u32,
  edit scratch: Chunk,
  edit hits: List<Hit>,
) {
  spec subsets = (old half).subsets(slice)
  proved require hits.is_empty()
  claim half.lists_the_same_as(old half)
    and half.is_at(slice)
    and are_found(hits, subsets, subsets.size, filter, half.hashing)

  half.each_chunk(slice, edit scratch, chunk => {
    spec before = hits
    filter.find_all(chunk, edit hits)
    proof chunk_adds_its_hits(before, subsets, filter, old half.hashing, chunk, chunk.size)
  })
}

fn roomy_filter(hits: [Hit]) -> Filter {
  claim every hit in hits { result.may_have(hit.hash) }

  var filter = Filter.new(4 * hits.size)
  for hit in hits { filter.add(hit.hash) }
  filter
}

// Takes out any choices that the hashing is blind to, and also returns the extras, which are the
// subsets of those, negated. A small search isn't worth looking for such a hashing.
fn choose_hashing(edit weighed: Weighed, tuning: Tuning) -> (Hashing, List<Subset>) {
  proved require weighed.scale.fits(weighed.choices)

  // So a need is in the same slice as what meets it, and has the same hash, whichever extra helps.
  claim are_unseen(result.1, result.0)
  claim stand_in(result.1, weighed.choices, old weighed.choices, weighed.scale)
  claim identical(weighed, Weighed { ..old weighed, choices: weighed.choices })

  totals = weighed.choices.map(choice => choice.subset.totals)
  count = weights.split(weighed.choices[min(2, totals.size)..], weighed.limit).light_count
  slice_count = u32(count.ceil_div(tuning.slice_size))
  var extras: List<Subset> = [Subset {}]
  if 4 * count < tuning.slice_size { return (Hashing.new([], 1), extras) }

  blind = find_blind(totals, slice_count, count * tuning.places_per_subset)
    else return (Hashing.new(totals, u32(2 * count / tuning.slice_size)), extras)

  for i, position in reverse blind.unseen {
    invariant are_unseen(extras, blind.hashing)
    invariant every earlier in blind.unseen[..i] {
      earlier < weighed.choices.size and weighed.choices[earlier].subset.totals == totals[earlier]
    }

    prove blind.hashing.is_blind_to(sum_of(weighed.choices[position].subset).negated())
    spec left = weighed.choices
    line = weighed.choices.remove(position).subset.negated()
    with_line = extras.map(extra => extra.plus(line))
    prove every k, extra in with_line {
      every sum: Sum {
        sum.plus(sum_of(extra)) == sum.plus(sum_of(extras[k])).plus(sum_of(line))
      }
    }

    proof extras_gain_a_line(extras, with_line, left, position, old weighed.choices, weighed.scale)
    extras += with_line
  }

  (blind.hashing, extras)
}

// Describes every way to meet the need, from a stored subset and an extra, in its size or less.
inline fn completions_of(need: GroupKey, stored: TotalsTable, extras: [Subset]) -> Summary {
  claim are_completions(result, need, stored, extras)

  var completions = Summary {}
  for i, extra in extras {
    invariant are_completions(completions, need, stored, extras[..i])

    (wanted, room) = (need.totals.plus(extra.totals), need.size + extra.size)
    prove every p: Presence {
      with_help(need_of(need.totals, need.size, p), extra)
        == need_of(wanted, room, p.toggled(extra.lines))
    }

    summary = stored.summary_within(wanted, room)
    if summary.count > 0 { completions.add(summary.toggled(extra.lines)) }
  }

  completions
}

// Holds the seeker's matches, which have been counted, unless that has made them too many.
inline fn Found.keep(edit self, seeker: Subset, stored: TotalsTable, extras: [Subset]) {
  edit kept = @kept else return
  if @summary.count > stored.max_members {
    @kept = none
    return
  }

  for extra in extras {
    wanted = seeker.plus(extra)
    stored.each_group_within(wanted.totals, wanted.size, group => {
      stored.each_member(group, member => kept.push(wanted.lines ^ member))
    })
  }
}
