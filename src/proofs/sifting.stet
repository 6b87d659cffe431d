// Why the filters let through every subset that's in a match.
part of slice_search

// The subsets that the hits stand for.
spec fn picked(subsets: [Sum], hits: [Hit]) -> [Sum] {
  hits.map(hit => subsets.get(hit.position) else Sum {})
}

spec fn passing(subsets: [Sum], filter: Filter, hashing: Hashing) -> [Sum] {
  subsets.filter(sum => filter.may_have(hash_of(hashing, sum)))
}

spec fn all_pass(subsets: [Sum], filter: Filter, hashing: Hashing) -> Bool {
  every sum in subsets { filter.may_have(hash_of(hashing, sum)) }
}

spec fn are_hits_of(hits: [Hit], subsets: [Sum], hashing: Hashing) -> Bool {
  are_rising(hits) and every hit in hits {
    hit.position < subsets.size and hit.hash == hash_of(hashing, subsets[hit.position])
  }
}

// The hits are for just those of the first subsets that pass the filter.
spec fn are_found(
  hits: [Hit],
  subsets: [Sum],
  done: Int,
  filter: Filter,
  hashing: Hashing,
) -> Bool {
  0 <= done <= subsets.size
    and are_hits_of(hits, subsets[..done], hashing)
    and picked(subsets, hits) == passing(subsets[..done], filter, hashing)
}

proof fn chunk_adds_its_hits(
  hits: [Hit],
  subsets: [Sum],
  filter: Filter,
  hashing: Hashing,
  chunk: Chunk,
  count: Int,
) {
  require are_found(hits, subsets, chunk.start, filter, hashing),
    has_hashes(chunk, count, subsets, hashing)
  require chunk.start + count <= 1 << 32
  claim are_found(
    hits + filter.hits_among(chunk, count),
    subsets,
    chunk.start + count,
    filter,
    hashing,
  )

  if count > 0 {
    chunk_adds_its_hits(hits, subsets, filter, hashing, chunk, count - 1)
  }
}

proof fn retained_hits_pass(hits: [Hit], subsets: [Sum], filter: Filter, hashing: Hashing) {
  require are_hits_of(hits, subsets, hashing)
  claim picked(subsets, hits.filter(hit => filter.may_have(hit.hash)))
    == passing(picked(subsets, hits), filter, hashing)

  if not hits.is_empty() {
    retained_hits_pass(hits[..hits.size - 1], subsets, filter, hashing)
  }
}

// What a stored subset has to supply. An extra is negated, so this takes its lines' totals off.
spec fn with_help(need: Need, extra: Subset) -> Need { need.after(sum_of(extra).negated()) }

spec fn completion_count(offers: [Sum], extras: [Subset], need: Need) -> Int {
  claim result >= 0

  extras.sum(extra => with_help(need, extra).count_in(offers))
}

// A seeker's totals are what it still needs.
spec fn need_of_seeker(seeker: Sum, presence: Presence) -> Need {
  Need {
    quantity: seeker.quantity,
    value: seeker.value,
    bound: :at_most,
    size: seeker.size,
    presence: presence.toggled(seeker.lines),
  }
}

spec data Meeting { extras: List<Subset>, presence: Presence }

// How many matches that meet the condition are an offer, a seeker and an extra.
spec fn Meeting.count(self, offers: [Sum], seekers: [Sum]) -> Int {
  claim result >= 0

  seekers.sum(seeker => completion_count(offers, @extras, need_of_seeker(seeker, @presence)))
}

spec fn are_unseen(extras: [Subset], hashing: Hashing) -> Bool {
  every extra in extras { hashing.is_blind_to(sum_of(extra)) }
}

proof fn partners_hash_alike(hashing: Hashing, seeker: Sum, extra: Subset, presence: Presence) {
  require hashing.is_blind_to(sum_of(extra))
  claim every offer: Sum {
    if with_help(need_of_seeker(seeker, presence), extra).is_met_by(offer) {
      hashing.slice_of(offer) == hashing.slice_of(seeker)
        and hashing.offset_of(offer) == hashing.offset_of(seeker)
    }
  } by {
    lines_are_ignored(hashing, offer, seeker.plus(sum_of(extra)))
  }
}

proof fn seekers_can_be_filtered(
  m: Meeting,
  offers: [Sum],
  seekers: [Sum],
  filter: Filter,
  hashing: Hashing,
) {
  require are_unseen(m.extras, hashing), all_pass(offers, filter, hashing)
  claim m.count(offers, passing(seekers, filter, hashing)) == m.count(offers, seekers)

  if seekers.last() is some(seeker) {
    seekers_can_be_filtered(m, offers, seekers[..seekers.size - 1], filter, hashing)
    if not filter.may_have(hash_of(hashing, seeker)) {
      prove every extra in m.extras {
        with_help(need_of_seeker(seeker, m.presence), extra).count_in(offers) == 0
      } by {
        partners_hash_alike(hashing, seeker, extra, m.presence)
      }
    }
  }
}

proof fn offers_can_be_filtered(
  m: Meeting,
  offers: [Sum],
  seekers: [Sum],
  filter: Filter,
  hashing: Hashing,
) {
  require are_unseen(m.extras, hashing), all_pass(seekers, filter, hashing)
  claim m.count(passing(offers, filter, hashing), seekers) == m.count(offers, seekers)

  if seekers.last() is some(seeker) {
    offers_can_be_filtered(m, offers, seekers[..seekers.size - 1], filter, hashing)
    need = need_of_seeker(seeker, m.presence)
    prove every extra in m.extras {
      with_help(need, extra).count_in(passing(offers, filter, hashing))
        == with_help(need, extra).count_in(offers)
    } by {
      partners_hash_alike(hashing, seeker, extra, m.presence)
    }
  }
}
