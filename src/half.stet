// One half of the candidate lines, whose subsets are listed a slice at a time.
//
// A subset is an inner part, from the half's first lines, and an outer part from the rest. The
// inner parts are sorted by slice, so those that take an outer part to a given slice are side by
// side. They're called its run.
part inner, proofs/parts, proofs/runs, proofs/sorting

import masks
import cpu/simd512
import ./filter { Chunk, Hit, are_rising, chunk_size, vector_size }
import ./hashing { Hashing, Offset, Place, offset_bits, places_add_up, reduced }
import ./line_sets { Subset }
import ./proofs/choices {
  Question, any_choice_can_go_last, choice_count, negative_need_is_never_met,
}
import ./proofs/sums { Sum, sum_of }
import ./weights { Choice, too_heavy }

const max_inner_lines = 16

// A run's hashes are worked out this many at a time. Those past its end are then written over.
const row_size = 3 * vector_size

type Part { subset: Subset, place: Place, weight: u8 }

spec fn are_placed(parts: [Part], hashing: Hashing) -> Bool {
  every part in parts { hashing.is_place_of(part.place, sum_of(part.subset)) }
}

fn all_parts(start: Subset, choices: [Choice], limit: u8, hashing: Hashing) -> List<Part> {
  claim are_parts_of(result, sum_of(start), choices, limit)
  claim are_placed(result, hashing) and every part in result { part.weight <= limit }

  var parts: List<Part> = [Part { subset: start, place: hashing.place(start.totals), weight: 0 }]
  for i, choice in choices {
    spec before = parts
    add_choice(edit parts, choice, limit, hashing)
    proof parts_gain_a_choice(parts, before, sum_of(start), choices[..i + 1], i, limit)
  }

  parts
}

// Adds each part again with the choice, unless that takes it over the limit.
fn add_choice(edit parts: List<Part>, choice: Choice, limit: u8, hashing: Hashing) {
  proved require are_placed(parts, hashing)
  claim are_placed(parts, hashing) and are_extended(parts, old parts, old parts.size, choice, limit)
  claim if every part in old parts { part.weight <= limit } {
    every part in parts { part.weight <= limit }
  }

  place = hashing.place(choice.subset.totals)
  for i in 0..parts.size {
    invariant are_placed(parts, hashing) and (old parts).is_prefix_of(parts)
    invariant are_extended(parts, old parts, i, choice, limit)

    weight = Int(parts[i].weight) + choice.weight
    spec sum = sum_of(parts[i].subset).plus(sum_of(choice.subset))
    prove every q: Question {
      q.count_after(sum) == q.after(sum_of(choice.subset)).count_after(sum_of(parts[i].subset))
        and if weight > limit and q.suits(q.start, [choice], limit) and are_weighed(old parts, q) {
          q.count_after(sum) == 0
        }
    } by {
      heavy_part_is_no_use(q, sum, weight, limit)
    }

    if weight > limit { continue }
    parts.push(Part {
      subset: parts[i].subset.plus(choice.subset),
      place: hashing.add(parts[i].place, place),
      weight: u8(weight),
    })

    prove sum_of(parts[parts.size - 1].subset) == sum
  }
}

pub type Half {
  pub readonly hashing: Hashing,
  limit: u8,
  inner: Inner,
  outer: List<Part>,            // the lightest first, so that each run is about as long as the last
  pub readonly slice: u32 = 0,  // the last one that was hashed
  run_ends: List<Size>,         // by outer part, among that slice's hashes
}
  claim Layout { hashing: @hashing, limit: @limit, inner: @inner, outer: @outer }.is_valid()
  claim @run_ends.size == @outer.size

// The subsets that it lists for a slice, in order.
pub spec fn Half.subsets(self, slice: Int) -> [Sum] { @layout().listed(slice, @outer.size) }

pub spec fn Half.lists_the_same_as(self, other: Half) -> Bool {
  identical(@layout(), other.layout())
}

// This is the last slice that it has hashed.
pub spec fn Half.is_at(self, slice: Int) -> Bool {
  @slice == slice
    and slice < @hashing.slice_count
    and every i, end in @run_ends { end == @layout().listed(slice, i + 1).size }
}

pub spec fn hash_of(hashing: Hashing, sum: Sum) -> u32 { scatter(u32.wrap(hashing.offset_of(sum))) }

// The first `size` hashes in the chunk are those of the subsets from its start on.
pub spec fn has_hashes(chunk: Chunk, size: Int, subsets: [Sum], hashing: Hashing) -> Bool {
  0 <= size <= chunk_size and chunk.start + size <= subsets.size and every k in 0..size {
    chunk.hashes[k] == hash_of(hashing, subsets[chunk.start + k])
  }
}

// Each of its subsets is in its own slice, and together they give the question's answer.
pub spec fn Half.answers(self, q: Question, choices: [Choice]) -> Bool {
  range_list(0, @hashing.slice_count).sum(slice => q.count_by(@subsets(slice))) == q.answer(choices)
    and every slice in 0..Int(@hashing.slice_count) {
      every sum in @subsets(slice) {
        @hashing.slice_of(sum) == slice and q.scale.of_sum(sum) >= q.scale.of_sum(q.start)
      }
    }
}

pub spec fn Half.stands_for(self, start: Sum, choices: [Choice], limit: u8) -> Bool {
  every q: Question {
    if q.suits(start, choices, limit) { @answers(q, choices) }
  }
}

// The half's subsets are `start` plus any choices whose weights add up to the limit at most. A few
// that are just over it are listed too.
pub fn Half.new(start: Subset, choices: [Choice], limit: u8, hashing: Hashing) -> Half {
  require limit < too_heavy
  claim result.hashing == hashing
  claim result.stands_for(sum_of(start), choices, limit)

  var outer = all_parts(start, [], limit, hashing), inner_lines = choices.size
  while inner_lines > max_inner_lines or is_outer_cheaper(outer.size, inner_lines, hashing) {
    invariant are_placed(outer, hashing) and every part in outer { part.weight <= limit }
    invariant 0 <= inner_lines <= choices.size
      and are_parts_of(outer, sum_of(start), choices[inner_lines..], limit)

    inner_lines -= 1
    spec before = outer
    add_choice(edit outer, choices[inner_lines], limit, hashing)
    proof parts_gain_a_choice(outer, before, sum_of(start), choices[inner_lines..], 0, limit)
  }

  outer.sort_by(part => part.weight)
  inner = Inner.new(choices[..inner_lines], limit, hashing)
  prove are_parts_of(outer, sum_of(start), choices[inner_lines..], limit)
  half = Half { hashing, limit, inner, run_ends: List.filled(outer.size, 0), outer }
  prove every q: Question {
    if q.suits(sum_of(start), choices, limit) { half.answers(q, choices) }
  } by {
    half_answers_the_question(half, choices, inner_lines, q)
  }

  half
}

// Says whether it would save time to double the outer parts and halve the inner ones. An inner part
// is sorted once, while an outer one is visited for every slice.
fn is_outer_cheaper(outer_count: Int, inner_lines: Int, hashing: Hashing) -> Bool {
  outer_count * (Int(hashing.slice_count) + 6) < 2 << inner_lines
}

// Visits the hashes of the subsets in a slice, a chunk at a time so that they stay in the cache.
pub simd fn Half.each_chunk(edit self, slice: u32, edit chunk: Chunk, visit: fn(Chunk)) {
  require slice < @hashing.slice_count
  claim @lists_the_same_as(old self) and @is_at(slice)

  simd512.enable()
  spec layout = @layout()
  spec subsets = @subsets(slice)
  @slice = slice
  chunk.start = 0
  var size: Size = 0
  for i, outer in @outer {
    invariant has_hashes(chunk, size, subsets, @hashing)
      and chunk.start + size == layout.listed(slice, i).size

    proof run_is_in_place(layout, i, slice)
    proof runs_follow_each_other(layout, i, slice)
    spec start = layout.run_start(outer, slice)
    var at: Size = @run_start(outer)
    offset = outer.place.offset + u32(outer.place.slice > slice)
    heaviest = entry(u8(@limit - outer.weight), max_offset)
    prove every k, found in @inner.entries { (found <= heaviest) == layout.takes(outer, k) }
    loop {
      invariant has_hashes(chunk, size, subsets, @hashing)
        and start <= at <= start + layout.run(outer, slice).size
      invariant chunk.start + size == layout.listed(slice, i).size + at - start

      if size > chunk_size - row_size {
        chunk.size = size
        visit(chunk)
        chunk.start += size
        size = 0
      }

      count = hash_row(
        @inner.entries[at..at + row_size],
        heaviest,
        offset,
        @hashing.offset_count,
        edit chunk.hashes[size..size + row_size],
      )

      size += count
      if count < row_size { break }
      at += row_size
    }

    @run_ends[i] = chunk.start + size
  }

  chunk.size = size
  visit(chunk)
}

// Hashes a row of inner parts with an outer one's offset, and returns how many belong to the run.
inline fn hash_row(
  entries: [Entry],
  heaviest: Entry,
  offset: u32,
  offset_count: u32,
  edit hashes: [u32],
) -> Int {
  require entries.size == row_size, hashes.size == row_size, offset <= 1 << offset_bits
  claim 0 <= result <= row_size and every k in 0..result { entries[k] <= heaviest }
  claim result == row_size or entries[result] > heaviest
  claim every k in 0..row_size {
    hashes[k] == scatter(reduced((entries[k] & max_offset) +% offset, offset_count))
  }

  var past_the_run: u64 = 1 << row_size
  for vector in 0..row_size / vector_size {
    first = vector * vector_size
    var lanes = [u32(0); vector_size]
    for k in 0..vector_size { lanes[k] = entries[first + k] }
    past_the_run |= u64(masks.bitmask_x16(k => lanes[k] > heaviest)) << first
    for k in 0..vector_size {
      hashes[first + k] = scatter(reduced((lanes[k] & max_offset) + offset, offset_count))
    }
  }

  past_the_run.trailing_zeros()
}

// Spreads an offset over all 32 bits, however few offsets there are.
inline fn scatter(offset: u32) -> u32 { offset *% 0x9e37_79b1 }

// Where the inner parts begin that take this outer one to the slice.
inline fn Half.run_start(self, outer: Part) -> u32 {
  carry = Int(outer.place.slice > @slice)
  @inner.starts[Int(@slice) - outer.place.slice + carry * @inner.starts.size]
}

// Visits each hit's index, and the subset that it stands for. They're from the last slice, and in
// rising order.
pub inline fn Half.each_subset(self, hits: [Hit], visit: fn(Int, Subset)) {
  spec is_ready = @is_at(@slice) and are_rising(hits)
  var i = 0, start = 0, first = @run_start(@outer[0])
  for done, hit in hits {
    invariant 0 <= i < @outer.size and first == @run_start(@outer[i])
    invariant if is_ready {
      i >= 0
        and start == @layout().listed(@slice, i).size
        and (done == hits.size or start <= hits[done].position)
    }

    while @run_ends[i] <= hit.position {
      invariant 0 <= i < @outer.size and first == @run_start(@outer[i])
      invariant if is_ready {
        i >= 0 and start == @layout().listed(@slice, i).size and start <= hit.position
      }

      start = @run_ends[i]
      i += 1
      first = @run_start(@outer[i])
    }

    visit(done, @subset_in_run(i, first, hit.position - start))
  }
}

inline fn Half.subset_in_run(self, i: Int, first: u32, k: Int) -> Subset {
  spec position = @layout().listed(@slice, i).size + k
  require 0 <= i < @outer.size
  claim if @is_at(@slice)
      and first == @run_start(@outer[i])
      and k >= 0
      and position < @run_ends[i] {
    @subsets(@slice).get(position) == sum_of(result)
  }

  proof if @is_at(@slice) { run_is_in_place(@layout(), i, @slice) }
  proof runs_follow_each_other(@layout(), i, @slice)
  @outer[i].subset.plus(@inner.subset(first + k))
}
