// One half of the candidate lines, whose subsets are listed a slice at a time.
//
// A subset is an inner part, from the half's first lines, and an outer part from the rest. The
// inner parts are sorted by slice, so those that take an outer part to a given slice are side by
// side.
import masks
import cpu/simd512
import ./filter { block_size }
import ./hashing { Hashing, Place, reduced }
import ./line_sets { Subset }
import ./weights { Choice, too_heavy }

const max_inner_lines = 16

// There are enough inner parts to make the runs about this long.
const run_size = 24

// A run's hashes are worked out this many at a time. Those past its end are then written over.
const row_size = 32

type Part { subset: Subset, place: Place, weight: Int }

// Each choice adds a copy of the parts so far, less those that it takes over the limit.
fn all_parts(start: Subset, choices: [Choice], limit: u8, hashing: Hashing) -> List<Part> {
  var parts: List<Part> = [Part { subset: start, place: hashing.place(start.totals), weight: 0 }]
  for choice in choices {
    place = hashing.place(choice.subset.totals)
    for i in 0..parts.size {
      weight = parts[i].weight + choice.weight
      if weight > limit { continue }
      parts.push(Part {
        subset: parts[i].subset.plus(choice.subset),
        place: hashing.add(parts[i].place, place),
        weight,
      })
    }
  }

  parts
}

// An inner part is the sum of an item from each of two short lists.
type Pair { low: u8 = 0, high: u8 = 0 }

// The last three lists have an item for each part, in order of slice and then of weight. A gap
// that's too heavy follows each slice, and a row of them comes last, so that a whole row can be
// read from anywhere.
type Inner {
  low: List<Part>,
  high: List<Part>,
  starts: List<u32>,  // by slice
  pairs: List<Pair>,
  offsets: List<u32>,
  weights: List<u8>,
}

fn Inner.new(choices: [Choice], limit: u8, hashing: Hashing) -> Inner {
  low = all_parts(Subset {}, choices[..choices.size / 2], limit, hashing)
  high = all_parts(Subset {}, choices[choices.size / 2..], limit, hashing)
  by_weight = pairs_by_weight(low, high, limit)

  // This is a counting sort, which fills each slice from its end.
  var starts = List.filled(hashing.slice_count, u32(0))
  for pair in by_weight {
    starts[hashing.add(low[pair.low].place, high[pair.high].place).slice] += 1
  }

  for slice in 1..starts.size { starts[slice] += starts[slice - 1] + 1 }

  size = by_weight.size + starts.size + row_size
  var pairs = List.filled(size, Pair {})
  var offsets = List.filled(size, u32(0)), weights = List.filled(size, u8(too_heavy))
  for pair in reverse by_weight {
    place = hashing.add(low[pair.low].place, high[pair.high].place)
    at = starts[place.slice] - 1
    starts[place.slice] = at
    pairs[at] = pair
    offsets[at] = place.offset
    weights[at] = u8(low[pair.low].weight + high[pair.high].weight)
  }

  Inner { low, high, starts, pairs, offsets, weights }
}

// Returns the pairs that are within the limit, the lightest first, by a counting sort.
fn pairs_by_weight(low: [Part], high: [Part], limit: u8) -> List<Pair> {
  var starts = [u32(0); 2 * too_heavy]
  for a in high {
    for b in low { starts[a.weight + b.weight] += 1 }
  }

  for weight in 1..starts.size { starts[weight] += starts[weight - 1] }

  var pairs = List.filled(high.size * low.size, Pair {})
  for i, a in high {
    for j, b in low {
      edit start = starts[a.weight + b.weight]
      start -= 1
      pairs[start] = Pair { low: u8(j), high: u8(i) }
    }
  }

  pairs.truncate(starts[limit + 1])
  pairs
}

inline fn Inner.subset(self, at: Int) -> Subset {
  @low[@pairs[at].low].subset.plus(@high[@pairs[at].high].subset)
}

pub type Half { hashing: Hashing, limit: u8, inner: Inner, outer: List<Part> }

// The half's subsets are `start` plus any choices whose weights add up to the limit at most.
pub fn Half.new(start: Subset, choices: [Choice], limit: u8, hashing: Hashing) -> Half {
  require limit < too_heavy

  wanted = max((run_size * hashing.slice_count).bit_width(), choices.size / 2)
  inner_lines = min(min(wanted, max_inner_lines), choices.size)
  Half {
    hashing,
    limit,
    inner: Inner.new(choices[..inner_lines], limit, hashing),
    outer: all_parts(start, choices[inner_lines..], limit, hashing),
  }
}

// One outer part's subsets in a slice: where their hashes end, and where their inner parts do.
type Run { end: u32 = 0, inner_end: u32 = 0 }

// The hashes of a half's subsets in one slice.
pub type Listing { buffer: List<u32> = [], size: Size = 0, runs: List<Run> = [] }

pub fn Listing.new() -> Listing { Listing {} }

// The last block is filled out with hashes that stand for no subset.
pub fn Listing.hashes(self) -> [u32] { @buffer[..@size.round_up(block_size)] }

pub simd fn Half.list_slice(self, slice: u32, edit listing: Listing) {
  simd512.enable()
  listing.runs.grow_to(@outer.size, Run {})
  var size: Size = 0
  for i, outer in @outer {
    carry = u32(outer.place.slice > slice)
    needed = slice + carry * @hashing.slice_count - outer.place.slice
    offset = outer.place.offset + carry
    var at: Size = @inner.starts[needed]
    room = u8(@limit - outer.weight)
    loop {
      listing.buffer.grow_to(size + row_size + block_size, 0)
      hash_row(
        @inner.offsets[at..at + row_size],
        offset,
        @hashing.offset_count,
        edit listing.buffer[size..size + row_size],
      )
      weights = @inner.weights[at..at + row_size]
      count = masks.bitmask_x32(k => weights[k] > room).trailing_zeros()
      at += count
      size += count
      if count < row_size { break }
    }

    listing.runs[i] = Run { end: u32(size), inner_end: u32(at) }
  }

  listing.size = size
}

// The product spreads an offset over all 32 bits, however few offsets there are.
inline fn hash_row(offsets: [u32], added: u32, offset_count: u32, edit hashes: [u32]) {
  require offsets.size == row_size, hashes.size == row_size

  var row = [u32(0); row_size]
  for k in 0..row_size {
    row[k] = reduced(offsets[k] + added, offset_count) *% 0x9e37_79b1
  }

  for k in 0..row_size { hashes[k] = row[k] }
}

// Visits the subsets at these positions in the listing, which are in rising order, and their
// hashes.
pub inline fn Half.each_at(self, listing: Listing, positions: [u32], visit: fn(Subset, u32)) {
  var i = 0
  for position in positions {
    if position >= listing.size { return }
    while listing.runs[i].end <= position { i += 1 }
    run = listing.runs[i]
    inner = @inner.subset(run.inner_end - (run.end - position))
    visit(@outer[i].subset.plus(inner), listing.buffer[position])
  }
}
