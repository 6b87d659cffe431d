// One half of the candidate lines, whose subsets are listed a slice at a time.
//
// A subset is an inner part, from the half's first lines, and an outer part from the rest. The
// inner parts are sorted by slice, so those that take an outer part to a given slice are side by
// side.
import cpu/simd512
import ./filter { block_size }
import ./hashing { Hashing, Place, reduced }
import ./line_sets { Subset }

const max_inner_lines = 16

// There are enough inner parts to make the runs about this long.
const run_size = 24

// A run's hashes are worked out this many at a time. Those past its end are then written over.
const row_size = 32

type Part { subset: Subset = Subset {}, place: Place = Place {} }

// Each line doubles the list: first come the parts without it, and then the same ones with it.
fn all_parts(start: Subset, lines: [Subset], hashing: Hashing) -> List<Part> {
  var parts: List<Part> = [Part { subset: start, place: hashing.place(start.totals) }]
  for line in lines {
    place = hashing.place(line.totals)
    for i in 0..parts.size {
      parts.push(Part {
        subset: parts[i].subset.plus(line),
        place: hashing.add(parts[i].place, place),
      })
    }
  }

  parts
}

// The inner parts. Each is numbered by its lines, and is the sum of an item from two short lists.
type Inner {
  low_lines: Int,
  low: List<Part>,    // for each subset of the first `low_lines` lines
  high: List<Part>,   // for each subset of the rest
  starts: List<u32>,  // where each slice begins in `numbers`
  numbers: List<u16>,
  offsets: List<u32>,  // with a spare row, so that a whole one can be read from anywhere
}

fn Inner.new(lines: [Subset], hashing: Hashing) -> Inner {
  low_lines = lines.size / 2
  low = all_parts(Subset {}, lines[..low_lines], hashing)
  high = all_parts(Subset {}, lines[low_lines..], hashing)

  // This is a counting sort, which fills each slice from its end.
  var starts = List.filled(hashing.slice_count + 1, u32(0))
  for a in high {
    for b in low { starts[hashing.add(a.place, b.place).slice] += 1 }
  }

  for slice in 1..starts.size { starts[slice] += starts[slice - 1] }
  var numbers = List.filled(high.size * low.size, u16(0))
  var offsets = List.filled(numbers.size + row_size, u32(0))
  for i, a in high {
    for j, b in low {
      place = hashing.add(a.place, b.place)
      edit start = starts[place.slice]
      start -= 1
      numbers[start] = u16(i * low.size + j)
      offsets[start] = place.offset
    }
  }

  Inner { low_lines, low, high, starts, numbers, offsets }
}

inline fn Inner.subset(self, at: Int) -> Subset {
  number = Int(@numbers[at])
  @high[number >> @low_lines].subset.plus(@low[number & (@low.size - 1)].subset)
}

pub type Half { hashing: Hashing, inner: Inner, outer: List<Part> }

// The half's subsets are `start` plus any of the lines.
pub fn Half.new(start: Subset, lines: [Subset], hashing: Hashing) -> Half {
  wanted = max((run_size * hashing.slice_count).bit_width(), lines.size / 2)
  inner_lines = min(min(wanted, max_inner_lines), lines.size)
  Half {
    hashing,
    inner: Inner.new(lines[..inner_lines], hashing),
    outer: all_parts(start, lines[inner_lines..], hashing),
  }
}

// One outer part's subsets in a slice: where their hashes end, and where their inner parts do.
type Run { end: u32 = 0, inner_end: u32 = 0 }

// The hashes of a half's subsets in one slice.
pub type Listing { buffer: List<u32> = [], size: Size = 0, runs: List<Run> = [] }

pub fn Listing.new() -> Listing { Listing {} }

// The last block is filled out with hashes that stand for no subset.
pub fn Listing.hashes(self) -> [u32] { @buffer[..@size.round_up(block_size)] }

pub simd fn Half.list_slice(self, slice: u32, edit listing: Listing) {
  simd512.enable()
  listing.runs.grow_to(@outer.size, Run {})
  var size: Size = 0
  for i, outer in @outer {
    carry = u32(outer.place.slice > slice)
    needed = slice + carry * @hashing.slice_count - outer.place.slice
    offset = outer.place.offset + carry
    var at: Size = @inner.starts[needed]
    end = @inner.starts[needed + 1]
    loop {
      listing.buffer.grow_to(size + row_size + block_size, 0)
      hash_row(
        @inner.offsets[at..at + row_size],
        offset,
        @hashing.offset_count,
        edit listing.buffer[size..size + row_size],
      )
      count = min(end - at, row_size)
      at += count
      size += count
      if count < row_size { break }
    }

    listing.runs[i] = Run { end: u32(size), inner_end: u32(at) }
  }

  listing.size = size
}

// The product spreads an offset over all 32 bits, however few offsets there are.
inline fn hash_row(offsets: [u32], added: u32, offset_count: u32, edit hashes: [u32]) {
  require offsets.size == row_size, hashes.size == row_size

  var row = [u32(0); row_size]
  for k in 0..row_size {
    row[k] = reduced(offsets[k] + added, offset_count) *% 0x9e37_79b1
  }

  for k in 0..row_size { hashes[k] = row[k] }
}

// Visits the subsets at these positions in the listing, which are in rising order, and their
// hashes.
pub inline fn Half.each_at(self, listing: Listing, positions: [u32], visit: fn(Subset, u32)) {
  var i = 0
  for position in positions {
    if position >= listing.size { return }
    while listing.runs[i].end <= position { i += 1 }
    run = listing.runs[i]
    inner = @inner.subset(run.inner_end - (run.end - position))
    visit(@outer[i].subset.plus(inner), listing.buffer[position])
  }
}
