// One half of the candidate lines, whose subsets are listed a slice at a time.
//
// A subset is an inner part, from the half's first lines, and an outer part from the rest. The
// inner parts are sorted by slice, so those that take an outer part to a given slice are side by
// side.
import ./hashing { Hashing, Place }
import ./line_sets { Subset }

const max_inner_lines = 16

// There are enough inner parts to make the runs about this long.
const run_size = 24

type Part { subset: Subset = Subset {}, place: Place = Place {} }

// Each line doubles the list: first come the parts without it, and then the same ones with it.
fn all_parts(start: Subset, lines: [Subset], hashing: Hashing) -> List<Part> {
  var parts: List<Part> = [Part { subset: start, place: hashing.place(start.totals) }]
  for line in lines {
    place = hashing.place(line.totals)
    for i in 0..parts.size {
      parts.push(Part {
        subset: parts[i].subset.plus(line),
        place: hashing.add(parts[i].place, place),
      })
    }
  }

  parts
}

// The inner parts. Each is numbered by its lines, and is the sum of an item from two short lists.
type Inner {
  low_lines: Int,
  low: List<Part>,    // for each subset of the first `low_lines` lines
  high: List<Part>,   // for each subset of the rest
  starts: List<u32>,  // where each slice begins in `numbers`
  numbers: List<u16>,
}

fn Inner.new(lines: [Subset], hashing: Hashing) -> Inner {
  low_lines = lines.size / 2
  low = all_parts(Subset {}, lines[..low_lines], hashing)
  high = all_parts(Subset {}, lines[low_lines..], hashing)

  // This is a counting sort, which fills each slice from its end.
  var starts = List.filled(hashing.slice_count + 1, u32(0))
  for a in high {
    for b in low { starts[hashing.add(a.place, b.place).slice] += 1 }
  }

  for slice in 1..starts.size { starts[slice] += starts[slice - 1] }
  var numbers = List.filled(high.size * low.size, u16(0))
  for i, a in high {
    for j, b in low {
      edit start = starts[hashing.add(a.place, b.place).slice]
      start -= 1
      numbers[start] = u16(i * low.size + j)
    }
  }

  Inner { low_lines, low, high, starts, numbers }
}

inline fn Inner.subset(self, at: Int) -> Subset {
  number = Int(@numbers[at])
  @high[number >> @low_lines].subset.plus(@low[number & (@low.size - 1)].subset)
}

pub type Half { hashing: Hashing, inner: Inner, outer: List<Part> }

// The half's subsets are `start` plus any of the lines.
pub fn Half.new(start: Subset, lines: [Subset], hashing: Hashing) -> Half {
  wanted = max((run_size * hashing.slice_count).bit_width(), lines.size / 2)
  inner_lines = min(min(wanted, max_inner_lines), lines.size)
  Half {
    hashing,
    inner: Inner.new(lines[..inner_lines], hashing),
    outer: all_parts(start, lines[inner_lines..], hashing),
  }
}

pub inline fn Half.each_in_slice(self, slice: u32, visit: fn(Subset)) {
  for outer in @outer {
    needed = (slice + @hashing.slice_count - outer.place.slice) % @hashing.slice_count
    for at in @inner.starts[needed]..@inner.starts[needed + 1] {
      visit(outer.subset.plus(@inner.subset(at)))
    }
  }
}
