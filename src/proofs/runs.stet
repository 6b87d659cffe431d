// What a half lists for each slice, and why each outer part's run is where the code looks for it.
part of half

// The fields of a half that never change.
spec data Layout { hashing: Hashing, limit: u8, inner: Inner, outer: List<Part> }

spec fn Half.layout(self) -> Layout {
  Layout { hashing: @hashing, limit: @limit, inner: @inner, outer: @outer }
}

spec fn Layout.sum(self, outer: Part, pair: Pair) -> Sum {
  sum_of(outer.subset).plus(@inner.grid().sum(pair))
}

// Rounding both weights down to quarters only lets more pairs in.
spec fn Layout.is_light(self, outer: Part, pair: Pair) -> Bool {
  @inner.grid().weight(pair) / 4 <= (@limit - outer.weight) / 4
}

spec fn Layout.run(self, outer: Part, slice: Int) -> [Pair] {
  opaque

  @inner.by_weight.filter(
    pair => @hashing.slice_of(@sum(outer, pair)) == slice and @is_light(outer, pair)
  )
}

// The subsets that the first outer parts have in the slice, in the order that they're hashed.
spec fn Layout.listed(self, slice: Int, outer_count: Int) -> [Sum] {
  if not (0 < outer_count <= @outer.size) { return [] }

  outer = @outer[outer_count - 1]
  @listed(slice, outer_count - 1) + @run(outer, slice).map(pair => @sum(outer, pair))
}

spec fn Layout.is_valid(self) -> Bool {
  opaque

  @limit < too_heavy
    and @inner.is_sorted(@limit, @hashing)
    and are_placed(@outer, @hashing)
    and every part in @outer { part.weight <= @limit }
}

spec fn Layout.inner_slice(self, outer: Part, slice: Int) -> Int {
  slice - outer.place.slice + if outer.place.slice > slice { @inner.starts.size } else { 0 }
}

spec fn Layout.run_start(self, outer: Part, slice: Int) -> Int {
  @inner.starts.get(@inner_slice(outer, slice)) else 0
}

// The entry is light enough for the outer part's run.
spec fn Layout.takes(self, outer: Part, at: Int) -> Bool {
  @inner.entries.get(at) is some(found) and found >> offset_bits <= (@limit - outer.weight) / 4
}

proof fn filters_combine(layout: Layout, pairs: [Pair], outer: Part, slice: Int) {
  spec grid = layout.inner.grid()

  require every pair in pairs {
    (layout.hashing.slice_of(layout.sum(outer, pair)) == slice)
      == (layout.hashing.slice_of(grid.sum(pair)) == layout.inner_slice(outer, slice))
  }

  claim grid.in_slice(pairs, layout.hashing, layout.inner_slice(outer, slice))
      .filter(pair => layout.is_light(outer, pair))
    == pairs.filter(
      pair => layout.hashing.slice_of(layout.sum(outer, pair)) == slice
        and layout.is_light(outer, pair)
    )

  if not pairs.is_empty() {
    filters_combine(layout, pairs[..pairs.size - 1], outer, slice)
  }
}

proof fn light_pairs_are_a_prefix(grid: Grid, pairs: [Pair], quarters: Int) {
  spec light = pairs.filter(pair => grid.weight(pair) / 4 <= quarters)

  require grid.is_rising(pairs)

  claim light == pairs[..light.size]
    and every k, pair in pairs { (k < light.size) == (grid.weight(pair) / 4 <= quarters) }

  if not pairs.is_empty() {
    light_pairs_are_a_prefix(grid, pairs[..pairs.size - 1], quarters)
  }
}

proof fn run_is_in_place(layout: Layout, i: Int, slice: Int) {
  spec outer = layout.outer[i]
  spec run = layout.run(outer, slice)
  spec start = layout.run_start(outer, slice)

  require layout.is_valid(), 0 <= i < layout.outer.size, 0 <= slice < layout.hashing.slice_count

  claim start + run.size < min(layout.inner.pairs.size, layout.inner.entries.size)
    and not layout.takes(outer, start + run.size)
  claim every at in start..start + run.size {
    layout.inner.pairs[at] == run[at - start] and layout.takes(outer, at)
  }

  claim every at in start..start + run.size {
    sum = (layout.inner.entries[at] & max_offset)
      + outer.place.offset
      + Int(outer.place.slice > slice)
    layout.hashing.offset_of(layout.sum(outer, run[at - start]))
      == if sum < layout.hashing.offset_count { sum } else { sum - layout.hashing.offset_count }
  }

  (grid, hashing) = (layout.inner.grid(), layout.hashing)
  in_slice = grid.in_slice(layout.inner.by_weight, hashing, layout.inner_slice(outer, slice))
  prove every pair: Pair {
    inner = grid.sum(pair)
    sum = hashing.offset_of(inner) + outer.place.offset + Int(outer.place.slice > slice)
    is_in_slice = hashing.slice_of(layout.sum(outer, pair)) == slice
    0 <= hashing.offset_of(inner) < hashing.offset_count
      and is_in_slice == (hashing.slice_of(inner) == layout.inner_slice(outer, slice))
      and if is_in_slice {
        hashing.offset_of(layout.sum(outer, pair))
          == if sum < hashing.offset_count { sum } else { sum - hashing.offset_count }
      }
  } by {
    places_add_up(hashing, sum_of(outer.subset), grid.sum(pair))
  }

  filters_combine(layout, layout.inner.by_weight, outer, slice)
  prove run == in_slice.filter(pair => grid.weight(pair) / 4 <= (layout.limit - outer.weight) / 4)
  prove grid.is_laid_out(in_slice, hashing, layout.inner.pairs, layout.inner.entries, start)
  light_pairs_are_a_prefix(grid, in_slice, (layout.limit - outer.weight) / 4)
}

proof fn runs_follow_each_other(layout: Layout, i: Int, slice: Int) {
  spec all = layout.listed(slice, layout.outer.size)
  spec start = layout.listed(slice, i).size
  spec run = layout.run(layout.outer[i], slice)

  require 0 <= i < layout.outer.size
  decreases layout.outer.size - i

  claim layout.listed(slice, i + 1).is_prefix_of(all)
    and layout.listed(slice, i + 1).size == start + run.size
  claim every position in start..start + run.size {
    all[position] == layout.sum(layout.outer[i], run[position - start])
  }

  if i + 1 < layout.outer.size { runs_follow_each_other(layout, i + 1, slice) }
}
