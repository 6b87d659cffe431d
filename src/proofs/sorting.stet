// Why the two counting sorts keep each inner part, once.
part of half

// The two lists that a pair chooses from.
spec data Grid { low: List<Part>, high: List<Part> }

spec fn Grid.has(self, pair: Pair) -> Bool { pair.low < @low.size and pair.high < @high.size }

spec fn Grid.weight(self, pair: Pair) -> Int {
  if @has(pair) { @low[pair.low].weight + @high[pair.high].weight } else { 0 }
}

spec fn Grid.sum(self, pair: Pair) -> Sum {
  if @has(pair) {
    sum_of(@low[pair.low].subset).plus(sum_of(@high[pair.high].subset))
  } else {
    Sum {}
  }
}

// The pairs of the first high parts, and those of the next one with the first low parts.
spec fn Grid.pairs_before(self, high: Int, low: Int) -> [Pair] {
  decreases (max(high, 0), max(low, 0))

  if low > 0 {
    return @pairs_before(high, low - 1) + [Pair { low: u8.wrap(low - 1), high: u8.wrap(high) }]
  }

  if high > 0 { @pairs_before(high - 1, @low.size) } else { [] }
}

spec fn Grid.pairs(self) -> [Pair] { @pairs_before(@high.size, 0) }

// Each pair that's within the limit is there once, the lightest first.
spec fn Grid.is_listed_by_weight(self, pairs: [Pair], limit: u8) -> Bool {
  is_permutation(pairs, @pairs().filter(pair => @weight(pair) <= limit)) and @is_rising(pairs)
}

spec fn Grid.is_rising(self, pairs: [Pair]) -> Bool {
  every j in 0..pairs.size {
    every i in 0..j { @weight(pairs[i]) <= @weight(pairs[j]) }
  }
}

spec fn Grid.count_at(self, pairs: [Pair], weight: Int) -> Int {
  pairs.count(pair => @weight(pair) == weight)
}

// Where the pairs of this weight end, once they're sorted.
spec fn Grid.weight_end(self, weight: Int) -> Int {
  @pairs().count(pair => @weight(pair) <= weight)
}

// The pairs that are done are at the ends of their weights' places, and the other places are blank.
spec fn Grid.is_partly_sorted(self, pairs: [Pair], starts: [u32], done: [Pair]) -> Bool {
  pairs.size == @pairs().size
    and (every weight, start in starts { start == @weight_end(weight) - @count_at(done, weight) })
    and (every weight, start in starts {
      every at in @weight_end(weight - 1)..@weight_end(weight) {
        if at < start { pairs[at] == Pair {} } else { @weight(pairs[at]) == weight }
      }
    })
    and every pair: Pair {
      pairs.count_of(pair)
        == done.count_of(pair) + if pair == Pair {} { pairs.size - done.size } else { 0 }
    }
}

proof fn earlier_pairs_come_first(grid: Grid, high: Int, low: Int) {
  require 0 <= high < grid.high.size, 0 <= low <= grid.low.size
  decreases (grid.high.size - high, grid.low.size - low)
  claim grid.pairs_before(high, low).is_prefix_of(grid.pairs())

  if low < grid.low.size { earlier_pairs_come_first(grid, high, low + 1) }
  if high + 1 < grid.high.size { earlier_pairs_come_first(grid, high + 1, 0) }
}

proof fn pairs_fill_the_grid(grid: Grid, high: Int, low: Int) {
  require 0 <= high <= grid.high.size, 0 <= low <= grid.low.size, low == 0 or high < grid.high.size
  decreases (high, low)
  claim grid.pairs_before(high, low).size == high * grid.low.size + low
  claim every pair in grid.pairs_before(high, low) { grid.has(pair) }

  if low > 0 { pairs_fill_the_grid(grid, high, low - 1) }
  if high > 0 { pairs_fill_the_grid(grid, high - 1, grid.low.size) }
}

proof fn weights_follow_each_other(grid: Grid) {
  claim grid.weight_end(-1) == 0
  claim every weight in 0..2 * too_heavy {
    grid.weight_end(weight) == grid.weight_end(weight - 1) + grid.count_at(grid.pairs(), weight)
  }

  claim every b in -1..2 * too_heavy {
    every a in -1..b { grid.weight_end(a) <= grid.weight_end(b) }
  }
}

proof fn next_pair_has_room(grid: Grid, pairs: [Pair], starts: [u32], done: [Pair], next: Pair) {
  spec weight = grid.weight(next)

  require starts.size == 2 * too_heavy, weight < starts.size, starts[weight] > 0
  require grid.is_partly_sorted(pairs, starts, done), (done + [next]).is_prefix_of(grid.pairs())

  claim grid.is_partly_sorted(
    pairs.with_item_at(starts[weight] - 1, next),
    starts.with_item_at(weight, u32(starts[weight] - 1)),
    done + [next],
  )

  weights_follow_each_other(grid)
  prove grid.count_at(done + [next], weight) <= grid.count_at(grid.pairs(), weight)
  prove pairs[starts[weight] - 1] == Pair {}
}

proof fn light_pairs_come_first(grid: Grid, pairs: [Pair], starts: [u32], limit: u8) {
  require starts.size == 2 * too_heavy, grid.is_partly_sorted(pairs, starts, grid.pairs())
  claim starts[limit + 1] <= pairs.size
    and grid.is_listed_by_weight(pairs[..starts[limit + 1]], limit)

  weights_follow_each_other(grid)
  prove every weight in -1..limit + 1 {
    every at in 0..grid.weight_end(weight) {
      grid.weight(pairs[at]) <= weight
        and grid.weight_end(grid.weight(pairs[at]) - 1)
          <= at
          < grid.weight_end(grid.weight(pairs[at]))
    }
  }

  end = grid.weight_end(limit)
  prove is_permutation(pairs, grid.pairs())
  prove pairs[..end].filter(pair => grid.weight(pair) <= limit) == pairs[..end]
  prove pairs[end..].count(pair => grid.weight(pair) <= limit) == 0
  prove pairs.filter(pair => grid.weight(pair) <= limit) == pairs[..end]
}

spec fn Grid.in_slice(self, pairs: [Pair], hashing: Hashing, slice: Int) -> [Pair] {
  pairs.filter(pair => hashing.slice_of(@sum(pair)) == slice)
}

// Where the gap after this slice is.
spec fn Grid.slice_end(self, pairs: [Pair], hashing: Hashing, slice: Int) -> Int {
  pairs.count(pair => 0 <= hashing.slice_of(@sum(pair)) <= slice) + slice
}

spec fn Grid.is_entry_of(self, found: Entry, pair: Pair, hashing: Hashing) -> Bool {
  found >> offset_bits == @weight(pair) / 4 and found & max_offset == hashing.offset_of(@sum(pair))
}

// These pairs and their entries are at `start`, and a gap follows them.
spec fn Grid.is_laid_out(
  self,
  run: [Pair],
  hashing: Hashing,
  pairs: [Pair],
  entries: [Entry],
  start: Int,
) -> Bool {
  0 <= start
    and start + run.size < min(pairs.size, entries.size)
    and entries[start + run.size] == gap
    and every at in start..start + run.size {
      pairs[at] == run[at - start] and @is_entry_of(entries[at], pairs[at], hashing)
    }
}

proof fn slices_follow_each_other(grid: Grid, pairs: [Pair], hashing: Hashing) {
  claim grid.slice_end(pairs, hashing, -1) == -1
  claim every slice in 0..Int(hashing.slice_count) {
    grid.slice_end(pairs, hashing, slice)
      == grid.slice_end(pairs, hashing, slice - 1) + 1 + grid.in_slice(pairs, hashing, slice).size
  }

  claim every b in -1..Int(hashing.slice_count) {
    every a in -1..b {
      grid.slice_end(pairs, hashing, a) < grid.slice_end(pairs, hashing, b)
    }
  }
}

spec fn Inner.grid(self) -> Grid { Grid { low: @low, high: @high } }

spec fn Inner.is_sorted(self, limit: u8, hashing: Hashing) -> Bool {
  @grid().is_listed_by_weight(@by_weight, limit)
    and @starts.size == hashing.slice_count
    and every slice, start in @starts {
      @grid()
        .is_laid_out(@grid().in_slice(@by_weight, hashing, slice), hashing, @pairs, @entries, start)
    }
}
