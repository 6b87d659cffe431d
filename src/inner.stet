// A half's inner parts, sorted by slice and then by weight.
part of half

// All that's needed to hash an inner part: a quarter of its weight, and below that its offset.
type Entry = u32

const max_offset: Offset = (1 << offset_bits) - 1
const gap = entry(too_heavy, 0)

inline fn entry(weight: u8, offset: Offset) -> Entry { (u32(weight / 4) << offset_bits) | offset }

// An inner part is the sum of an item from each of two short lists.
type Pair { low: u8 = 0, high: u8 = 0 }

// The last two lists have an item for each part, in order of slice and then of weight. A gap
// that's too heavy follows each slice, and a row of them comes last, so that a whole row can be
// read from anywhere.
type Inner {
  low: List<Part>,
  high: List<Part>,
  starts: List<u32>,  // by slice
  pairs: List<Pair>,
  entries: List<Entry>,
  by_weight: ProofOnly<List<Pair>>,
}

fn Inner.new(choices: [Choice], limit: u8, hashing: Hashing) -> Inner {
  claim result.is_sorted(limit, hashing) and result.grid().stands_for(choices, limit)

  low = all_parts(Subset {}, choices[..choices.size / 2], limit, hashing)
  high = all_parts(Subset {}, choices[choices.size / 2..], limit, hashing)
  by_weight = pairs_by_weight(low, high, limit)

  // This is a counting sort, which fills each slice from its end.
  var starts = List.filled(hashing.slice_count, u32(0))
  spec grid = Grid { low, high }
  for i, pair in by_weight {
    invariant every slice, start in starts {
      start == grid.in_slice(by_weight[..i], hashing, slice).size
    }

    starts[hashing.add(low[pair.low].place, high[pair.high].place).slice] += 1
  }

  proof slices_follow_each_other(grid, by_weight, hashing)
  for slice in 1..starts.size {
    invariant every k, start in starts {
      start
        == if k < slice {
          grid.slice_end(by_weight, hashing, k)
        } else {
          grid.in_slice(by_weight, hashing, k).size
        }
    }

    starts[slice] += starts[slice - 1] + 1
  }

  size = by_weight.size + starts.size + row_size
  var pairs = List.filled(size, Pair {})
  var entries = List.filled(size, gap)
  for i, pair in reverse by_weight {
    invariant every slice, start in starts {
      done = grid.in_slice(by_weight[i..], hashing, slice)
      start + done.size == grid.slice_end(by_weight, hashing, slice)
        and grid.is_laid_out(done, hashing, pairs, entries, start)
    }

    place = hashing.add(low[pair.low].place, high[pair.high].place)
    at = starts[place.slice] - 1
    prove hashing.is_place_of(place, grid.sum(pair))
    prove every slice in 0..starts.size {
      grid.in_slice(by_weight[i..], hashing, slice)
        == (if slice == place.slice { [pair] } else { [] })
          + grid.in_slice(by_weight[i + 1..], hashing, slice)
    }

    prove grid.slice_end(by_weight, hashing, place.slice - 1) < at
    starts[place.slice] = at
    pairs[at] = pair
    entries[at] = entry(u8(low[pair.low].weight + high[pair.high].weight), place.offset)
  }

  Inner { low, high, starts, pairs, entries, by_weight: proof_only(by_weight) }
}

// Returns the pairs that are within the limit, the lightest first, by a counting sort.
fn pairs_by_weight(low: [Part], high: [Part], limit: u8) -> List<Pair> {
  spec grid = Grid { low, high }
  require low.size <= 256, high.size <= 256  // A pair has a byte for each.
  claim grid.is_listed_by_weight(result, limit)

  var starts = [u32(0); 2 * too_heavy]
  for i, a in high {
    for j, b in low {
      invariant every weight, start in starts {
        start == grid.count_at(grid.pairs_before(i, j), weight)
      }

      starts[Int(a.weight) + b.weight] += 1
    }
  }

  proof weights_follow_each_other(grid)
  for weight in 1..starts.size {
    invariant every k, start in starts {
      start == if k < weight { grid.weight_end(k) } else { grid.count_at(grid.pairs(), k) }
    }

    starts[weight] += starts[weight - 1]
  }

  proof pairs_fill_the_grid(grid, high.size, 0)
  var pairs = List.filled(high.size * low.size, Pair {})
  for i, a in high {
    invariant grid.is_partly_sorted(pairs, starts, grid.pairs_before(i, 0))

    for j, b in low {
      pair = Pair { low: u8(j), high: u8(i) }
      proof earlier_pairs_come_first(grid, i, j + 1)
      proof if grid.weight(pair) < starts.size and starts[grid.weight(pair)] > 0 {
        next_pair_has_room(grid, pairs, starts, grid.pairs_before(i, j), pair)
      }

      edit start = starts[Int(a.weight) + b.weight]
      start -= 1
      pairs[start] = pair
    }
  }

  proof light_pairs_come_first(grid, pairs, starts, limit)
  pairs.truncate(starts[limit + 1])
  pairs
}

inline fn Inner.subset(self, at: Int) -> Subset {
  @low[@pairs[at].low].subset.plus(@high[@pairs[at].high].subset)
}
