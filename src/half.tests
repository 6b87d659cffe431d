import ./helpers { lines_of, plain_subsets, totals_of }

test "each subset that's within the limit is in its own slice, once" (
  figures: List<(i32, i32, u8)>,
  slice_count: u8,
  limit: u8,
) {
  lines = lines_of(figures.first_items(9).map(line => (Int(line.0), Int(line.1))))
  choices = List.filled_by(lines.size, i => Choice { subset: lines[i], weight: figures[i].2 / 2 })
  expect_all_listed(choices, limit % too_heavy, slice_count % 8)
}

test "a run may be several rows long" {
  lines = lines_of(List.filled_by(each(10, 14), i => (i, i * i)))
  expect_all_listed(lines.map(subset => Choice { subset, weight: 1 }), each(4, 14), 1)
}

fn expect_all_listed(choices: [Choice], limit: u8, slice_count: u32) {
  start = Subset { totals: totals_of(3, -7) }
  hashing = Hashing.new([], slice_count)
  var half = Half.new(start, choices, limit, hashing), listed = List<Subset>(), scratch = Chunk {}
  for slice in 0..hashing.slice_count {
    var hits = List<Hit>(), subsets = List<Subset>()
    half.each_chunk(slice, edit scratch, chunk => {
      for i, hash in chunk.hashes[..chunk.size] {
        hits.push(Hit { hash, position: u32(chunk.start + i) })
      }
    })

    half.each_subset(hits, (_, subset) => subsets.push(subset))
    for i, subset in subsets {
      place = hashing.place(subset.totals)
      expect place.slice == slice and hits[i].hash == scatter(place.offset)
    }

    listed += subsets
  }

  // An entry's weight is rounded down to a multiple of four.
  expect listed.all(subset => weight_of(subset, choices) <= Int(limit) + 3)
  listed.retain(subset => weight_of(subset, choices) <= limit)
  light = plain_subsets(choices.map(choice => choice.subset))
    .filter(subset => weight_of(subset, choices) <= limit)
  expect listed.sorted_by(subset => subset.lines) == light.map(subset => start.plus(subset))
}

fn weight_of(subset: Subset, choices: [Choice]) -> Int {
  choices.sum(choice => Int(choice.subset.lines & subset.lines != 0) * choice.weight)
}
