import ./helpers { lines_of, plain_subsets, totals_of }

test "each subset that's within the limit is in its own slice, once" (
  figures: List<(i32, i32, u8)>,
  slice_count: u8,
  spare: u8,
) {
  lines = lines_of(figures.first_items(9).map(line => (Int(line.0), Int(line.1))))
  choices = List.filled_by(lines.size, i => Choice { subset: lines[i], weight: figures[i].2 / 2 })
  expect_all_listed(choices, too_heavy - max(spare, 1), slice_count % 8)
}

test "a run may be several rows long" {
  lines = lines_of(List.filled_by(each(10, 14), i => (i, i * i)))
  expect_all_listed(lines.map(subset => Choice { subset, weight: 1 }), each(4, 14), 1)
}

fn expect_all_listed(choices: [Choice], limit: u8, slice_count: u32) {
  start = Subset { totals: totals_of(3, -7) }
  hashing = Hashing.new([], slice_count)
  half = Half.new(start, choices, limit, hashing)
  var listed = List<Subset>(), listing = Listing.new()
  for slice in 0..hashing.slice_count {
    half.list_slice(slice, edit listing)
    half.each_at(listing, List.filled_by(listing.hashes().size, i => u32(i)), (subset, hash) => {
      place = hashing.place(subset.totals)
      expect place.slice == slice and hash == place.offset *% 0x9e37_79b1
      listed.push(subset)
    })
  }

  light = plain_subsets(choices.map(choice => choice.subset)).filter(subset => {
    choices.sum(choice => Int(choice.subset.lines & subset.lines != 0) * choice.weight) <= limit
  })

  expect listed.sorted_by(subset => subset.lines) == light.map(subset => start.plus(subset))
}
