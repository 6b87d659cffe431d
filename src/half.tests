import ./helpers { lines_of, plain_subsets, totals_of }

test "each subset is in its own slice, once" (figures: List<(i32, i32)>, slice_count: u8) {
  lines = lines_of(figures.first_items(9).map(((units, cents)) => (Int(units), Int(cents))))
  start = Subset { totals: totals_of(3, -7) }
  hashing = Hashing.new([], slice_count % 8)
  half = Half.new(start, lines, hashing)
  var listed = List<Subset>(), listing = Listing.new()
  for slice in 0..hashing.slice_count {
    half.list_slice(slice, edit listing)
    half.each_at(listing, List.filled_by(listing.hashes().size, i => u32(i)), (subset, hash) => {
      place = hashing.place(subset.totals)
      expect place.slice == slice and hash == place.offset *% 0x9e37_79b1
      listed.push(subset)
    })
  }

  expect listed.sorted_by(subset => subset.lines)
    == plain_subsets(lines).map(subset => start.plus(subset))
}
