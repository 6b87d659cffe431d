import ./helpers { lines_of, plain_subsets, totals_of }

test "each subset is in its own slice, once" (figures: List<(i32, i32)>, slice_count: u8) {
  lines = lines_of(figures.first_items(9).map(((units, cents)) => (Int(units), Int(cents))))
  start = Subset { totals: totals_of(3, -7) }
  hashing = Hashing.new([], slice_count % 8)
  half = Half.new(start, lines, hashing)
  var listed = List<Subset>()
  for slice in 0..hashing.slice_count {
    half.each_in_slice(slice, subset => {
      expect hashing.place(subset.totals).slice == slice
      listed.push(subset)
    })
  }

  expect listed.sorted_by(subset => subset.lines)
    == plain_subsets(lines).map(subset => start.plus(subset))
}
