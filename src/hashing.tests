import ./helpers { totals_of }

test "the place of a sum follows from the places of its parts" (
  a: (i32, i32),
  b: (i32, i32),
  slice_count: u8,
) {
  (first, second) = (totals_of(a.0, a.1), totals_of(b.0, b.1))
  hashing = Hashing.new([first, second], slice_count)
  expect hashing.add(hashing.place(first), hashing.place(second))
    == hashing.place(first.plus(second))
}

test "lines that are all multiples of the slice count get another count" {
  lines = List.filled_by(12, i => totals_of(15 * i, 45 * i))
  expect Hashing.new(lines, 15).slice_count == 17
}
