import ./helpers { totals_of }

test "the place of a sum follows from the places of its parts" (
  a: (i32, i32),
  b: (i32, i32),
  slice_count: u8,
) {
  (first, second) = (totals_of(a.0, a.1), totals_of(b.0, b.1))
  hashing = Hashing.new([first, second], slice_count)
  expect hashing.add(hashing.place(first), hashing.place(second))
    == hashing.place(first.plus(second))
}

test "lines that are all multiples of the slice count get another count" {
  lines = List.filled_by(12, i => totals_of(15 * i, 45 * i))
  expect Hashing.new(lines, 15).slice_count == 17
}

test "a blind hashing takes two lines to zero, and still adds up" (
  figures: List<(i16, i16)>,
  slice_count: u8,
) {
  lines = figures.map(((units, cents)) => totals_of(units, cents))
  blind = find_blind(lines, slice_count % 16 + 1, 100) else return
  hashing = blind.hashing
  expect blind.unseen.map(i => hashing.place(lines[i])) == [Place {}, Place {}]
  for line in lines {
    expect hashing.add(hashing.place(line), hashing.place(line)) == hashing.place(line.plus(line))
  }
}

test "a hashing can be blind to two lines only if their prices differ" {
  one_price = List.filled_by(12, i => totals_of(i, 7 * i))
  expect find_blind(one_price, 3, 100) is none
  many_prices = List.filled_by(12, i => totals_of(i, 7 * i * i + 1))
  expect find_blind(many_prices, 3, 100) is not none
}
