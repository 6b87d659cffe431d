import ./helpers { Small, lines_of, plain_subsets, totals_of }

fn expect_perfect(figures: [(Int, Int)], chosen: Int, error: Totals) {
  lines = lines_of(figures)
  subsets = plain_subsets(lines)
  declared = subsets[chosen % subsets.size].totals.plus(error)
  keyed = perfect_keys(lines.map(line => line.totals), declared) else panic("the keys are small")
  for subset in subsets {
    var key = 0
    for i, line_key in keyed.lines { key += Int((subset.lines >> i) & 1) * line_key }
    expect (key == keyed.declared) == (subset.totals == declared)
  }
}

test "only a match has the declaration's key, when values are rounded from one price" (
  quantities: List<i8>,
  price: u16,
  chosen: u8,
  error: (Small, Small),
) {
  figures = quantities.first_items(8).map(units => (Int(units), (Int(units) * price + 50) / 100))
  expect_perfect(figures, chosen, totals_of(error.0, error.1))
}

test "only a match has the declaration's key, whatever the prices" (
  figures: List<(Small, Small)>,
  chosen: u8,
  error: (Small, Small),
) {
  lines = figures.first_items(8).map(line => (Int(line.0), Int(line.1)))
  expect_perfect(lines, chosen, totals_of(error.0, error.1))
}

test "there are no keys for large amounts at different prices" {
  large = 99_999_999_999_999
  expect perfect_keys([totals_of(large, 1), totals_of(1, large)], totals_of(large, large)) is none
}
