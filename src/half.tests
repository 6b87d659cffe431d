import ./helpers { totals_of }

test "a subset's totals are those of its lines" (figures: List<(i32, i32)>) {
  lines = figures.first_items(9).map(((units, cents)) => totals_of(units, cents))
  half = Half.new(lines)
  for subset in 0..half.subset_count() {
    var expected = Totals {}
    for i, line in lines {
      if (subset >> i) & 1 == 0 { continue }
      expected.quantity += line.quantity
      expected.value += line.value
    }

    expect half.totals(Subset(subset)) == expected
  }
}

test "a half with no lines still has the empty subset" {
  half = Half.new([])
  expect half.subset_count() == 1 and half.totals(0) == Totals {}
}
