import ./helpers { lines_of, plain_subsets, totals_of }

test "no match is ruled out" (figures: List<(i32, i32)>, chosen: u8) {
  lines = lines_of(figures.first_items(8).map(((units, cents)) => (Int(units), Int(cents))))
  found = plain_subsets(lines)[Int(chosen) % (1 << lines.size)]
  weighed = weigh(lines, found.totals) else panic("there's a match")
  var rebuilt = weighed.start, weight = 0
  for choice in weighed.choices {
    if choice.subset.lines & (found.lines ^ weighed.start.lines) == 0 { continue }
    rebuilt = rebuilt.plus(choice.subset)
    weight += choice.weight
  }

  expect rebuilt == found and weight <= weighed.limit < too_heavy
}

test "a declaration beyond all the lines together is ruled out at once" {
  lines = lines_of([(5, 100), (7, 300), (9, 200)])
  expect weigh(lines, each(totals_of(30, 900), totals_of(-9, -300), totals_of(10, 900))) is none
}

test "a small declaration leaves few subsets, and so does one of nearly all the lines" {
  lines = lines_of(List.filled_by(40, i => (i + 1, i + 1)))
  units = each(60, 820 - 60)
  weighed = weigh(lines, totals_of(units, units)) else panic("there's a match")
  expect split(weighed.choices, weighed.limit).light_count < 1 << 12
}
