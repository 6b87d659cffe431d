import ./helpers { lines_of, totals_of }

test "lines at very different prices are left to the search by slices" {
  lines = lines_of(List.filled_by(12, i => (1000 + i, 77_777 * i * i)))
  expect search(lines, lines[2].plus(lines[7]).plus(lines[9]).totals, Tuning {}) is none
}

test "counts that outgrow a narrow table are still exact" {
  // Only the second and third lines add up to 70,001. Each line of zeros doubles the matches.
  zeros = each(14, 20, 40)
  sizes = [20_000, 30_000, 40_001, 60_000].list() + List.filled(zeros, 0)
  lines = lines_of(sizes.map(cents => (0, cents)))
  expect search(lines, totals_of(0, 70_001), Tuning {})
    == Summary { count: 1 << zeros, in_every: 0b0110, in_any: (LineSet(16) << zeros) - 0b1010 }
}
