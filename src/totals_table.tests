import ./helpers { Small, totals_of }

fn TotalsTable.members(self, group: Group) -> List<Subset> {
  var members = List<Subset>(), next: Subset? = group.first
  while next is some(subset) {
    members.push(subset)
    next = @next_in_group(subset)
  }

  members
}

fn expect_same_as_map(lines: [Totals]) {
  stored = Half.new(lines)
  var model = Map<Totals, List<Subset>>()
  for subset in 0..stored.subset_count() {
    model.get_or_insert(stored.totals(Subset(subset)), []).push(Subset(subset))
  }

  built = TotalsTable.new(stored)
  for totals, subsets in model {
    var in_any: Subset = 0, in_all = Subset.max_value()
    for subset in subsets {
      in_any |= subset
      in_all &= subset
    }

    group = Group { first: subsets[0], size: subsets.size, varying: in_any & ~in_all }
    expect built.find(totals) == group
    expect built.members(group) == subsets
    for near in [totals.plus(totals_of(0, 1)), totals.plus(totals_of(1, 0))] {
      expect (built.find(near) is not none) == model.has(near)
    }
  }
}

test "it groups tied subsets as a Map does" (figures: List<(Small, Small)>) {
  expect_same_as_map(figures.first_items(9).map(((units, cents)) => totals_of(units, cents)))
}

test "it keeps different totals apart as a Map does" (figures: List<(i32, i32)>) {
  expect_same_as_map(figures.first_items(9).map(((units, cents)) => totals_of(units, cents)))
}

test "it tells totals apart by either figure when the table is as full as it gets" {
  (units, cents) = each((1, 0), (0, 1))
  expect_same_as_map(List.filled_by(14, i => totals_of(units * 3.pow(i), cents * 3.pow(i))))
}

test "the last bucket overflows into the first" {
  // Four lines get four buckets. Look for some that send too many of their 16 subsets to the last.
  for cents in 1..10_000 {
    lines = List.filled_by(4, i => totals_of(1 << i, cents))
    built = TotalsTable.new(Half.new(lines))
    if built.half.low.count(totals => built.home_bucket(hash_of(totals)) == 3) > bucket_size {
      expect_same_as_map(lines)
      return
    }
  }

  panic("no lines overflowed the last bucket")
}
