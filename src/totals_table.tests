import ./helpers { Small, lines_of, plain_subsets, totals_of }

fn table_of(subsets: [Subset], max_members: Int) -> TotalsTable {
  var built = TotalsTable.new(max_members)
  for subset in subsets { built.insert(subset) }
  built
}

fn key_of(subset: Subset) -> GroupKey { GroupKey { totals: subset.totals, size: subset.size } }

fn expect_same_as_map(subsets: [Subset]) {
  model = subsets.group_by(key_of)
  built = table_of(subsets, subsets.size)
  for key, tied in model {
    var in_any: LineSet = 0, in_every = LineSet.max_value(), members = List<LineSet>()
    for subset in tied {
      in_any |= subset.lines
      in_every &= subset.lines
    }

    group = built.find(key) else panic("the key wasn't stored")
    expect group.summary == Summary { count: tied.size, in_every, in_any }
    built.each_member(group, member => members.push(member))
    expect members.reversed() == tied.map(subset => subset.lines)
    for (units, cents, size) in [(1, 0, 0), (0, 1, 0), (0, 0, 1)] {
      near = GroupKey { totals: key.totals.plus(totals_of(units, cents)), size: key.size + size }
      expect (built.find(near) is not none) == model.has(near)
    }
  }
}

test "it groups tied subsets as a Map does" (figures: List<(Small, Small)>) {
  lines = lines_of(figures.first_items(9).map(((units, cents)) => (Int(units), Int(cents))))
  expect_same_as_map(plain_subsets(lines))
}

test "it keeps sizes apart, and takes together those that are small enough" {
  lines = lines_of([(1, 1), (1, 1), (2, 2), (0, 0)]).map(line => Subset { ..line, size: 1 })
  expect_same_as_map(plain_subsets(lines))

  built = table_of(plain_subsets(lines), 1)
  expect built.summary_within(totals_of(2, 2), each(-1, 0)) == Summary {}
  expect built.summary_within(totals_of(2, 2), 1) == Summary.of(0b100)
  expect built.summary_within(totals_of(2, 2), 2) == Summary { count: 3, in_any: 0b1111 }
  expect built.summary_within(totals_of(2, 2), each(3, 48)) == Summary { count: 4, in_any: 0b1111 }
}

test "it keeps different totals apart as a Map does" (figures: List<(i32, i32)>) {
  lines = lines_of(figures.first_items(9).map(((units, cents)) => (Int(units), Int(cents))))
  expect_same_as_map(plain_subsets(lines))
}

test "it tells totals apart by either figure when the table is as full as it gets" {
  (units, cents) = each((1, 0), (0, 1))
  lines = lines_of(List.filled_by(14, i => (units * 3.pow(i), cents * 3.pow(i))))
  expect_same_as_map(plain_subsets(lines))
}

test "the last bucket overflows into the first" {
  // Four lines get four buckets. Look for some that send too many of their 16 subsets to the last.
  for cents in 1..10_000 {
    subsets = plain_subsets(lines_of(List.filled_by(4, i => (1 << i, cents))))
    built = table_of(subsets, 1)
    expect built.slots.tags.size == 4
    if subsets.count(subset => built.slots.home_bucket(hash_of(key_of(subset))) == 3)
        > bucket_size {
      expect_same_as_map(subsets)
      return
    }
  }

  panic("no lines overflowed the last bucket")
}

test "a group that's too large to list is still counted, until the table is cleared" {
  var built = table_of(plain_subsets(lines_of(List.filled(5, (0, 0)))), 3)
  expect built.find(key_of(Subset {}))?.summary == Summary { count: 32, in_any: 31 }
  expect built.members.size == 3
  built.clear()
  expect built.find(key_of(Subset {})) is none
}
