fn expect_same_as_plain<C: Count + Number>(keys: [Int], max_key: Int, one: C) -> Int {
  built = CountTable.new(keys, max_key, one)
  var plain = List.filled(max_key + 1, 0)
  plain[0] = 1
  for key in keys[..built.line_count] {
    plain = List.filled_by(plain.size, i => plain[i] + (plain.get(i - key) else 0))
  }

  expect List.filled_by(plain.size, key => built.count(key)) == plain
  expect built.count(-1) == 0
  built.line_count
}

test "it has the count for each key" (keys: List<u8>, max_key: u16) {
  few = keys.first_items(12).map(key => Int(key))
  expect expect_same_as_plain(few, max_key % 2000, u16(1)) == few.size
  expect expect_same_as_plain(few, max_key % 2000, u32(1)) == few.size
}

test "it stops before a count overflows" {
  expect expect_same_as_plain(List.filled(48, 0), 5, u16(1)) == 15
  expect expect_same_as_plain(List.filled(48, 0), 5, u32(1)) == 31
  keys = List.filled_by(48, i => i + 1)
  expect expect_same_as_plain(keys, each(200, 1200), u16(1)) < 48
  expect expect_same_as_plain(keys, 1200, u32(1)) < 48
}
