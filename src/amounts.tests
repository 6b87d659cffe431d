test "amounts are read as people write them" {
  expect parse<Money>(each("1234.5", "1,234.50", " $1,234.50 ", "1234.5000")) == 1234.50
  expect parse<Money>(each("-0.05", "-$.05")) == -0.05
  expect parse<Quantity>("1,000,000") == 1_000_000
  expect parse<Quantity>("0.125") == 0.125
}

test "what might mean another amount is refused" {
  text = each("12,50", "0,125", "1.234,50", "1234,567", ",123", "1,", "1.23E+11", "1 000", "(5)")
  expect parse<Money>(text) fails :malformed
}

test "what isn't a number is refused" {
  expect parse<Money>(each("", "-", "$", ".", "--1", "$$1", "1.2.3", "ten", "１")) fails :malformed
}

test "nothing is rounded" {
  expect parse<Money>("1.005") fails :too_precise
  expect parse<Quantity>("1.0005") fails :too_precise
}

test "the largest amount is read, and the next is refused" {
  expect parse<Quantity>("99,999,999,999,999.999").units == 99_999_999_999_999_999
  expect parse<Quantity>(each("100000000000000", "-100000000000000")) fails :too_large
}

test "an amount reads back as it was printed" (high: i32, low: u16) {
  amount = Money.units(Int(high) * 65_536 + low)
  expect parse<Money>(amount.text()) == amount
  expect parse<Money>(amount.text().with_commas()) == amount
}
