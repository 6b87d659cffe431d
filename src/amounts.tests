import ./helpers { swap_marks }

test "amounts are read as people write them" {
  expect parse<Money>(each("1234.5", "1,234.50", " $1,234.50 ", "1234.5000")) == 1234.50
  expect parse<Money>(each("-0.05", "-$.05")) == -0.05
  expect parse<Quantity>("1,000,000") == 1_000_000
  expect parse<Quantity>("0.125") == 0.125
}

test "what might mean another amount is refused" {
  text = each("12,50", "0,125", "1.234,50", "1234,567", ",123", "1,", "1.23E+11", "1 000", "(5)")
  expect parse<Money>(text) fails :malformed(:ours)
}

test "what isn't a number is refused" {
  expect parse<Money>(each("", "-", "$", ".", "--1", "$$1", "1.2.3", "ten", "１")) fails :malformed(
    :ours
  )
}

test "nothing is rounded" {
  expect parse<Money>("1.005") fails :too_precise
  expect parse<Quantity>("1.0005") fails :too_precise
}

test "the largest amount is read, and the next is refused" {
  expect parse<Quantity>("99,999,999,999,999.999").units == 99_999_999_999_999_999
  expect parse<Quantity>(each("100000000000000", "-100000000000000")) fails :too_large
}

test "an amount reads back as it was printed" (high: i32, low: u16) {
  amount = Money.units(Int(high) * 65_536 + low)
  expect parse<Money>(amount.text()) == amount
  expect parse<Money>(amount.text().with_commas()) == amount
}

test "the swapped style has the same signs and limits" {
  expect parse<Money>(each("1234,5", "1.234,50", " $1.234,50 ", "1234,5000"), :swapped) == 1234.50
  expect parse<Money>("-$1.234.567,89", :swapped) == -1_234_567.89
  expect parse<Quantity>("99.999.999.999.999,999", :swapped).units == 99_999_999_999_999_999
  expect parse<Quantity>("100.000.000.000.000", :swapped) fails :too_large
  expect parse<Money>("1,005", :swapped) fails :too_precise
  expect parse<Money>(each("12.50", "0.125", "1,234.50", "1,23E+11"), :swapped) fails :malformed(
    :swapped
  )
}

// The plain version, which goes by where each character is. It returns the cents.
fn plain_cents(text: Str) -> Int? {
  start = Int(text.starts_with("-")) + Int(text.starts_with("$") or text.starts_with("-$"))
  point = text.find('.') else text.size
  is_grouped = text.has(',')
  could_be_thousands = text.size - point == 4 and start < point <= start + 3 and text[start] != '0'
  if could_be_thousands { return none }

  var cents = 0, digit_count = 0
  for at in start..text.size {
    if at == point { continue }
    if is_grouped and start < at < point and (point - at) % 4 == 0 {
      if text[at] != ',' or text[start] == '0' or (point - start) % 4 == 0 { return none }
      continue
    }

    digit = Int(try text[at].to_digit(10))
    digit_count += 1
    match at - point {
      1 => cents += 10 * digit
      2 => cents += digit
      else => if at < point { cents = 10 * cents + 100 * digit } else if digit != 0 { return none }
    }
  }

  if digit_count == 0 { none } else if text.starts_with("-") { -cents } else { cents }
}

fn expect_same_as_plain(text: Str, more_characters: Int) {
  expect (text, some(parse<Money>(text).units) catch _ { none }) == (text, plain_cents(text))
  swapped = swap_marks(text)
  expect (swapped, some(parse<Money>(swapped, :swapped).units) catch _ { none })
    == (swapped, plain_cents(text))
  if more_characters == 0 { return }

  for next in ["0", "7", ",", ".", "-", "$"] {
    expect_same_as_plain(text + next, more_characters - 1)
  }
}

test "every short text is read exactly or refused, as the plain version has it" {
  expect_same_as_plain(each("", "12", "-$1,", "12,34"), 5)
}

// Returns the text with each ending of up to this many characters.
fn with_endings(text: Str, more_characters: Int) -> List<Text> {
  if more_characters == 0 { return [text] }

  var texts: List<Text> = [text]
  for next in ["0", "7", ",", "."] { texts += with_endings(text + next, more_characters - 1) }
  texts
}

// What the text means in each style that it fits. A quantity has the places for any two-way amount.
fn meanings_of(text: Str) -> List<Quantity> {
  Style.all.filter_map(style => some(parse<Quantity>(text, style)) catch _ { none })
}

test "an amount is two-way exactly when the styles give it two meanings" {
  for text in with_endings(each("", " -$", "$-", "x", "12", "123"), 5) {
    expect (text, is_two_way(text)) == (text, Set.of(meanings_of(text)).size == 2)
  }
}

test "a value is read exactly when it's in whole cents, and has no larger meaning" {
  style = each(Style.all)
  for text in with_endings(each("", " -$", "12", "123", "1,234", "1.234"), 5) {
    meaning = some(parse<Quantity>(text, style)) catch _ { none }
    thousandths = if meaning is some(exact)
        and exact.units % 10 == 0
        and meanings_of(text).all(other => other.abs() <= exact.abs()) {
      some(exact.units)
    } else {
      none
    }

    expect (text, some(10 * parse<Money>(text, style).units) catch _ { none })
      == (text, thousandths)
  }
}

test "an amount that can be read shows a style exactly when it fits just one" {
  for text in with_endings(each("", " -$", "12", "1,234", "1.234"), 5) {
    count = meanings_of(text).size
    if count > 0 { expect (text, shows_style(text)) == (text, count == 1) }
  }
}
