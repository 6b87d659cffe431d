// Exact quantities and money, and how they're read from what people type.

pub type Quantity = Decimal(3)
pub type Money = Decimal(2)

// The two figures of an invoice line, of a set of lines or of a declaration.
pub data Totals { quantity: Quantity = 0, value: Money = 0 }

pub fn Totals.plus(self, other: Totals) -> Totals {
  Totals { quantity: @quantity + other.quantity, value: @value + other.value }
}

pub fn Totals.minus(self, other: Totals) -> Totals {
  Totals { quantity: @quantity - other.quantity, value: @value - other.value }
}

pub spec fn Totals.divides(self, other: Totals) -> Bool {
  is_multiple(other.quantity.units, @quantity.units)
    and is_multiple(other.value.units, @value.units)
}

spec fn is_multiple(number: Int, unit: Int) -> Bool {
  if unit == 0 { number == 0 } else { number % unit == 0 }
}

pub spec fn Totals.is_product_of(self, count: Totals, unit: Totals) -> Bool {
  @quantity.units == count.quantity.units * max(unit.quantity.units, 1)
    and @value.units == count.value.units * max(unit.value.units, 1)
}

// The greatest common divisor of each figure.
pub fn Totals.common_unit(self, other: Totals) -> Totals {
  claim result.divides(other) and every totals: Totals {
    if @divides(totals) { result.divides(totals) }
  }

  Totals {
    quantity: Quantity.units(@quantity.units.gcd(other.quantity.units)),
    value: Money.units(@value.units.gcd(other.value.units)),
  }
}

// Divides each figure by a common unit's. That's only zero if the figure is.
pub fn Totals.in_units_of(self, unit: Totals) -> Totals {
  claim if unit.divides(self) { @is_product_of(result, unit) }

  Totals {
    quantity: Quantity.units(@quantity.units / max(unit.quantity.units, 1)),
    value: Money.units(@value.units / max(unit.value.units, 1)),
  }
}

// Makes one number of the two figures. The number for a sum of totals is the sum of their numbers.
pub data Factors { quantity: Int, value: Int }

pub spec fn Factors.combine(self, quantity: Int, value: Int) -> Int {
  quantity * @quantity + value * @value
}

pub spec fn Factors.exactly(self, totals: Totals) -> Int {
  @combine(totals.quantity.units, totals.value.units)
}

pub fn Factors.times(self, totals: Totals) -> i128 {
  claim result == @exactly(totals)

  i128(totals.quantity.units) * @quantity + i128(totals.value.units) * @value
}

// With this many digits before the point, 92 amounts can be added up without overflow.
const max_whole_digits = 14

// Ours is how amounts are written in Mexico. Suppliers in Europe and Brazil swap the two marks.
pub table Style | decimal_mark: Ascii | thousands_mark: Ascii | example: Str {
  ours          | '.'                 | ','                   | "1,234.50"
  swapped       | ','                 | '.'                   | "1.234,50"
}

pub type AmountError = malformed(Style) | too_precise | too_large

pub fn AmountError.message(self) -> Text {
  match self {
    :malformed(style) => "isn't a number like {style.example}"
    :too_precise => "has too many decimal places"
    :too_large => "has more than {max_whole_digits} digits before the point"
  }
}

// Reads an amount such as 1234.5 or -$1,234.50, with the marks of the given style. An exponent is
// refused, since a spreadsheet that writes 1.23E+11 has already dropped digits.
pub fn parse<D: Decimal>(text: Str, style: Style = :ours) -> D {
  sign = if text.trim().starts_with("-") { "-" } else { "" }
  (grouped, after_mark) = unsigned(text).cut(style.decimal_mark)
  whole = ungrouped(grouped, style.thousands_mark) else fail AmountError.malformed(style)
  fraction = after_mark else ""
  if not is_digits(whole + fraction) { fail AmountError.malformed(style) }
  if whole.size > max_whole_digits { fail AmountError.too_large }

  // Zeros past the last place are dropped, but not from 6.250, which may be 6250.
  if fraction.size > D.places and is_two_way(text) { fail AmountError.too_precise }

  D.read("{sign}{whole}.{fraction}") else fail AmountError.too_precise
}

const marks = ascii_set(",.")

// An amount is two-way if its only comma or point could mark either decimals or thousands, as in
// 6.250 or 12,345. It makes no difference how many places it's allowed.
pub fn is_two_way(text: Str) -> Bool {
  (before, some(after)) = unsigned(text).cut_in(marks) else return false
  is_digits(before + after) and is_first_group(before) and after.size == 3
}

// An amount that has a comma or point, and isn't two-way, fits one style at most.
pub fn shows_style(text: Str) -> Bool { text.find_in(marks) is not none and not is_two_way(text) }

// An amount that fits both styles shows neither, and only has two meanings if it's two-way.
pub proof fn styles_agree<D: Decimal>(text: Str) {
  claim if parse<D>(text, :ours) returns ours and parse<D>(text, :swapped) returns swapped {
    not shows_style(text) and (is_two_way(text) or ours == swapped)
  }
}

fn unsigned(text: Str) -> Str { text.trim().trim_prefix("-").trim_prefix("$") }

// Returns none unless the marks are between thousands. The one in 12,50 or 0,125 is a decimal
// comma, and dropping it would change the amount.
fn ungrouped(whole: Str, mark: Ascii) -> Text? {
  (first, some(rest)) = whole.cut(mark) else return whole
  if not is_first_group(first) { return none }
  if rest.split(mark).any(group => group.size != 3) { return none }

  whole.split(mark).list().join("")
}

fn is_first_group(digits: Str) -> Bool { 1 <= digits.size <= 3 and not digits.starts_with("0") }

pub fn is_digits(text: Str) -> Bool { not text.is_empty() and text.bytes.all(c => c.is_digit()) }
