// A perfect hash, for lines that all have about the same unit price.
//
// A key is the value less a whole price times the quantity, so keys add up as totals do. Totals
// with the same key differ by a number of units at exactly that price. It's chosen so far below the
// lines' own price that no subset strays that much from the declaration. So a subset is a match if
// and only if it has the declaration's key.
import ./amounts { Factors, Totals }

// A table of larger keys would be far too long.
const max_key = 1 << 40

pub data Keyed { lines: List<Int>, declared: Int }

// Whichever lines are taken, they have this quantity and value exactly when they have this key.
pub spec fn is_perfect(lines: [Totals], keys: [Int], quantity: Int, value: Int, key: Int) -> Bool {
  if lines.size != keys.size { return false }
  if lines.is_empty() { return (quantity == 0 and value == 0) == (key == 0) }

  n = lines.size - 1
  is_perfect(lines[..n], keys[..n], quantity, value, key)
    and is_perfect(
      lines[..n],
      keys[..n],
      quantity - lines[n].quantity.units,
      value - lines[n].value.units,
      key - keys[n],
    )
}

// Returns none if the keys would be too large.
pub fn perfect_keys(lines: [Totals], declared: Totals) -> Keyed? {
  // A subset has the declaration's key exactly when it's a match.
  claim if result is some(keyed) {
    is_perfect(lines, keyed.lines, declared.quantity.units, declared.value.units, keyed.declared)
  }

  // The lines' average price is cents / units.
  units = max(lines.sum(line => line.quantity.units.abs()), 1)
  cents = lines.sum(line => line.quantity.units.sign() * line.value.units)

  // This gives how far a value is above that price, times `units`.
  excess = Factors { quantity: -cents, value: units }
  lowest = lines.sum(line => min(excess.times(line), 0))
  highest = lines.sum(line => max(excess.times(line), 0))
  stray = max(highest - excess.times(declared), excess.times(declared) - lowest)

  price = try Int.of((i128(cents) - stray - 1).floor_div(units))
  var keys = List<Int>()
  for line in lines { keys.push(try key_of(line, price)) }
  prove cents - units * price > stray
  proof low_price_is_perfect(
    lines, keys, excess, price, declared.quantity.units, declared.value.units,
  )
  Keyed { lines: keys, declared: try key_of(declared, price) }
}

fn key_of(totals: Totals, price: Int) -> Int? {
  key = i128(totals.value.units) - i128(totals.quantity.units) * price
  if key.abs() > max_key { none } else { Int(key) }
}

// Totals with one key differ in excess by a multiple of `step`, and no subset is that far out.
proof fn low_price_is_perfect(
  lines: [Totals],
  keys: [Int],
  excess: Factors,
  price: Int,
  quantity: Int,
  value: Int,
) {
  spec step = -excess.combine(1, price)

  require keys.size == lines.size,
    every i, line in lines { keys[i] == line.value.units - line.quantity.units * price }
  require lines.sum(line => max(excess.exactly(line), 0)) - excess.combine(quantity, value) < step
  require excess.combine(quantity, value) - lines.sum(line => min(excess.exactly(line), 0)) < step

  claim is_perfect(lines, keys, quantity, value, value - quantity * price)

  if lines.last() is some(last) {
    n = lines.size - 1
    low_price_is_perfect(lines[..n], keys[..n], excess, price, quantity, value)
    low_price_is_perfect(
      lines[..n],
      keys[..n],
      excess,
      price,
      quantity - last.quantity.units,
      value - last.value.units,
    )
  } else {
    // With the key met, each unit of quantity that's left over would be a whole step out.
    prove if value == quantity * price { excess.combine(quantity, value) == -quantity * step }
  }
}
