// A perfect hash, for lines that all have about the same unit price.
//
// A key is the value less a whole price times the quantity, so keys add up as totals do. Totals
// with the same key differ by a number of units at exactly that price. It's chosen so far below the
// lines' own price that no subset strays that much from the declaration. So a subset is a match if
// and only if it has the declaration's key.
import ./amounts { Factors, Totals }

// A table of larger keys would be far too long.
const max_key = 1 << 40

pub data Keyed { lines: List<Int>, declared: Int }

// Returns none if the keys would be too large.
pub fn perfect_keys(lines: [Totals], declared: Totals) -> Keyed? {
  // The lines' average price is cents / units.
  units = max(lines.sum(line => line.quantity.units.abs()), 1)
  cents = lines.sum(line => line.quantity.units.sign() * line.value.units)

  // This gives how far a value is above that price, times `units`.
  excess = Factors { quantity: -cents, value: units }
  lowest = lines.sum(line => min(excess.times(line), 0))
  highest = lines.sum(line => max(excess.times(line), 0))
  stray = max(highest - excess.times(declared), excess.times(declared) - lowest)

  price = try Int.of((i128(cents) - stray - 1).floor_div(units))
  var keys = List<Int>()
  for line in lines { keys.push(try key_of(line, price)) }
  Keyed { lines: keys, declared: try key_of(declared, price) }
}

fn key_of(totals: Totals, price: Int) -> Int? {
  key = i128(totals.value.units) - i128(totals.quantity.units) * price
  if key.abs() > max_key { none } else { Int(key) }
}
