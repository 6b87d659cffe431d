import ./amounts { Money, Quantity, Totals }

// With so few values, many subsets tie.
pub type Small = Int where -2 <= it <= 3

pub fn totals_of(units: Int, cents: Int) -> Totals {
  Totals { quantity: Quantity(units), value: Money.units(cents) }
}
