import ./amounts { Money, Quantity, Totals }
import ./line_sets { Subset, singletons }

// With so few values, many subsets tie.
pub type Small = Int where -2 <= it <= 3

pub fn totals_of(units: Int, cents: Int) -> Totals {
  Totals { quantity: Quantity(units), value: Money.units(cents) }
}

pub fn lines_of(figures: [(Int, Int)]) -> List<Subset> {
  singletons(figures.map(((units, cents)) => totals_of(units, cents)))
}

// Returns every subset of the lines, in rising order.
pub fn plain_subsets(lines: [Subset]) -> List<Subset> {
  var subsets: List<Subset> = [Subset {}]
  for line in lines {
    subsets += subsets.map(subset => Subset {
      lines: subset.lines | line.lines,
      totals: subset.totals.plus(line.totals),
      size: subset.size + line.size,
    })
  }

  subsets
}

// Turns each comma into a point, and each point into a comma.
pub fn swap_marks(amount: Str) -> Text {
  amount.split(',').map(piece => piece.replace(".", ",")).join(".")
}
