// Chooses the style of a file's amounts. An amount such as 1.200 fits both styles, so only the
// whole file can show which it has.
part proofs/readings

import csv
import ./amounts { AmountError, Money, Quantity, Style, Totals, is_two_way, shows_style }
import ./problems { Problem }
import ./rows { Column, Row }

// A quantity or a value, as the file has it.
pub data WrittenAmount { row: Int, column: Column, text: Text }

data WrittenTotals { quantity: WrittenAmount, value: WrittenAmount }

pub data BadAmount { amount: WrittenAmount, error: AmountError }

// The styles that some amounts all fit. If there's none, it has the amount that ruled out the last.
type Fit = both | only(Style) | neither(BadAmount)

// The amounts of the rows that have been read so far.
pub type FileAmounts {
  pub readonly separator: csv.Separator,
  rows: List<WrittenTotals> = [],
  fit: Fit,
}
  claim @separator == ';' or @fit is :only(:ours) | :neither(_)

pub fn FileAmounts.new(separator: csv.Separator) -> FileAmounts {
  FileAmounts { separator, fit: if separator == ';' { :both } else { :only(:ours) } }
}

pub fn FileAmounts.add(edit self, row: Row) {
  quantity = @note_amount(row, :quantity)
  value = @note_amount(row, :value)
  @rows.push(WrittenTotals { quantity, value })
}

// Fails if the amount rules out the last style, unless later rows could change the message.
fn FileAmounts.note_amount(edit self, row: Row, column: Column) -> WrittenAmount {
  amount = WrittenAmount { row: row.place, column, text: row.filled_cell(column) }
  if not @fit_a_style() { return amount }

  @fit = @fit.after(amount)

  // A two-way value is only wrong if another amount shows the style. Otherwise it's unclear.
  if @fit is :neither(bad) and not (@separator == ';' and is_two_way(bad.amount.text)) {
    fail Problem.bad_amount(bad)
  }

  amount
}

pub fn FileAmounts.fit_a_style(self) -> Bool { @fit is not :neither(_) }

// Returns each row's quantity and value, once the whole file has been added.
pub fn FileAmounts.totals(self) -> List<Totals> {
  // A file with commas is only read in our style, and one with semicolons in a style that it fits.
  claim if succeeds {
    result.size == @rows.size and any style: Style {
      (style is :ours or @separator == ';')
        and every i, row in @rows { row.read_in(style) returns figures and figures == result[i] }
    }
  }

  // Nothing is guessed, since no style that fits the file would give other amounts.
  claim if succeeds and @separator == ';' {
    every style: Style { @agrees_with(style, result) }
  }

  // Nor does a two-way amount ever settle the style.
  claim if succeeds and @separator == ';' { @style_is_clear() }

  chosen = @style()
  totals = @rows.map(row => row.read_in(chosen)) catch bad { fail Problem.bad_amount(bad) }
  prove every style: Style {
    if @style_is_clear() { @agrees_with(style, totals) }
  } by {
    other_style_agrees(self, chosen, style, totals)
  }

  totals
}

// If every row fits the style, it gives these totals.
spec fn FileAmounts.agrees_with(self, style: Style, totals: [Totals]) -> Bool {
  if every row in @rows { row.read_in(style) returns _ } {
    totals.size == @rows.size
      and every i, row in @rows { row.read_in(style) returns figures and figures == totals[i] }
  }
}

// If any amount is two-way, another has a comma or point that isn't.
spec fn FileAmounts.style_is_clear(self) -> Bool {
  @rows.all(row => not is_two_way(row.quantity.text) and not is_two_way(row.value.text))
    or @rows.any(row => shows_style(row.quantity.text) or shows_style(row.value.text))
}

fn FileAmounts.style(self) -> Style {
  claim if succeeds {
    if @separator == ';' { @style_is_clear() } else { result is :ours }
  }

  // This comes first, since a style may only have been ruled out by a two-way value.
  if @separator == ';' and @first_in_doubt() is some(first) { fail Problem.unclear_style(first) }

  match @fit {
    :both => :ours  // No amount has a comma or point, so the styles agree.
    :only(style) => style
    :neither(bad) => fail Problem.bad_amount(bad)
  }
}

// Returns the first two-way amount, unless another amount shows the file's style.
fn FileAmounts.first_in_doubt(self) -> WrittenAmount? {
  if @rows.any(row => shows_style(row.quantity.text) or shows_style(row.value.text)) { return none }

  for row in @rows {
    if is_two_way(row.quantity.text) { return row.quantity }
    if is_two_way(row.value.text) { return row.value }
  }

  none
}

fn Fit.after(self, amount: WrittenAmount) -> Fit {
  match self {
    :both => match (amount.fault_in(:ours), amount.fault_in(:swapped)) {
      (none, none) => :both
      (none, some(_)) => :only(:ours)
      (some(_), none) => :only(:swapped)

      // A style in which it's a number says what's really wrong. A value of 0,125 has too many
      // places, and it wouldn't help to say that it isn't a number like 1,234.50.
      (some(ours), some(swapped)) =>
        :neither(if swapped.is_number() and not ours.is_number() { swapped } else { ours })
    }

    :only(style) => if amount.fault_in(style) is some(bad) { :neither(bad) } else { self }
    :neither(_) => self
  }
}

// It's written as a number, but is too large or has too many places.
fn BadAmount.is_number(self) -> Bool { @error is not :malformed(_) }

fn WrittenAmount.fault_in(self, style: Style) -> BadAmount? {
  {
    if @column is :quantity { _ = @parse<Quantity>(style) } else { _ = @parse<Money>(style) }
  } catch bad {
    return bad
  }

  none
}

fn WrittenTotals.read_in(self, style: Style) -> Totals {
  Totals { quantity: @quantity.parse<Quantity>(style), value: @value.parse<Money>(style) }
}

fn WrittenAmount.parse<D: Decimal>(self, style: Style) -> D {
  amounts.parse<D>(@text, style) catch error { fail BadAmount { amount: self, error } }
}
