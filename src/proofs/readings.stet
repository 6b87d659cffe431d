// Why a file that fits both styles has the same amounts in each, unless its style is unclear.
part of styles

proof fn other_style_agrees(file: FileAmounts, chosen: Style, other: Style, totals: [Totals]) {
  require every row in file.rows { row.read_in(chosen) returns _ }
  require totals.size == file.rows.size,
    every i, row in file.rows { row.read_in(chosen) == totals[i] }
  claim if file.style_is_clear() { file.agrees_with(other, totals) }

  if chosen != other and (every row in file.rows { row.read_in(other) returns _ }) {
    prove every i, row in file.rows {
      not shows_style(row.quantity.text)
        and not shows_style(row.value.text)
        and (is_two_way(row.quantity.text)
          or is_two_way(row.value.text)
          or row.read_in(other) == totals[i])
    } by {
      row_agrees(row, chosen, other)
    }
  }
}

proof fn row_agrees(row: WrittenTotals, one: Style, other: Style) {
  claim if one != other and row.read_in(one) returns a and row.read_in(other) returns b {
    not shows_style(row.quantity.text)
      and not shows_style(row.value.text)
      and (a == b or is_two_way(row.quantity.text) or is_two_way(row.value.text))
  }

  amounts.styles_agree<Quantity>(row.quantity.text)
  amounts.styles_agree<Money>(row.value.text)
}
