import random
import ./file_helpers { header, refusal, semicolon_header }
import ./invoices { parse }

// Each row is a quantity and a value, with a semicolon between them.
fn with_amounts(rows: [Str]) -> Text {
  semicolon_header + List.filled_by(rows.size, i => "A;{i};{rows[i]}\n").join("")
}

// What each text means in our style and in the swapped one, in thousandths.
const meanings: List<(Text, Int?, Int?)> = [
  ("40", 40_000, 40_000),
  ("2.5", 2_500, none),
  ("2,5", none, 2_500),
  ("0,120", none, 120),
  ("0.000", 0, none),
  ("1.200", 1_200, 1_200_000),
  ("-$1,000", -1_000_000, -1_000),
  ("1.234", 1_234, 1_234_000),
  ("1,234", 1_234_000, 1_234),
  ("1.000.000", none, 1_000_000_000),
  ("1.2.3", none, none),
]

// The figures are quantities and values in turn, each with its meaning in the other style. Returns
// none unless they can all be read exactly, and no value could be a thousand times as much.
fn exact_figures(figures: [(Int?, Int?)]) -> List<Int>? {
  var exact = List<Int>()
  for i, (figure, other) in figures {
    exact.push(try figure)
    if i % 2 == 1 and (exact[i] % 10 != 0 or other == some(1000 * exact[i])) { return none }
  }

  exact
}

// Returns what stands between two pieces of a message.
fn quoted(message: Str, before: Str, after: Str) -> Text? {
  (inside, rest) = (try message.cut_text(before).1).cut_text(after)
  if rest is none { none } else { inside }
}

// Settling the style

test "a file with semicolons is read exactly when it fits a style that isn't in doubt" {
  for choice in 0..meanings.size.pow(4) {
    cells = List.filled_by(4, i => meanings[choice / meanings.size.pow(i) % meanings.size])
    text = with_amounts(["{cells[0].0};{cells[1].0}", "{cells[2].0};{cells[3].0}"])
    var readings = [
      cells.map(cell => (cell.1, cell.2)),
      cells.map(cell => (cell.2, cell.1)),
    ].filter_map(figures => exact_figures(figures))
    readings.dedup()

    // A style is only shown by an amount that the other style can't read, however many places.
    first_two_way = cells.find_where(cell => cell.1 is some(a) and cell.2 is some(b) and a != b)
    if first_two_way is some(at) and cells.all(cell => cell.1 is not none and cell.2 is not none) {
      column = if at % 2 == 0 { "quantity" } else { "value" }
      expect refusal(text).starts_with("row {2 + at / 2}: the {column} {cells[at].0} could have")
      continue
    }

    if readings.is_empty() {
      expect parse(text) fails :bad_amount(_)
      continue
    }

    units = parse(text).flat_map(line => [line.totals.quantity.units, 10 * line.totals.value.units])
    expect readings == [units]
  }
}

test "the last amount of 48 lines can settle the style" {
  (last, quantity) = each(("1;0.50", 1_200), ("1;0,50", 1_200_000))
  var rows = List<Str>()
  rows.grow_to(47, "1.200;7")
  rows.push(last)
  expect parse(with_amounts(rows))[0].totals.quantity.units == quantity
}

test "only amounts can settle the style, and the first that's in doubt is named" {
  expect parse("invoice;line;quantity;value;price\n2,5;2,5;1.200;7;2,50") fails :unclear_style(
    WrittenAmount { row: 2, column: :quantity, text: "1.200" }
  )
  expect parse(
    semicolon_header + "\"A\nB\";1;5;7\n\nA;2;5;6,250\nA;3;1,200;7"
  ) fails :unclear_style(WrittenAmount { row: 5, column: :value, text: "6,250" })
}

test "following a refusal's advice gives the amount the meaning that was chosen" (seed: u32) {
  var rng = random.new(seed)
  digits = 1000 + rng.below([9_000, 999_000][rng.below(2)])
  (prefix, sign) = [("", 1), ("$", 1), ("-$", -1)][rng.below(3)]
  written = "{prefix}{digits / 1000}{each(".", ",")}{(digits % 1000).zero_pad(3)}"
  at = rng.below(5)
  text = semicolon_header
    + List.filled_by(at, i => "A;{i};5;7\n").join("")
    + "B;1; {written} ;7\nB;2;9.999;7\n"

  message = refusal(text)
  expect quoted(message, "row {at + 2}: the quantity ", " could") == written

  (example, thousandths) = each(
    (quoted(message, "as in ", " if the supplier means thousands"), 1000 * digits),
    (quoted(message, "thousands, or ", " if decimals"), digits),
  )
  lines = parse("{text}C;1;1;{example else panic("the advice has both choices")}")
  expect lines[at].totals.quantity.units == sign * thousandths
}

// Which fault is named

test "a fault is named where it is, and not where the other style stopped" {
  expect refusal(with_amounts(["2,5;1", "1;1", "1;8.75"]))
    == "row 4: the value isn't a number like 1.234,50"
  expect refusal(with_amounts(["2.5;1", "1;1", "1;8,75"]))
    == "row 4: the value isn't a number like 1,234.50"
  expect refusal(with_amounts(["2,5;8.75"])) == "row 2: the value isn't a number like 1.234,50"
  expect refusal(with_amounts(["x;8,75"])) == "row 2: the quantity isn't a number like 1,234.50"

  mark = each(".", ",")
  expect refusal(with_amounts(["1;0{mark}125"])) == "row 2: the value has too many decimal places"
  expect refusal(with_amounts(["100000000000000{mark}5;1"]))
    .starts_with("row 2: the quantity has more than 14")

  start = with_amounts(["2{mark}5;1"])
  expect parse(start + "A;1;;1") fails :blank(3, :quantity)
  expect parse(start + "a;00;1;1") fails :repeated(3, 2)
  expect parse(start + "A;1;1") fails :bad_csv(csv.ParseError { line: 3, kind: :wrong_cell_count })
  expect parse(start + List.filled_by(48, i => "B;{i};1;1\n").join("")) fails :too_many_lines
}

test "another fault is named before a style that's in doubt" {
  start = with_amounts([each("1.200;7", "1;1.234", "1;1,234")])
  expect parse(start + "A;1;;1") fails :blank(3, :quantity)
  expect parse(start + "a;00;1;1") fails :repeated(3, 2)
  expect refusal(start + "A;1;x;1").starts_with("row 3: the quantity isn't a number")

  // Neither style gets as far as the short row.
  expect parse(with_amounts(["1;1.234", "1;1,234", "1"])) fails :bad_csv(csv.ParseError {
    line: 4,
    kind: :wrong_cell_count,
  })
}

test "after a two-way value rules out the last style, the rest is read only for its amounts" {
  start = with_amounts(["1;1.234", "1;1,234"])
  expect parse(start + each("A;0;1;1", "A;Total;1;1", ";2;1;1", "-;2;x;1")) fails :unclear_style(
    WrittenAmount { row: 2, column: :value, text: "1.234" }
  )
  expect parse(start + "A;2;1;") fails :blank(4, :value)

  // Even an amount past the 48th line shows that the value is wrong, and not just unclear.
  expect refusal(start + "B;1;1;1\n".repeat(60) + "B;1;1;0.50")
    == "row 3: the value has too many decimal places"
}

test "reading stops at any other amount that rules out the last style" {
  expect refusal(with_amounts(["1;1.234", "x;", "1"]))
    == "row 3: the quantity isn't a number like 1.234,50"
  expect refusal(header + "A,1,1,1.234\nA") == "row 2: the value has too many decimal places"
}
