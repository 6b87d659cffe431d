import random { Rng }
import ./amounts { Money, Quantity, Style }
import ./helpers { header, semicolon_header, swap_marks }
import ./styles { WrittenAmount }

fn refusal(text: Str) -> Text {
  _ = parse(text) catch problem { return problem.message() }
  "accepted"
}

fn numbered_lines(count: Size) -> Text {
  header + List.filled_by(count, i => "A,{i},1,1\n").join("")
}

// For numbers that have no leading zeros or unseen characters.
fn line_of(invoice: Str, number: Int, totals: Totals) -> Line {
  key = LineKey { invoice: unicode.lower(invoice), line: if number == 0 { "" } else { "{number}" } }
  Line { id: LineId { invoice_number: invoice, line_number: "{number}", key }, totals }
}

test "lines are read in order" {
  expect parse(header + "A,1,5,1.50\nA,2,-0.5,-3") == [
    line_of("A", 1, Totals { quantity: 5, value: 1.50 }),
    line_of("A", 2, Totals { quantity: -0.5, value: -3 }),
  ]
}

test "a spreadsheet's export is read, with Spanish headings, other columns and empty rows" {
  text = "\u{feff}Valor, CANTIDAD ,Descripción,Factura,Partida,,\r\n"
    + ",,,,,,\r\n"
    + "\"$1,234.50\",\"1,000\",\"Arnés, 2 m\", F-7 ,3,,\r\n\r\n"
  expect parse(text) == [line_of("F-7", 3, Totals { quantity: 1000, value: 1234.50 })]
}

test "other columns are ignored, even if they share a name" {
  expect refusal("Factura,Partida,Cantidad,Unidad,Valor,Peso,Unidad\nA,1,5,pza,1,2,kg")
    == "accepted"
}

test "an empty row is skipped, even if it's short or above the headings" {
  text = each(header + "A,1,5,1\n \n", header + ",,\nA,1,5,1", ",,,\n" + header + "A,1,5,1")
  expect refusal(text) == "accepted"
}

test "a heading may end with a no-break space" {
  expect refusal("invoice,line,quantity\u{a0},value\nA,1,5,1") == "accepted"
}

test "a line that isn't UTF-8 is read as Windows-1252" {
  expect parse(concat([header, "A", [0xd1], "O,1,1,1"]))[0].label() == "AÑO#1"
}

// Python's cp1252 gives these for the bytes from 0x80. The five that it refuses keep their numbers.
const windows_codes: List<u32> = [
  0x20ac, 0x81, 0x201a, 0x192, 0x201e, 0x2026, 0x2020, 0x2021, 0x2c6, 0x2030, 0x160, 0x2039, 0x152,
  0x8d, 0x17d, 0x8f, 0x90, 0x2018, 0x2019, 0x201c, 0x201d, 0x2022, 0x2013, 0x2014, 0x2dc, 0x2122,
  0x161, 0x203a, 0x153, 0x9d, 0x17e, 0x178,
]

test "each row is read in its own encoding, whatever the others are in" {
  byte = each(0x80..=0xff)
  code = windows_codes.get(byte - 0x80) else u32(byte)
  spellings: List<List<u8>> = [[u8(byte)], concat(["{Char(code)}"])]
  (start, line_end) = each(("", "\n"), ("\u{feff}", "\r\n"))
  (first, second) = (spellings[each(0, 1)], spellings[each(0, 1)])
  rows = concat([start, header, "A", first, "B,1,5,1", line_end, "A", second, "B,"])

  expect parse(concat([rows, "2,6,2"]))
    == parse(header + "A{Char(code)}B,1,5,1\nA{Char(code)}B,2,6,2")
  expect parse(concat([rows, "1,6,2"])) fails :repeated(3, 2)
}

test "an encoding covers one whole line of the file, and not a cell or a row" {
  expect parse(concat([header, "\"Ñ\n", [0xd1], "\",1,1,1"]))[0].label() == "Ñ Ñ#1"
  expect parse(concat([header, "Ñ,", [0xd1], ",1,1"]))[0].label() == "Ã‘#Ñ"
}

test "an invoice line that's listed twice is refused, whatever its amounts" {
  again = each("A,1,5,1", " a , 1 ,6,2")
  expect refusal(header + "A,1,5,1\nB,1,5,1\n" + again)
    == "row 4: this invoice line is already in row 2"
}

test "a line that was pasted in again with an unseen character is refused" {
  again = each("\u{200e}F 7,1,5,1", "F\u{a0}7,1,5,1")
  expect refusal(header + "F 7,1,5,1\n" + again) == "row 3: this invoice line is already in row 2"
}

const gaps: List<Text> = [" ", "  ", "\t", "\u{a0}", "\u{202f}"]
const unseen: List<Text> = ["", "\u{ad}", "\u{200b}", "\u{200e}", "\u{202c}", "\u{feff}"]

fn pick(edit rng: Rng, texts: [Text]) -> Text { texts[rng.below(texts.size)] }

// Returns text that a person would read as the same.
fn disguised(edit rng: Rng, text: Str) -> Text {
  var written = ""
  for c in (" ".repeat(rng.below(2)) + text + " ".repeat(rng.below(2))).chars {
    written.add(pick(edit rng, unseen))
    written.add(pick(edit rng, if c == ' ' { gaps } else { ["{c}", unicode.upper("{c}")] }))
  }

  written + pick(edit rng, unseen)
}

test "two lines are the same exactly when their numbers read the same" (seed: u32) {
  var rng = random.new(seed)
  numbers = List.filled_by(4, _ => pick(edit rng, ["ñ 7", "ñ7", "n 7"]))
  cells = numbers.map(number => disguised(edit rng, number))
  expect refusal(header + "{cells[0]},{cells[1]},5,1\n{cells[2]},{cells[3]},5,1")
    == if numbers[..2] == numbers[2..] {
      "row 3: this invoice line is already in row 2"
    } else {
      "accepted"
    }
}

// No two of these are the same number. The long ones differ by 2^64 and by 1.
const plain_numbers: List<Text> = [
  "0",
  "1",
  "10",
  "11",
  "101",
  "18446744073709551617",
  "9".repeat(60),
  "9".repeat(59) + "8",
]

const other_numbers: List<Text> = [
  "f-1", "f-001", "1.1", "1.10", "01.1", "1.0", "1a", "01a", "+1", "-1", "-01", "0 1", "1e1", "١",
  "0١", "１", "1#1", "#", "0#",
]

fn respelled(edit rng: Rng, number: Text) -> Text {
  zeros = if plain_numbers.has(number) { pick(edit rng, ["", "0", "0".repeat(30)]) } else { "" }
  disguised(edit rng, zeros + number)
}

test "two rows are one line exactly when both numbers agree, apart from leading zeros" (seed: u32) {
  var rng = random.new(seed)
  all = plain_numbers + other_numbers
  one = pick(edit rng, all)
  for other in all {
    numbers = List.filled_by(4, _ => pick(edit rng, [one, other]))
    cells = numbers.map(number => respelled(edit rng, number))
    expect refusal(header + "{cells[0]},{cells[1]},5,1\n{cells[2]},{cells[3]},6,2")
      == if numbers[0] == "#" {
        no_invoice_refusal(2)
      } else if numbers[2] == "#" {
        no_invoice_refusal(3)
      } else if numbers[..2] == numbers[2..] {
        "row 3: this invoice line is already in row 2"
      } else {
        "accepted"
      }
  }
}

test "no character can blur where the invoice's number ends and the line's begins" {
  between = each("", "{Char(u8(each(0..128)))}").replace(`"`, `""`)
  expect refusal(header + "\"1{between}2\",3,5,1\n1,\"2{between}3\",5,1") == "accepted"
}

test "a number with nothing to see is blank" (seed: u32) {
  var rng = random.new(seed)
  blank = disguised(edit rng, "")
  expect refusal(header + "{blank},1,5,1") == "row 2: the invoice is blank"
  expect refusal(header + "Total,{blank},5,1") == "row 2: the line is blank"
}

test "numbers that aren't just digits are compared as text" {
  expect parse(header + "A,1,5,1\nA01,1,5,1\nA1,1,5,1\nA,11,5,1").size == 4
}

test "a bad row is named" {
  expect refusal(header + "A,1,5,1\nA,2,5").starts_with("row 3: ")
  expect refusal(header + "A,1,5,1\nTotal,,5,1") == "row 3: the line is blank"
  expect refusal(header + "A,1,,1") == "row 2: the quantity is blank"
  expect refusal(header + "\nA,1,x,1") == "row 3: the quantity isn't a number like 1,234.50"
  expect refusal(header + "A,1,1,1.005") == "row 2: the value has too many decimal places"
}

test "an amount that's split by a comma without quotes is refused" {
  expect parse(header + "A,1,5,1,234.50") fails :bad_csv(csv.ParseError {
    line: 2,
    kind: :wrong_cell_count,
  })
}

test "each column has to be there just once" {
  expect refusal("invoice,line,value\n") == "the first row has no column named quantity or cantidad"
  expect parse("invoice,line,quantity,value,valor\n") fails :bad_csv(csv.ParseError {
    kind: :duplicate_column,
    ..,
  })

  expect parse("") fails :missing_column(:invoice)
}

test "there have to be from 1 to 48 lines" {
  expect refusal(numbered_lines(0)) == "there are no invoice lines"
  expect parse(numbered_lines(48)).size == 48
  expect refusal(numbered_lines(49)) == "there are more than 48 invoice lines"
}

test "a damaged file never causes a panic" (changes: List<(u8, u8)>) {
  var bytes = concat([header, "A,1,\"1,000.5\",-$2.50\r\nÑ,2,3,4\n"])
  for (position, byte) in changes.first_items(3) { bytes[Int(position) % bytes.size] = byte }
  _ = parse(bytes) catch _ {}
}

// Returns a file's columns in any order, each with its heading first.
fn columns_for(edit rng: Rng, lines: [Line], style: Style) -> List<List<Text>> {
  var columns = [
    lines.map(line => line.id.invoice_number),
    lines.map(line => line.id.line_number),
    lines.map(line => line.totals.quantity.text()),
    lines.map(line => "\"{line.totals.value.text().with_commas()}\""),
  ].list()
  if style is :swapped {
    for i in 2..4 { columns[i] = columns[i].map(amount => swap_marks(amount)) }
  }

  english = ["invoice", "line", "quantity", "value"]
  for i, spanish in ["factura", "partida", "cantidad", "valor"] {
    columns[i].insert(0, disguised(edit rng, pick(edit rng, [english[i], spanish])))
  }

  others: List<Text> = ["", " ", "Unidad", "Valor unitario", "7", "\"1/2\"\",\nrojo\""]
  for _ in 0..rng.below(6) {
    columns.push(List.filled_by(lines.size + 1, _ => pick(edit rng, others)))
  }

  rng.shuffle(edit columns)
  columns
}

test "the same lines are read however the file is laid out" (seed: u32) {
  var rng = random.new(seed)
  lines = List.filled_by(1 + rng.below(48), i => line_of("Ñ-{i / 4}", i % 4, Totals {
    quantity: Quantity.units(rng.below(10_000_000) - 1_000_000),
    value: Money.units(rng.below(10_000_000) - 1_000_000),
  }))

  (separator, style) = each((",", Style.ours), (";", Style.ours), (";", Style.swapped))
  columns = columns_for(edit rng, lines, style)
  var rows = List.filled_by(lines.size + 1, i => columns.map(column => column[i]).join(separator))
  for _ in 0..rng.below(8) {
    empty_row = List.filled_by(rng.below(12), _ => disguised(edit rng, "")).join(separator)
    rows.insert(rng.below(rows.size + 1), empty_row)
  }

  expect parse(rows.join(each("\n", "\r\n"))) == lines
}

const padding: List<Text> = ["", "", " ", "  ", "\t", "\u{a0}", " \u{200b}"]

const good_notes: List<Text> = [
  "",
  "Bolt",
  `""`,
  `""""`,
  `", spare"`,
  "\"Bolt,\nzinc\"",
  "\"\"\",\n\"",
]

test "every row keeps its own amounts, unless a bare ditto mark gets the file refused" (seed: u32) {
  var rng = random.new(seed)
  lines = List.filled_by(2 + rng.below(4), i => line_of("A", i, Totals {
    quantity: Quantity(i),
    value: Money(10 + i),
  }))

  // The cells with even positions are notes.
  var rows: List<List<Text>> = [["", "invoice", "", "line", "", "quantity", "", "value", ""]]
  for i in 0..lines.size {
    rows.push(["", "A", "", "{i}", "", "{i}", "", "{10 + i}", ""])
  }

  for edit row in rows { row[2 * rng.below(5)] = pick(edit rng, good_notes) }

  (ditto_count, usual_column) = (each(0..5), rng.below(9))
  for _ in 0..ditto_count {
    column = if rng.below(4) == 0 { rng.below(9) } else { usual_column }
    rows[rng.below(rows.size)][column] = "\"" + pick(edit rng, padding)
  }

  text =
    rows.map(row => row.join(",")).join(pick(edit rng, ["\n", "\r\n"])).replace(",", each(",", ";"))
  if ditto_count == 0 { expect parse(text) == lines } else { expect refusal(text) != "accepted" }
}

test "a cell with a line break is a ditto mark exactly when it starts with it or a separator" {
  (line_end, start) = (each("\n", "\r\n", "\r"), each("", ",", ",x", "x", "x,", `""`, `"",`))
  cell = "\"{each("", " ", " \t\u{a0}\u{200b}")}{start}{line_end}y\""

  // The earlier cells that have line breaks mustn't upset the row's number.
  (text, row) = each(
    ("invoice,line,quantity,value,{cell}\nA,1,5,1,", 1),
    (header + "{cell},1,5,1", 2),
    (header + "\"A\nB\",1,5,1\n\n\"C\nD\",{cell},5,1", 5),
  )
  expect refusal(text.replace(",", each(",", ";")))
    == if start is "" | "," | ",x" { ditto_refusal(row) } else { "accepted" }
}

test "ditto marks are named even if the merged row is empty or has the wrong width" {
  expect refusal(header + each("\"\n\"\nA,1,5,1", "A,\",5,1\n\",2,5,1")) == ditto_refusal(2)
}

fn ditto_refusal(row: Int) -> Text {
  "row {row}: a ditto mark (\") would merge this row with the next"
}

test "with semicolons, a comma needs no quotes, and a quoted cell may have a semicolon" {
  start = each("", "\u{feff}", ";;;\r\n", "\n \n\"\";\"\"\n")
  headings =
    each("Factura; LINE ;Note, long;quantity;valor", `"invoice";"line";"a;b";"quantity";"value"`)
  expect parse("{start}{headings}\r\nF,1;1;Bolt, zinc;5;1\n;;\n\"F;2\";1,5;;6;2")
      .map(line => line.label())
    == ["F,1#1", "F;2#1,5"]
}

test "commas win if the headings name every column both ways" {
  both = "invoice,line,quantity,value,;invoice;line;quantity;value;"
  expect parse(both + "\nA,1,5,1,;B;2;6;2;") == [line_of("A", 1, Totals { quantity: 5, value: 1 })]

  // Each of these could be read with semicolons.
  expect refusal(both + "\nA,1,5,,;B;2;6;2;") == "row 2: the value is blank"
  expect parse(both + ",valor\n;B;2;6;2;") fails :bad_csv(csv.ParseError {
    line: 1,
    kind: :duplicate_column,
  })
}

test "every row is divided as the headings are" {
  text = each(header + "A,1,5,1\nA;2;5;1", semicolon_header + "A;1;5;1\nA,2,5,1")
  expect parse(text) fails :bad_csv(csv.ParseError { line: 3, kind: :wrong_cell_count })
}

test "headings with semicolons need each column just once" {
  expect refusal(
    each("invoice;line;value", `"invoice";"line";"value"`, "invoice,line,;quantity;value")
  ) == "the first row has no column named quantity or cantidad"
  expect parse("invoice;line;quantity;value;valor") fails :bad_csv(csv.ParseError {
    line: 1,
    kind: :duplicate_column,
  })

  expect parse("invoice\tline\tquantity\tvalue") fails :missing_column(:invoice)
}

test "a cell that starts with the other separator isn't a ditto mark" {
  expect refusal(each(header + "\";\nA\",1,5,1", semicolon_header + "\",\nA\";1;5;1")) == "accepted"
}

// Each row is a quantity and a value, with a semicolon between them.
fn with_amounts(rows: [Str]) -> Text {
  semicolon_header + List.filled_by(rows.size, i => "A;{i};{rows[i]}\n").join("")
}

// What each text means in our style and in the swapped one, in thousandths.
const meanings: List<(Text, Int?, Int?)> = [
  ("40", 40_000, 40_000),
  ("2.5", 2_500, none),
  ("2,5", none, 2_500),
  ("0,120", none, 120),
  ("0.000", 0, none),
  ("1.200", 1_200, 1_200_000),
  ("-$1,000", -1_000_000, -1_000),
  ("1.234", 1_234, 1_234_000),
  ("1,234", 1_234_000, 1_234),
  ("1.000.000", none, 1_000_000_000),
  ("1.2.3", none, none),
]

// The figures are quantities and values in turn, each with its meaning in the other style. Returns
// none unless they can all be read exactly, and no value could be a thousand times as much.
fn exact_figures(figures: [(Int?, Int?)]) -> List<Int>? {
  var exact = List<Int>()
  for i, (figure, other) in figures {
    exact.push(try figure)
    if i % 2 == 1 and (exact[i] % 10 != 0 or other == some(1000 * exact[i])) { return none }
  }

  exact
}

test "a file with semicolons is read exactly when it fits a style that isn't in doubt" {
  for choice in 0..meanings.size.pow(4) {
    cells = List.filled_by(4, i => meanings[choice / meanings.size.pow(i) % meanings.size])
    text = with_amounts(["{cells[0].0};{cells[1].0}", "{cells[2].0};{cells[3].0}"])
    var readings = [
      cells.map(cell => (cell.1, cell.2)),
      cells.map(cell => (cell.2, cell.1)),
    ].filter_map(figures => exact_figures(figures))
    readings.dedup()

    // A style is only shown by an amount that the other style can't read, however many places.
    first_two_way = cells.find_where(cell => cell.1 is some(a) and cell.2 is some(b) and a != b)
    if first_two_way is some(at) and cells.all(cell => cell.1 is not none and cell.2 is not none) {
      column = if at % 2 == 0 { "quantity" } else { "value" }
      expect refusal(text).starts_with("row {2 + at / 2}: the {column} {cells[at].0} could have")
      continue
    }

    if readings.is_empty() {
      expect parse(text) fails :bad_amount(_)
      continue
    }

    units = parse(text).flat_map(line => [line.totals.quantity.units, 10 * line.totals.value.units])
    expect readings == [units]
  }
}

test "the last amount of 48 lines can settle the style" {
  (last, quantity) = each(("1;0.50", 1_200), ("1;0,50", 1_200_000))
  var rows = List<Str>()
  rows.grow_to(47, "1.200;7")
  rows.push(last)
  expect parse(with_amounts(rows))[0].totals.quantity.units == quantity
}

test "only amounts can settle the style, and the first that's in doubt is named" {
  expect parse("invoice;line;quantity;value;price\n2,5;2,5;1.200;7;2,50") fails :unclear_style(
    WrittenAmount { row: 2, column: :quantity, text: "1.200" }
  )
  expect parse(
    semicolon_header + "\"A\nB\";1;5;7\n\nA;2;5;6,250\nA;3;1,200;7"
  ) fails :unclear_style(WrittenAmount { row: 5, column: :value, text: "6,250" })
}

test "a fault is named where it is, and not where the other style stopped" {
  expect refusal(with_amounts(["2,5;1", "1;1", "1;8.75"]))
    == "row 4: the value isn't a number like 1.234,50"
  expect refusal(with_amounts(["2.5;1", "1;1", "1;8,75"]))
    == "row 4: the value isn't a number like 1,234.50"
  expect refusal(with_amounts(["2,5;8.75"])) == "row 2: the value isn't a number like 1.234,50"
  expect refusal(with_amounts(["x;8,75"])) == "row 2: the quantity isn't a number like 1,234.50"

  mark = each(".", ",")
  expect refusal(with_amounts(["1;0{mark}125"])) == "row 2: the value has too many decimal places"
  expect refusal(with_amounts(["100000000000000{mark}5;1"]))
    .starts_with("row 2: the quantity has more than 14")

  start = with_amounts(["2{mark}5;1"])
  expect parse(start + "A;1;;1") fails :blank(3, :quantity)
  expect parse(start + "a;00;1;1") fails :repeated(3, 2)
  expect parse(start + "A;1;1") fails :bad_csv(csv.ParseError { line: 3, kind: :wrong_cell_count })
  expect parse(start + List.filled_by(48, i => "B;{i};1;1\n").join("")) fails :too_many_lines
}

test "another fault is named before a style that's in doubt" {
  start = with_amounts([each("1.200;7", "1;1.234", "1;1,234")])
  expect parse(start + "A;1;;1") fails :blank(3, :quantity)
  expect parse(start + "a;00;1;1") fails :repeated(3, 2)
  expect refusal(start + "A;1;x;1").starts_with("row 3: the quantity isn't a number")

  // Neither style gets as far as the short row.
  expect parse(with_amounts(["1;1.234", "1;1,234", "1"])) fails :bad_csv(csv.ParseError {
    line: 4,
    kind: :wrong_cell_count,
  })
}

test "after a two-way value rules out the last style, the rest is read only for its amounts" {
  start = with_amounts(["1;1.234", "1;1,234"])
  expect parse(start + each("A;0;1;1", "A;Total;1;1", ";2;1;1", "-;2;x;1")) fails :unclear_style(
    WrittenAmount { row: 2, column: :value, text: "1.234" }
  )
  expect parse(start + "A;2;1;") fails :blank(4, :value)

  // Even an amount past the 48th line shows that the value is wrong, and not just unclear.
  expect refusal(start + "B;1;1;1\n".repeat(60) + "B;1;1;0.50")
    == "row 3: the value has too many decimal places"
}

test "reading stops at any other amount that rules out the last style" {
  expect refusal(with_amounts(["1;1.234", "x;", "1"]))
    == "row 3: the quantity isn't a number like 1.234,50"
  expect refusal(header + "A,1,1,1.234\nA") == "row 2: the value has too many decimal places"
}

test "a damaged file with semicolons never causes a panic" (changes: List<(u8, u8)>) {
  var bytes = concat([semicolon_header, "A;1;\"1.000\";-$2,500\r\nÑ;2;3;4\n"])
  for (position, byte) in changes.first_items(3) { bytes[Int(position) % bytes.size] = byte }
  _ = parse(bytes) catch _ {}
}

// Returns what stands between two pieces of a message.
fn quoted(message: Str, before: Str, after: Str) -> Text? {
  (inside, rest) = (try message.cut_text(before).1).cut_text(after)
  if rest is none { none } else { inside }
}

test "following a refusal's advice gives the amount the meaning that was chosen" (seed: u32) {
  var rng = random.new(seed)
  digits = 1000 + rng.below([9_000, 999_000][rng.below(2)])
  (prefix, sign) = [("", 1), ("$", 1), ("-$", -1)][rng.below(3)]
  written = "{prefix}{digits / 1000}{each(".", ",")}{(digits % 1000).zero_pad(3)}"
  at = rng.below(5)
  text = semicolon_header
    + List.filled_by(at, i => "A;{i};5;7\n").join("")
    + "B;1; {written} ;7\nB;2;9.999;7\n"

  message = refusal(text)
  expect quoted(message, "row {at + 2}: the quantity ", " could") == written

  (example, thousandths) = each(
    (quoted(message, "as in ", " if the supplier means thousands"), 1000 * digits),
    (quoted(message, "thousands, or ", " if decimals"), digits),
  )
  lines = parse("{text}C;1;1;{example else panic("the advice has both choices")}")
  expect lines[at].totals.quantity.units == sign * thousandths
}

const total_names: List<Text> = [
  "total", "subtotal", "totales", "total f-1", "2 (gran total):", "tototal",
]

const other_names: List<Text> = ["1", "tota", "otal", "tot al", "to-tal", "suma"]

test "a row is a total exactly when its line number has that word" (seed: u32) {
  var rng = random.new(seed)
  for number in total_names + other_names {
    others = List.filled_by(2, _ => disguised(edit rng, pick(edit rng, total_names + other_names)))
    var rows = List.filled_by(rng.below(4), i => "A,{i},,2,1")
    at = rng.below(rows.size + 1)
    rows.insert(at, "{others[0]},{disguised(edit rng, number)},{others[1]},5,1")
    text = "invoice,line,total,quantity,value\n" + rows.join("\n")
    expect refusal(text.replace(",", pick(edit rng, [",", ";"])))
      == if total_names.has(number) { total_refusal(at + 2) } else { "accepted" }
  }
}

test "a total is called one, whatever else its row lacks" {
  expect refusal(header + each(",Total,5,1", "-,Total,5,1", "A,Total,,1", "A,Total,5,x"))
    == total_refusal(2)
}

fn total_refusal(row: Int) -> Text {
  "row {row}: this looks like a total, and not an invoice line"
}

const signs = "\"'`´“”„‘’\u{2033}\u{02ba}\u{02ee}\u{3003}«»-–—=.,;#*?/^↑€\u{1b}\u{301}".char_list()
const letters_and_digits = "aZ0ÑßºµЖΩאك中あ々한٣７Ⅳ①".char_list()

test "an invoice number is accepted exactly when it has a letter or digit" (seed: u32) {
  var rng = random.new(seed)
  for c in signs + letters_and_digits {
    var chars = List.filled_by(rng.below(3), _ => "{signs[rng.below(signs.size)]}")
    chars.insert(rng.below(chars.size + 1), "{c}")

    // The Hangul filler is a letter, but can't be seen.
    number = disguised(edit rng, chars.join("")) + pick(edit rng, ["", "\u{3164}"])
    cell = "\"{number.replace(`"`, `""`)}\""

    // A line number needs no letter or digit.
    separator = pick(edit rng, [",", ";"])
    text = (header + "F-1,1,5,1\n").replace(",", separator) + [cell, "-", "5", "1"].join(separator)
    expect (c, refusal(text)) == (c, if signs.has(c) { no_invoice_refusal(3) } else { "accepted" })
  }
}

fn no_invoice_refusal(row: Int) -> Text {
  "row {row}: the invoice has no letter or digit, so write its number out"
}
