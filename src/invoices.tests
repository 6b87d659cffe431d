import random { Rng }
import ./amounts { Money, Quantity, Style }
import ./file_helpers {
  ReadLine, disguised, header, line_of, lines_read, no_invoice_refusal, pick, refusal,
  semicolon_header, total_refusal,
}
import ./helpers { swap_marks }

const total_names: List<Text> = [
  "total", "subtotal", "totales", "total f-1", "2 (gran total):", "tototal",
]

const other_names: List<Text> = ["1", "tota", "otal", "tot al", "to-tal", "suma"]

const signs = "\"'`´“”„‘’\u{2033}\u{02ba}\u{02ee}\u{3003}«»-–—=.,;#*?/^↑€\u{1b}\u{301}".char_list()
const letters_and_digits = "aZ0ÑßºµЖΩאك中あ々한٣７Ⅳ①".char_list()

fn numbered_lines(count: Size) -> Text {
  header + List.filled_by(count, i => "A,{i},1,1\n").join("")
}

// Returns a file's columns in any order, each with its heading first. No number may have a #.
fn columns_for(edit rng: Rng, lines: [ReadLine], style: Style) -> List<List<Text>> {
  var columns = [
    lines.map(line => copy line.label.split('#').list()[0]),
    lines.map(line => copy line.label.split('#').list()[1]),
    lines.map(line => line.totals.quantity.text()),
    lines.map(line => "\"{line.totals.value.text().with_commas()}\""),
  ].list()
  if style is :swapped {
    for i in 2..4 { columns[i] = columns[i].map(amount => swap_marks(amount)) }
  }

  english = ["invoice", "line", "quantity", "value"]
  for i, spanish in ["factura", "partida", "cantidad", "valor"] {
    columns[i].insert(0, disguised(edit rng, pick(edit rng, [english[i], spanish])))
  }

  others: List<Text> = ["", " ", "Unidad", "Valor unitario", "7", "\"1/2\"\",\nrojo\""]
  for _ in 0..rng.below(6) {
    columns.push(List.filled_by(lines.size + 1, _ => pick(edit rng, others)))
  }

  rng.shuffle(edit columns)
  columns
}

// Good files

test "lines are read in order" {
  expect lines_read(header + "A,1,5,1.50\nA,2,-0.5,-3") == [
    line_of("A", 1, Totals { quantity: 5, value: 1.50 }),
    line_of("A", 2, Totals { quantity: -0.5, value: -3 }),
  ]
}

test "a spreadsheet's export is read, with Spanish headings, other columns and empty rows" {
  text = "\u{feff}Valor, CANTIDAD ,Descripción,Factura,Partida,,\r\n"
    + ",,,,,,\r\n"
    + "\"$1,234.50\",\"1,000\",\"Arnés, 2 m\", F-7 ,3,,\r\n\r\n"
  expect lines_read(text) == [line_of("F-7", 3, Totals { quantity: 1000, value: 1234.50 })]
}

test "the same lines are read however the file is laid out" (seed: u32) {
  var rng = random.new(seed)
  lines = List.filled_by(1 + rng.below(48), i => line_of("Ñ-{i / 4}", i % 4, Totals {
    quantity: Quantity.units(rng.below(10_000_000) - 1_000_000),
    value: Money.units(rng.below(10_000_000) - 1_000_000),
  }))

  (separator, style) = each((",", Style.ours), (";", Style.ours), (";", Style.swapped))
  columns = columns_for(edit rng, lines, style)
  var rows = List.filled_by(lines.size + 1, i => columns.map(column => column[i]).join(separator))
  for _ in 0..rng.below(8) {
    empty_row = List.filled_by(rng.below(12), _ => disguised(edit rng, "")).join(separator)
    rows.insert(rng.below(rows.size + 1), empty_row)
  }

  expect lines_read(rows.join(each("\n", "\r\n"))) == lines
}

// Bad files

test "there have to be from 1 to 48 lines" {
  expect refusal(numbered_lines(0)) == "there are no invoice lines"
  expect parse(numbered_lines(48)).size == 48
  expect refusal(numbered_lines(49)) == "there are more than 48 invoice lines"
}

test "a bad row is named" {
  expect refusal(header + "A,1,5,1\nA,2,5").starts_with("row 3: ")
  expect refusal(header + "A,1,5,1\nTotal,,5,1") == "row 3: the line is blank"
  expect refusal(header + "A,1,,1") == "row 2: the quantity is blank"
  expect refusal(header + "\nA,1,x,1") == "row 3: the quantity isn't a number like 1,234.50"
  expect refusal(header + "A,1,1,1.005") == "row 2: the value has too many decimal places"
}

test "a number with nothing to see is blank" (seed: u32) {
  var rng = random.new(seed)
  blank = disguised(edit rng, "")
  expect refusal(header + "{blank},1,5,1") == "row 2: the invoice is blank"
  expect refusal(header + "Total,{blank},5,1") == "row 2: the line is blank"
}

test "a damaged file never causes a panic" (changes: List<(u8, u8)>) {
  with_commas = header + "A,1,\"1,000.5\",-$2.50\r\nÑ,2,3,4\n"
  with_semicolons = semicolon_header + "A;1;\"1.000\";-$2,500\r\nÑ;2;3;4\n"
  for text in [with_commas, with_semicolons] {
    var bytes = copy text.bytes
    for (position, byte) in changes.first_items(3) { bytes[Int(position) % bytes.size] = byte }
    _ = parse(bytes) catch _ {}
  }
}

// Rows that aren't invoice lines

test "a row is a total exactly when its line number has that word" (seed: u32) {
  var rng = random.new(seed)
  for number in total_names + other_names {
    others = List.filled_by(2, _ => disguised(edit rng, pick(edit rng, total_names + other_names)))
    var rows = List.filled_by(rng.below(4), i => "A,{i},,2,1")
    at = rng.below(rows.size + 1)
    rows.insert(at, "{others[0]},{disguised(edit rng, number)},{others[1]},5,1")
    text = "invoice,line,total,quantity,value\n" + rows.join("\n")
    expect refusal(text.replace(",", pick(edit rng, [",", ";"])))
      == if total_names.has(number) { total_refusal(at + 2) } else { "accepted" }
  }
}

test "a total is called one, whatever else its row lacks" {
  expect refusal(header + each(",Total,5,1", "-,Total,5,1", "A,Total,,1", "A,Total,5,x"))
    == total_refusal(2)
}

test "an invoice number is accepted exactly when it has a letter or digit" (seed: u32) {
  var rng = random.new(seed)
  for c in signs + letters_and_digits {
    var chars = List.filled_by(rng.below(3), _ => "{signs[rng.below(signs.size)]}")
    chars.insert(rng.below(chars.size + 1), "{c}")

    // The Hangul filler is a letter, but can't be seen.
    number = disguised(edit rng, chars.join("")) + pick(edit rng, ["", "\u{3164}"])
    cell = "\"{number.replace(`"`, `""`)}\""

    // A line number needs no letter or digit.
    separator = pick(edit rng, [",", ";"])
    text = (header + "F-1,1,5,1\n").replace(",", separator) + [cell, "-", "5", "1"].join(separator)
    expect (c, refusal(text)) == (c, if signs.has(c) { no_invoice_refusal(3) } else { "accepted" })
  }
}
