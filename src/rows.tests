import random
import ./amounts { Money, Quantity, Totals }
import ./file_helpers {
  ditto_refusal, header, line_of, lines_read, pick, refusal, semicolon_header,
}
import ./invoices { parse }

const padding: List<Text> = ["", "", " ", "  ", "\t", "\u{a0}", " \u{200b}"]

const good_notes: List<Text> = [
  "",
  "Bolt",
  `""`,
  `""""`,
  `", spare"`,
  "\"Bolt,\nzinc\"",
  "\"\"\",\n\"",
]

// Headings

test "each column has to be there just once" {
  expect refusal("invoice,line,value\n") == "the first row has no column named quantity or cantidad"
  expect parse("invoice,line,quantity,value,valor\n") fails :bad_csv(csv.ParseError {
    kind: :duplicate_column,
    ..,
  })

  expect parse("") fails :missing_column(:invoice)
}

test "headings with semicolons need each column just once" {
  expect refusal(
    each("invoice;line;value", `"invoice";"line";"value"`, "invoice,line,;quantity;value")
  ) == "the first row has no column named quantity or cantidad"
  expect parse("invoice;line;quantity;value;valor") fails :bad_csv(csv.ParseError {
    line: 1,
    kind: :duplicate_column,
  })

  expect parse("invoice\tline\tquantity\tvalue") fails :missing_column(:invoice)
}

test "a heading may end with a no-break space" {
  expect refusal("invoice,line,quantity\u{a0},value\nA,1,5,1") == "accepted"
}

test "other columns are ignored, even if they share a name" {
  expect refusal("Factura,Partida,Cantidad,Unidad,Valor,Peso,Unidad\nA,1,5,pza,1,2,kg")
    == "accepted"
}

// Rows and separators

test "an empty row is skipped, even if it's short or above the headings" {
  text = each(header + "A,1,5,1\n \n", header + ",,\nA,1,5,1", ",,,\n" + header + "A,1,5,1")
  expect refusal(text) == "accepted"
}

test "an amount that's split by a comma without quotes is refused" {
  expect parse(header + "A,1,5,1,234.50") fails :bad_csv(csv.ParseError {
    line: 2,
    kind: :wrong_cell_count,
  })
}

test "with semicolons, a comma needs no quotes, and a quoted cell may have a semicolon" {
  start = each("", "\u{feff}", ";;;\r\n", "\n \n\"\";\"\"\n")
  headings =
    each("Factura; LINE ;Note, long;quantity;valor", `"invoice";"line";"a;b";"quantity";"value"`)
  expect parse("{start}{headings}\r\nF,1;1;Bolt, zinc;5;1\n;;\n\"F;2\";1,5;;6;2")
      .map(line => line.label())
    == ["F,1#1", "F;2#1,5"]
}

test "commas win if the headings name every column both ways" {
  both = "invoice,line,quantity,value,;invoice;line;quantity;value;"
  expect lines_read(both + "\nA,1,5,1,;B;2;6;2;")
    == [line_of("A", 1, Totals { quantity: 5, value: 1 })]

  // Each of these could be read with semicolons.
  expect refusal(both + "\nA,1,5,,;B;2;6;2;") == "row 2: the value is blank"
  expect parse(both + ",valor\n;B;2;6;2;") fails :bad_csv(csv.ParseError {
    line: 1,
    kind: :duplicate_column,
  })
}

test "every row is divided as the headings are" {
  text = each(header + "A,1,5,1\nA;2;5;1", semicolon_header + "A;1;5;1\nA,2,5,1")
  expect parse(text) fails :bad_csv(csv.ParseError { line: 3, kind: :wrong_cell_count })
}

// Ditto marks

test "every row keeps its own amounts, unless a bare ditto mark gets the file refused" (seed: u32) {
  var rng = random.new(seed)
  lines = List.filled_by(2 + rng.below(4), i => line_of("A", i, Totals {
    quantity: Quantity(i),
    value: Money(10 + i),
  }))

  // The cells with even positions are notes.
  var rows: List<List<Text>> = [["", "invoice", "", "line", "", "quantity", "", "value", ""]]
  for i in 0..lines.size {
    rows.push(["", "A", "", "{i}", "", "{i}", "", "{10 + i}", ""])
  }

  for edit row in rows { row[2 * rng.below(5)] = pick(edit rng, good_notes) }

  (ditto_count, usual_column) = (each(0..5), rng.below(9))
  for _ in 0..ditto_count {
    column = if rng.below(4) == 0 { rng.below(9) } else { usual_column }
    rows[rng.below(rows.size)][column] = "\"" + pick(edit rng, padding)
  }

  text =
    rows.map(row => row.join(",")).join(pick(edit rng, ["\n", "\r\n"])).replace(",", each(",", ";"))
  if ditto_count == 0 {
    expect lines_read(text) == lines
  } else {
    expect refusal(text) != "accepted"
  }
}

test "a cell with a line break is a ditto mark exactly when it starts with it or a separator" {
  (line_end, start) = (each("\n", "\r\n", "\r"), each("", ",", ",x", "x", "x,", `""`, `"",`))
  cell = "\"{each("", " ", " \t\u{a0}\u{200b}")}{start}{line_end}y\""

  // The earlier cells that have line breaks mustn't upset the row's number.
  (text, row) = each(
    ("invoice,line,quantity,value,{cell}\nA,1,5,1,", 1),
    (header + "{cell},1,5,1", 2),
    (header + "\"A\nB\",1,5,1\n\n\"C\nD\",{cell},5,1", 5),
  )
  expect refusal(text.replace(",", each(",", ";")))
    == if start is "" | "," | ",x" { ditto_refusal(row) } else { "accepted" }
}

test "a cell that starts with the other separator isn't a ditto mark" {
  expect refusal(each(header + "\";\nA\",1,5,1", semicolon_header + "\",\nA\";1;5;1")) == "accepted"
}

test "ditto marks are named even if the merged row is empty or has the wrong width" {
  expect refusal(header + each("\"\n\"\nA,1,5,1", "A,\",5,1\n\",2,5,1")) == ditto_refusal(2)
}
