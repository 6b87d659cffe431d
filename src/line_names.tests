import ./file_helpers { header }

// Each row is an invoice's number and a line's, with a comma between them.
fn named(rows: [Str], name: Str) -> LineSet {
  lines_named(invoices.parse(header + rows.map(row => "{row},1,1\n").join("")), name)
}

test "a name is one line, or all of an invoice's wherever they are" {
  rows: List<Str> = ["F-1,1", "F-11,1", "f-1,2", "0041,1", "41,02", "AÑO 7,b"]
  expect named(rows, each("F-1#2", "f-1#02", " F-1 # 2\u{200b}")) == 0b100
  expect named(rows, each("F-1", "f-1\u{a0}")) == 0b101
  expect named(rows, each("41", "041")) == 0b11000
  expect named(rows, "00041#2") == 0b10000
  expect named(rows, each("año  7", "an\u{303}o 7#B")) == 0b100000
  expect named(rows, each("F", "F-01", "F-1#3", "F-1#1#1", "1", "#1", "F-1#")) fails :unknown
}

test "a blank doesn't name the number 0" {
  rows: List<Str> = ["0,0", "A,000"]
  expect named(rows, each("00", "0#00")) == 0b1 and named(rows, "A#0") == 0b10
  expect named(rows, each("", " ", "#", "0#", "#0", "A#", "A# ")) fails :unknown
}

test "a name with a # in a number has to fit just one invoice or line" {
  expect named(["A#1,2", "A#1,3", "A,2"], "A#1") == 0b11
  expect named(["A,1", "A#1,2"], "A#1") fails :ambiguous
  expect named(["A,1", "A#1,2"], "A#01") == 0b1
  expect named(["A#1,2", "A,1#2"], "A#1#2") fails :ambiguous
  expect named(["A#1,2", "A,1#2"], "A#1#02") == 0b1
  expect named(["A#1,3", "A,1#2"], "A#1#2") == 0b10
}
