import ./file_helpers { header }
import ./invoices { parse }

// Python's cp1252 gives these for the bytes from 0x80. The five that it refuses keep their numbers.
const windows_codes: List<u32> = [
  0x20ac, 0x81, 0x201a, 0x192, 0x201e, 0x2026, 0x2020, 0x2021, 0x2c6, 0x2030, 0x160, 0x2039, 0x152,
  0x8d, 0x17d, 0x8f, 0x90, 0x2018, 0x2019, 0x201c, 0x201d, 0x2022, 0x2013, 0x2014, 0x2dc, 0x2122,
  0x161, 0x203a, 0x153, 0x9d, 0x17e, 0x178,
]

test "a line that isn't UTF-8 is read as Windows-1252" {
  expect parse(concat([header, "A", [0xd1], "O,1,1,1"]))[0].label() == "AÑO#1"
}

test "each row is read in its own encoding, whatever the others are in" {
  byte = each(0x80..=0xff)
  code = windows_codes.get(byte - 0x80) else u32(byte)
  spellings: List<List<u8>> = [[u8(byte)], concat(["{Char(code)}"])]
  (start, line_end) = each(("", "\n"), ("\u{feff}", "\r\n"))
  (first, second) = (spellings[each(0, 1)], spellings[each(0, 1)])
  rows = concat([start, header, "A", first, "B,1,5,1", line_end, "A", second, "B,"])

  expect parse(concat([rows, "2,6,2"]))
    == parse(header + "A{Char(code)}B,1,5,1\nA{Char(code)}B,2,6,2")
  expect parse(concat([rows, "1,6,2"])) fails :repeated(3, 2)
}

test "an encoding covers one whole line of the file, and not a cell or a row" {
  expect parse(concat([header, "\"Ñ\n", [0xd1], "\",1,1,1"]))[0].label() == "Ñ Ñ#1"
  expect parse(concat([header, "Ñ,", [0xd1], ",1,1"]))[0].label() == "Ã‘#Ñ"
}
