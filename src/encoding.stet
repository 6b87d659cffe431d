// Decodes a file that may join exports in UTF-8 and in Windows-1252, which is Excel's plain CSV.

// Windows-1252 differs from Latin-1 only in the bytes from 0x80 to 0x9f. The five that it leaves
// undefined are read as in Latin-1, so that they stay different. lib/charset would replace them.
const windows_chars = "€\u{81}‚ƒ„…†‡ˆ‰Š‹Œ\u{8d}Ž\u{8f}\u{90}‘’“”•–—˜™š›œ\u{9d}žŸ".char_list()

// Reads each line as UTF-8 if it's valid, and otherwise as Windows-1252.
pub fn decode(bytes: [u8]) -> Text {
  if bytes.utf8() is some(whole) { return whole }

  var text = "", separator: Str = ""
  for line in bytes.split('\n') {
    text.add(separator)
    separator = "\n"
    if line.utf8() is some(utf8) {
      text.add(utf8)
    } else {
      for byte in line { text.push_char(from_windows_1252(byte)) }
    }
  }

  text
}

fn from_windows_1252(byte: u8) -> Char {
  if byte is 0x80..=0x9f { windows_chars[byte - 0x80] } else { Char(byte) }
}
