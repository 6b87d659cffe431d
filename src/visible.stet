// Pasted text often has invisible characters or no-break spaces.
import unicode

// Returns the words that a person would see, with one space between them.
pub fn as_seen(text: Str) -> Text {
  visible = unicode.split_where(text, unicode.is_default_ignorable).join("")
  unicode.words(visible).join(" ")
}

// There's nothing in it for a person to see.
pub fn looks_blank(text: Str) -> Bool {
  text.chars.all(c => c.is_space() or unicode.is_default_ignorable(c))
}
