test "text looks blank exactly when none of it is seen" {
  for code in 0..=0x10ffff {
    c = Char.of(u32(code)) else continue
    text = " {c}\u{200b}"
    expect (code, looks_blank(text)) == (code, as_seen(text).is_empty())
  }
}
