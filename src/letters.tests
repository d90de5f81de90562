fn spelling(text: Str) -> List<Char> { letters_of(text).map(letter => letter.char) }

test "every character is read the same in either case, and composed or decomposed" {
  set_time_limit(120s)
  for code in 0..0x20000 {
    char = Char.of(u32(code)) else continue
    text = "{char}"
    decomposed = unicode.nfkd(text)

    // The iota subscript of ancient Greek is an accent by itself, and a letter in capitals.
    if decomposed.contains("\u{345}") { continue }
    for other in [decomposed, unicode.upper(text), unicode.lower(text)] {
      if other != text { expect spelling(other) == spelling(text) }
    }
  }
}
