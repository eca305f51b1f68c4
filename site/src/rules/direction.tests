import unicode

fn letters_of(script: Str) -> List<Text> {
  ranges = unicode.property_ranges(script) else panic("no such script")
  ranges.chunks(2)
    .list()
    .flat_map(it => List.filled_by(it[1] - it[0] + 1, i => "{Char(it[0] + i)}"))
}

test "text in a left-to-right script stays as it is, letter for letter" {
  script = each("ASCII", "Latin", "Greek", "Cyrillic", "Hiragana", "Emoji")
  expect letters_of(script).all(letter => isolated("Zo{letter}") == "Zo{letter}")
}

test "any right-to-left letter is isolated, wherever it comes" {
  script = each("Hebrew", "Arabic", "Syriac", "Thaana", "Nko", "Adlam", "Hanifi_Rohingya")
  for letter in letters_of(script) {
    expect isolated("Zoe {letter}") == "\u{2068}Zoe {letter}\u{2069}"
    expect unmarked(isolated(letter)) == letter
  }
}

test "nothing in the text can end its isolation early, or leave it open" {
  stray = each("\u{2066}", "\u{2067}", "\u{2068}", "\u{2069}", "\u{2029}", "\u{85}")
  expect isolated("{stray}נו{stray}עה{stray}") == "\u{2068}נועה\u{2069}"
}
