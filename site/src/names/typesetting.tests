test "a name shrinks, then closes up, then wraps between its words, and then turns" {
  settings = all_for("GRAND DUCHY OF VALDORIA").filter(setting => not setting.breaks_words)
  expect settings.map(setting => setting.size) == [25, 22, 19, 17, 15, 13, 11, 9, 9, 9, 9, 9, 9]
  expect settings[8..].map(setting => setting.lines.join("/")) == [
    "GRAND DUCHY OF VALDORIA",
    "GRAND DUCHY/OF VALDORIA",
    "GRAND/DUCHY OF/VALDORIA",
    "GRAND/DUCHY/OF/VALDORIA",
    "GRAND DUCHY OF VALDORIA",
  ]
  expect settings.find_where(setting => setting.is_turned) == 12
}

test "a word that's broken keeps each accent with its letter" {
  broken = all_for("E\u{301}A\u{30a}").filter(setting => setting.breaks_words)
  expect broken.map(setting => setting.lines.join("/")) == ["E\u{301}/A\u{30a}"]
}

// The field takes 24 characters, and each may become three in capitals.
type Name = Text where it.char_count() <= 72

fn ink_of(text: Str) -> Text { text.words().list().join("") }

test "every setting has each letter once and in order, at a size from 9 to 25" (name: Name) {
  for setting in all_for(name) {
    expect ink_of(setting.lines.join("")) == ink_of(name) and 9 <= setting.size <= 25
    if not setting.breaks_words {
      expect setting.lines.join(" ").words().list() == name.words().list()
    }
  }
}
