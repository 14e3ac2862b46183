const accented = "àáâãäåçèéêëìíîïñòóôõöùúûüýÿ"
const capitals = "ÀÁÂÃÄÅÇÈÉÊËÌÍÎÏÑÒÓÔÕÖÙÚÛÜÝŸ"

test "the listed accents and their capitals are plain letters" {
  expect tidy(each(accented, capitals)) == "aaaaaaceeeeiiiinooooouuuuyy"
}

test "no other character beyond ASCII changes, apart from spaces and the curly apostrophe" {
  for code in 128..0x2200 {
    char = Char.of(u32(code)) else panic("it's below the surrogates")
    if char.is_space() or "{accented}{capitals}’".contains("{char}") { continue }
    expect tidy("{char}") == "{char}"
  }
}

test "a letter and an accent are a plain letter just when they're a way to write a listed one" {
  listed = Set.of("{accented}{capitals}".char_list().map(char => unicode.nfd("{char}")))
  printable = List.filled_by(94, i => Char(u8(33 + i)))
  for letter in printable + "{accented}{capitals}øıαе".char_list() {
    for code in 0x2ff..=0x370 {
      accent = Char.of(u32(code)) else panic("it's below the surrogates")
      kept = if listed.has(unicode.nfd("{letter}{accent}")) { "" } else { "{accent}" }
      expect tidy("{letter}{accent}") == tidy("{letter}") + kept
    }
  }
}

test "either way of writing a listed letter is tidied alike, whatever is around it" (
  drawn: List<(u8, Bool)>,
) {
  letters = "{accented}{capitals}".char_list()
  others: List<Text> = ["e", "N", "q", " ", "\u{301}", "\u{303}", "\u{327}", "\u{31b}"]
  var joined = "", apart = ""
  for (which, is_listed) in drawn {
    piece = if is_listed { "{letters[which % letters.size]}" } else { others[which % others.size] }
    joined.add(piece)
    apart.add(unicode.nfd(piece))
  }

  expect tidy(apart) == tidy(joined)
}

test "an accent stays unless it comes straight after its letter" {
  expect tidy("e\u{301}\u{301}") == "e\u{301}" and tidy("e\u{323}\u{302}") == "e\u{323}\u{302}"
  expect tidy("\u{301}e \u{301}") == "\u{301}e \u{301}"
}
