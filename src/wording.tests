const accented = "àáâãäåçèéêëìíîïñòóôõöùúûüýÿ"
const capitals = "ÀÁÂÃÄÅÇÈÉÊËÌÍÎÏÑÒÓÔÕÖÙÚÛÜÝŸ"

test "the listed accents and their capitals are plain letters" {
  expect tidy(each(accented, capitals)) == "aaaaaaceeeeiiiinooooouuuuyy"
}

test "no other character beyond ASCII changes, apart from spaces and the curly apostrophe" {
  for code in 128..0x2200 {
    char = Char.of(u32(code)) else panic("it's below the surrogates")
    if char.is_space() or "{accented}{capitals}’".contains("{char}") { continue }
    expect tidy("{char}") == "{char}"
  }
}
