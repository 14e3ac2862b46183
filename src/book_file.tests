import ./kitchen

test "a cookbook reads back as it was saved" (seed: Int, count: u8) {
  book = kitchen.invent(seed, count)
  expect decode(encode(book)) == book
}

test "a file that's cut short, extended or changed in any bit is refused" {
  file = encode(kitchen.invent(1, 2))
  expect decode(file + [0]) fails :damaged
  for at in 0..file.size {
    expected: Unreadable = if at < signature.size { :foreign } else { :damaged }
    expect refusal(file[..at]) == expected
    for bit in 0..8 {
      var changed = copy file
      changed[at] ^= u8(1) << bit
      expect refusal(changed) == expected
    }
  }
}

fn refusal(file: [u8]) -> Unreadable? {
  _ = decode(file) catch reason { return reason }
  none
}

// A Cookbook without its rules, to write files that the program never would.
data Forgery { seed: Int, ingredients: List<Text>, recipes: List<ForgedRecipe> }
data ForgedRecipe { name: Text, cast: cookbook.Cast }

Forgery is bytes.Bytes

fn forge(ingredient: Str, base: Size) -> List<u8> {
  recipe = ForgedRecipe { name: "toast", cast: [base, none, none, none, none, none, none] }
  body = bytes.encode(Forgery { seed: 1, ingredients: [ingredient], recipes: [recipe] })
  concat([signature, crc.crc32(0, body).le_bytes(), body])
}

test "a right checksum doesn't let in an impossible cookbook" {
  expect refusal(forge("bread", 0)) is none
  expect refusal(forge("bread", 1)) == :invalid
  expect refusal(forge("bread\u{1b}[2J", 0)) == :invalid
}
