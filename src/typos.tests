test "tallies never rule out a text that's two slips away" (text: List<u8>, ends: [u8?; 4]) {
  before = ends[..2].filter_map(byte => byte)
  after = ends[2..].filter_map(byte => byte)
  expect may_be_near(tally(text + before), tally(text + after))
}

test "leaving out shared ends changes no count" (first: List<Bool>, second: List<Bool>) {
  a = first.first_items(6).map(bit => u8(bit))
  b = second.first_items(6).map(bit => u8(bit))
  for allowed in -1..=3 { expect slips(a, b, allowed) == slips_by_table(a, b, allowed) }
}

test "many names get the guesses that each would alone" (spellings: List<List<u8>>) {
  words = spellings.map(letters => letters.first_items(6).map(k => "abq1 "[k % 5]).utf8_lossy())
  typed = words[..words.size / 2].map(word => Typed(word))
  names = words[words.size / 2..].map(word => word[..])
  for i, guess in likely_meant_by_each(typed, names) {
    expect guess == likely_meant(typed[i], names)
  }
}

expect slips("kitten", "sitting", 3) == 3 and slips("kitten", "sitting", 2) is none
expect slips("", "ab", 2) == 2 and slips("dal", "dal", 0) == 0
expect likely_meant(Typed("trifel"), ["truffle", "trifle"]) == "trifle"
expect likely_meant(Typed("fig tarts"), ["fig art", "fig tart", "fig tarte"]) == "fig tart"
expect likely_meant(Typed("ham"), ["dal"]) is none
