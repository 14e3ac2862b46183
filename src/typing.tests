// Helpers for tests of the odd things that a cook might type.
import sim

// These are the words that could run together with a question's own, or with a dish's.
pub const awkward_words: List<Text> = [
  "a", "the", "as", "what", "what's", "is", "to", "part", "in", "like", "plays", "s", "x's", ".",
]

// Adds, drops or changes up to `slips` letters. Each new letter is one of `strays`.
pub fn mistype(name: Str, slips: Int, strays: [Char]) -> Text {
  var letters = name.char_list()
  for _ in 0..slips {
    at = Sim.below(letters.size + 1)
    if at < letters.size and Sim.below(3) > 0 { _ = letters.remove(at) }
    if Sim.below(3) > 0 { letters.insert(at, strays[Sim.below(strays.size)]) }
  }

  letters.map(letter => "{letter}").join("")
}
