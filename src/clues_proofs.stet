// Why the second fast vote, and the bound that rests on it, are right.
part of clues

spec fn is_drawn_up_to(words: Words, seed: Int, index: Int, end: Int) -> Bool {
  require end <= word_count

  every w in 0..end { words[w] == random_word(seed, index, w) }
}
