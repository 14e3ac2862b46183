// Vectors of ten thousand bits, and what can be done with them a word at a time.
part hypervector_proofs

import random

pub const dimensions = 10_000
pub const max_voters = 7  // The adders in `majority_of_seven` set this.

// A vector is padded to whole rows of eight words, which is the widest that a processor works on at
// once, so no loop has a remainder.
pub const row_words = 8
pub const word_count = 160
pub const full_words = dimensions / 64
pub const last_word_mask = (u64(1) << (dimensions % 64)) - 1

pub type Distance = Int where 0 <= it <= dimensions

// Bit i is bit `i % 64` of word `i / 64`. The padding is always zero, so it adds to no distance.
pub type Vector { pub readonly words: [u64; word_count] }
  claim @words[full_words] <= last_word_mask
  claim every w in full_words + 1..word_count { @words[w] == 0 }

pub fn Vector.zero() -> Vector {
  claim every i in 0..10_000 { not result.bit(i) }

  Vector { words: [0; word_count] }
}

pub fn Vector.ones() -> Vector {
  claim every i in 0..10_000 { result.bit(i) }

  var words = [u64(0); word_count]
  for w in 0..full_words { words[w] = ~u64(0) }
  words[full_words] = last_word_mask
  Vector { words }
}

// Returns the vector whose bit i is `is_set(i)`. It's slow, and is for stating a vector exactly.
pub fn Vector.of_bits(is_set: fn(Int) -> Bool) -> Vector {
  var words = [u64(0); word_count]
  for i in 0..dimensions {
    if is_set(i) { words[i / 64] |= u64(1) << (i % 64) }
  }

  Vector { words }
}

// Returns one of a seed's many unrelated vectors. It's the same on every machine.
pub fn Vector.random(seed: Int, index: Int) -> Vector {
  claim every i in 0..10_000 { result.bit(i) == random_bit(seed, index, i) }

  var rng = random.stream(seed, index), words = [u64(0); word_count]
  spec first = 4 *% u64.wrap(index)
  prove rng.stand_in().0 == mixed(seed, first +% 1)
  prove rng.stand_in().1 == mixed(seed, first +% 2)
  prove rng.stand_in().3 == mixed(seed, first +% 4)
  for w in 0..full_words {
    invariant rng.stand_in() == generator(seed, index, w)
    invariant every earlier in 0..w { words[earlier] == random_word(seed, index, earlier) }

    words[w] = rng.next()
  }

  words[full_words] = rng.next() & last_word_mask
  prove every k in 0..16 {
    has_bit(words[full_words], k) == has_bit(random_word(seed, index, full_words), k)
  }

  Vector { words }
}

pub fn Vector.bit(self, i: Int) -> Bool {
  require 0 <= i < dimensions

  (@words[i / 64] >> (i % 64)) & 1 == 1
}

// Binds two vectors by XOR. Binding the result to either of them gives back the other, so this also
// unbinds.
pub inline fn bind(a: Vector, b: Vector) -> Vector {
  claim every i in 0..10_000 { result.bit(i) == (a.bit(i) != b.bit(i)) }

  var words = [u64(0); word_count]
  for w in 0..word_count { words[w] = a.words[w] ^ b.words[w] }
  Vector { words }
}

// Returns the Hamming distance: the number of bits in which the two differ. It's inline so that it
// gets the vector instructions of the `simd` function that calls it.
pub inline fn distance(a: Vector, b: Vector) -> Distance {
  claim result == differing_bits(a, b, 10_000)

  // A lane counts at most 64 bits in each row, so it never wraps.
  var lanes = [u64(0); row_words]
  for row in 0..word_count / row_words {
    invariant lanes.sum() == differing_in_words(a, b, row * row_words)

    for lane in 0..row_words {
      invariant lanes.sum() == differing_in_words(a, b, row * row_words + lane)

      w = row * row_words + lane
      lanes[lane] +%= u64((a.words[w] ^ b.words[w]).count_ones())
    }
  }

  var total = u64(0)
  for lane, count in lanes {
    invariant total == lanes[..lane].sum()

    total +%= count
  }

  proof words_count_their_bits(a, b, word_count)
  Int(total)
}

// Bundles vectors by a majority vote on each bit. Where the vote is tied, `tiebreak` decides.
//
// There are always seven seats at the vote. The spare ones take the tiebreak and its opposite in
// turn, so they cancel in pairs, and leave one casting vote just when the voters are even in
// number.
pub simd fn bundle(voters: [Vector], tiebreak: Vector) -> Vector {
  require voters.size <= max_voters
  claim every i in 0..10_000 { result.bit(i) == plain_vote(voters, tiebreak, i) }

  var words = [u64(0); word_count]
  for row in 0..word_count / row_words {
    start = row * row_words
    var seats = [[u64(0); row_words]; max_voters]
    for seat in 0..max_voters {
      invariant every filled in 0..seat {
        every lane in 0..row_words {
          seats[filled][lane] == ballots(voters, tiebreak, filled, start + lane)
        }
      }

      if seat < voters.size {
        for lane in 0..row_words { seats[seat][lane] = voters[seat].words[start + lane] }
      } else {
        flip = if seat % 2 == 0 { u64(0) } else { ~u64(0) }
        for lane in 0..row_words { seats[seat][lane] = tiebreak.words[start + lane] ^ flip }
      }
    }

    for lane in 0..row_words {
      invariant every w in 0..start + lane { words[w] == voted_word(voters, tiebreak, w) }

      words[start + lane] = majority_of_seven([
        seats[0][lane],
        seats[1][lane],
        seats[2][lane],
        seats[3][lane],
        seats[4][lane],
        seats[5][lane],
        seats[6][lane],
      ])
    }
  }

  proof padding_stays_zero(voters, tiebreak)
  prove every i in 0..10_000 {
    has_bit(words[i / 64], i % 64) == plain_vote(voters, tiebreak, i)
  } by {
    words_vote_as_bits_do(voters, tiebreak, i)
  }

  Vector { words }
}

// Holds 64 votes at once. Three full adders reduce each vote's seven ballots to three carries,
// worth two each, and a sum bit. Four ballots win, so two carries are needed, and the sum bit can't
// matter.
inline fn majority_of_seven(ballots: [u64; max_voters]) -> u64 {
  [a, b, c, d, e, f, g] = ballots
  majority_of_three(
    majority_of_three(a, b, c),
    majority_of_three(d, e, f),
    majority_of_three(a ^ b ^ c, d ^ e ^ f, g),
  )
}

inline fn majority_of_three(a: u64, b: u64, c: u64) -> u64 { (a & b) | (c & (a ^ b)) }
