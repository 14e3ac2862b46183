// The bit-by-bit definitions that the word-at-a-time code is proved against, and the reasons why.
part of hypervector

// Counts the differences among the first `n` bits.
pub spec fn differing_bits(a: Vector, b: Vector, n: Int) -> Int {
  require 0 <= n <= 10_000

  if n == 0 {
    0
  } else {
    differing_bits(a, b, n - 1) + Int(a.bit(n - 1) != b.bit(n - 1))
  }
}

// Counts the votes for bit i, and only looks at the tiebreak if they're level.
pub spec fn plain_vote(voters: [Vector], tiebreak: Vector, i: Int) -> Bool {
  require 0 <= i < 10_000

  ayes = voters.count(voter => voter.bit(i))
  noes = voters.size - ayes
  if ayes == noes { tiebreak.bit(i) } else { ayes > noes }
}

pub spec fn low_bits(word: u64, n: Int) -> u64 {
  require 0 <= n <= 64

  if n == 64 { word } else { word & ((u64(1) << n) - 1) }
}

pub proof fn one_more_bit(word: u64, n: Int) {
  require 0 <= n < 64
  claim low_bits(word, n + 1).count_ones()
    == low_bits(word, n).count_ones() + Int(has_bit(word, n)) by bits
}

spec fn differing_in_words(a: Vector, b: Vector, n: Int) -> Int {
  require 0 <= n <= word_count
  claim 0 <= result <= 64 * n

  if n == 0 { return 0 }
  differing_in_words(a, b, n - 1) + (a.words[n - 1] ^ b.words[n - 1]).count_ones()
}

// Counting the ones in part of a word is the same as comparing those bits one at a time.
proof fn word_counts_its_bits(a: Vector, b: Vector, w: Int, n: Int) {
  require 0 <= w < word_count, 0 <= n <= 64, 64 * w + n <= 10_000
  claim differing_bits(a, b, 64 * w + n)
    == differing_bits(a, b, 64 * w) + low_bits(a.words[w] ^ b.words[w], n).count_ones()

  if n > 0 {
    word_counts_its_bits(a, b, w, n - 1)
    one_more_bit(a.words[w] ^ b.words[w], n - 1)
  }
}

// The words past bit 10,000 add nothing, because their padding is zero.
proof fn words_count_their_bits(a: Vector, b: Vector, n: Int) {
  require 0 <= n <= word_count
  claim differing_in_words(a, b, n) == differing_bits(a, b, min(64 * n, 10_000))

  if n > 0 {
    words_count_their_bits(a, b, n - 1)
    if n <= full_words { word_counts_its_bits(a, b, n - 1, 64) }
    if n == full_words + 1 { word_counts_its_bits(a, b, full_words, 16) }
  }
}

// The 64 ballots that a seat casts in word `w`.
spec fn ballots(voters: [Vector], tiebreak: Vector, seat: Int, w: Int) -> u64 {
  require 0 <= seat, 0 <= w < word_count

  if seat < voters.size { return voters[seat].words[w] }
  tiebreak.words[w] ^ if seat % 2 == 0 { u64(0) } else { ~u64(0) }
}

// What `bundle` works out for word `w`.
spec fn voted_word(voters: [Vector], tiebreak: Vector, w: Int) -> u64 {
  require 0 <= w < word_count

  majority_of_seven([
    ballots(voters, tiebreak, 0, w),
    ballots(voters, tiebreak, 1, w),
    ballots(voters, tiebreak, 2, w),
    ballots(voters, tiebreak, 3, w),
    ballots(voters, tiebreak, 4, w),
    ballots(voters, tiebreak, 5, w),
    ballots(voters, tiebreak, 6, w),
  ])
}

// At most three spare seats hold the tiebreak's opposite, so they can't set a padding bit.
proof fn padding_stays_zero(voters: [Vector], tiebreak: Vector) {
  require voters.size <= max_voters
  claim voted_word(voters, tiebreak, full_words) <= last_word_mask
  claim every w in full_words + 1..word_count { voted_word(voters, tiebreak, w) == 0 }
}

spec fn bit_of(word: u64, k: Int) -> Int { Int(has_bit(word, k)) }

proof fn adders_count_to_four(a: u64, b: u64, c: u64, d: u64, e: u64, f: u64, g: u64, k: Int) {
  require 0 <= k < 64
  claim has_bit(majority_of_seven([a, b, c, d, e, f, g]), k)
    == (4
      <= bit_of(a, k)
        + bit_of(b, k)
        + bit_of(c, k)
        + bit_of(d, k)
        + bit_of(e, k)
        + bit_of(f, k)
        + bit_of(g, k)) by bits
}

// Counts the votes for bit i in the first `seats` seats, spare ones included.
spec fn ayes_among(voters: [Vector], tiebreak: Vector, seats: Int, i: Int) -> Int {
  require 0 <= seats, 0 <= i < 10_000

  if seats == 0 { return 0 }
  ayes_among(voters, tiebreak, seats - 1, i)
    + Int(has_bit(ballots(voters, tiebreak, seats - 1, i / 64), i % 64))
}

proof fn voters_are_counted(voters: [Vector], tiebreak: Vector, seats: Int, i: Int) {
  require 0 <= seats <= voters.size, 0 <= i < 10_000
  claim ayes_among(voters, tiebreak, seats, i) == voters[..seats].count(voter => voter.bit(i))

  if seats > 0 { voters_are_counted(voters, tiebreak, seats - 1, i) }
}

// The even spare seats vote aye if the tiebreak's bit is set, and the odd ones if it isn't.
proof fn spare_seats_alternate(voters: [Vector], tiebreak: Vector, seats: Int, i: Int) {
  require voters.size <= seats, 0 <= i < 10_000
  claim ayes_among(voters, tiebreak, seats, i) - ayes_among(voters, tiebreak, voters.size, i)
    == if tiebreak.bit(i) {
      (seats + 1) / 2 - (voters.size + 1) / 2
    } else {
      seats / 2 - voters.size / 2
    }

  if seats > voters.size { spare_seats_alternate(voters, tiebreak, seats - 1, i) }
}

proof fn words_vote_as_bits_do(voters: [Vector], tiebreak: Vector, i: Int) {
  require voters.size <= max_voters, 0 <= i < 10_000
  claim has_bit(voted_word(voters, tiebreak, i / 64), i % 64) == plain_vote(voters, tiebreak, i)

  adders_count_to_four(
    ballots(voters, tiebreak, 0, i / 64),
    ballots(voters, tiebreak, 1, i / 64),
    ballots(voters, tiebreak, 2, i / 64),
    ballots(voters, tiebreak, 3, i / 64),
    ballots(voters, tiebreak, 4, i / 64),
    ballots(voters, tiebreak, 5, i / 64),
    ballots(voters, tiebreak, 6, i / 64),
    i % 64,
  )

  voters_are_counted(voters, tiebreak, voters.size, i)
  spare_seats_alternate(voters, tiebreak, max_voters, i)
}

// Every saved cookbook's answers depend on these four, which say how vectors follow from a seed.
// The generator is xoshiro256**, and it starts from four numbers of the seed's SplitMix64.
pub spec fn random_bit(seed: Int, index: Int, i: Int) -> Bool {
  require i >= 0

  has_bit(random_word(seed, index, i / 64), i % 64)
}

pub spec fn random_word(seed: Int, index: Int, w: Int) -> u64 {
  opaque

  (generator(seed, index, w).1 *% 5).rotate_left(7) *% 9
}

// The generator's state after `draws` words.
pub spec fn generator(seed: Int, index: Int, draws: Int) -> (u64, u64, u64, u64) {
  if draws <= 0 {
    first = 4 *% u64.wrap(index)
    return (
      mixed(seed, first +% 1),
      mixed(seed, first +% 2),
      mixed(seed, first +% 3),
      mixed(seed, first +% 4),
    )
  }

  (a, b, c, d) = generator(seed, index, draws - 1)
  (a ^ d ^ b, b ^ c ^ a, c ^ a ^ (b <<% 17), (d ^ b).rotate_left(45))
}

pub spec fn mixed(seed: Int, n: u64) -> u64 {
  x = u64.wrap(seed) +% n *% 0x9e37_79b9_7f4a_7c15
  y = (x ^ (x >> 30)) *% 0xbf58_476d_1ce4_e5b9
  z = (y ^ (y >> 27)) *% 0x94d0_49bb_1331_11eb
  z ^ (z >> 31)
}
