// Why the second fast vote, and the bound that rests on it, are right.
part of clues

spec fn is_drawn_up_to(words: Words, seed: Int, index: Int, end: Int) -> Bool {
  require end <= word_count

  every w in 0..end { words[w] == random_word(seed, index, w) }
}

spec fn seat_word(vectors: [Vector], seats: Seats, seat: Int, w: Int) -> u64 {
  require 0 <= seat < role_count, 0 <= w < word_count

  if seats[seat] < vectors.size { vectors[seats[seat]].words[w] } else { 0 }
}

// How many of the first `n` seats vote for bit i.
spec fn seat_ayes(vectors: [Vector], seats: Seats, n: Int, i: Int) -> Int {
  require 0 <= n <= role_count, 0 <= i < 64 * word_count

  if n == 0 { return 0 }
  seat_ayes(vectors, seats, n - 1, i)
    + Int(has_bit(seat_word(vectors, seats, n - 1, i / 64), i % 64))
}

spec fn seat_lead(vectors: [Vector], seats: Seats, has_seven: Bool, i: Int) -> Int {
  opaque

  require 0 <= i < 64 * word_count

  n = if has_seven { 7 } else { 6 }
  2 * seat_ayes(vectors, seats, n, i) - n
}

spec fn seat_costs(vectors: [Vector], seats: Seats, has_seven: Bool, n: Int) -> Int {
  require 0 <= n <= 64 * word_count
  claim 0 <= result <= 4 * n

  if n == 0 { return 0 }
  seat_costs(vectors, seats, has_seven, n - 1)
    + cost_of(seat_lead(vectors, seats, has_seven, n - 1))
}

// What `count_votes` works out for word `w`.
spec fn weighed(
  vectors: [Vector],
  seats: Seats,
  has_seven: Bool,
  tiebreak: Words,
  w: Int,
) -> Votes {
  opaque

  require 0 <= w < word_count

  weigh(
    [
      seat_word(vectors, seats, 0, w),
      seat_word(vectors, seats, 1, w),
      seat_word(vectors, seats, 2, w),
      seat_word(vectors, seats, 3, w),
      seat_word(vectors, seats, 4, w),
      seat_word(vectors, seats, 5, w),
      seat_word(vectors, seats, 6, w),
    ],
    tiebreak[w],
    has_seven,
  )
}

// What the bits of the first `n` words cost, beyond 2 each.
spec fn extra_costs(
  vectors: [Vector],
  seats: Seats,
  has_seven: Bool,
  tiebreak: Words,
  n: Int,
) -> Int {
  require 0 <= n <= word_count
  claim 0 <= result <= 128 * n

  if n == 0 { return 0 }
  votes = weighed(vectors, seats, has_seven, tiebreak, n - 1)
  extra_costs(vectors, seats, has_seven, tiebreak, n - 1)
    + votes.telling.count_ones()
    + votes.unanimous.count_ones()
}

spec fn Votes.fit(self, k: Int, lead: Int, tiebreak: Bool) -> Bool {
  has_bit(@telling, k) == is_telling(lead)
    and has_bit(@unanimous, k) == (lead >= 6 or lead <= -6)
    and (not is_telling(lead) or has_bit(@harmless, k) == is_harmless(lead, tiebreak))
}

proof fn adders_weigh_votes(
  a: u64,
  b: u64,
  c: u64,
  d: u64,
  e: u64,
  f: u64,
  g: u64,
  tiebreak: u64,
  k: Int,
) {
  require 0 <= k < 64

  spec six = Int(has_bit(a, k))
    + Int(has_bit(b, k))
    + Int(has_bit(c, k))
    + Int(has_bit(d, k))
    + Int(has_bit(e, k))
    + Int(has_bit(f, k))
  claim weigh([a, b, c, d, e, f, g], tiebreak, false)
    .fit(k, 2 * six - 6, has_bit(tiebreak, k)) by bits
  claim weigh([a, b, c, d, e, f, g], tiebreak, true)
    .fit(k, 2 * (six + Int(has_bit(g, k))) - 7, has_bit(tiebreak, k)) by bits
}

proof fn weighs_each_bit(
  vectors: [Vector],
  seats: Seats,
  has_seven: Bool,
  tiebreak: Words,
  w: Int,
  k: Int,
) {
  require 0 <= w < word_count, 0 <= k < 64
  claim weighed(vectors, seats, has_seven, tiebreak, w)
    .fit(k, seat_lead(vectors, seats, has_seven, 64 * w + k), has_bit(tiebreak[w], k))

  prove (64 * w + k) / 64 == w and (64 * w + k) % 64 == k

  unfold seat_ayes(vectors, seats, 7, 64 * w + k) 8
  adders_weigh_votes(
    seat_word(vectors, seats, 0, w),
    seat_word(vectors, seats, 1, w),
    seat_word(vectors, seats, 2, w),
    seat_word(vectors, seats, 3, w),
    seat_word(vectors, seats, 4, w),
    seat_word(vectors, seats, 5, w),
    seat_word(vectors, seats, 6, w),
    tiebreak[w],
    k,
  )
}

proof fn word_adds_up_costs(
  vectors: [Vector],
  seats: Seats,
  has_seven: Bool,
  tiebreak: Words,
  w: Int,
  n: Int,
) {
  require 0 <= w < word_count, 0 <= n <= 64

  spec votes = weighed(vectors, seats, has_seven, tiebreak, w)
  claim seat_costs(vectors, seats, has_seven, 64 * w + n)
    == seat_costs(vectors, seats, has_seven, 64 * w)
      + 2 * n
      + low_bits(votes.telling, n).count_ones()
      + low_bits(votes.unanimous, n).count_ones()

  if n > 0 {
    word_adds_up_costs(vectors, seats, has_seven, tiebreak, w, n - 1)
    weighs_each_bit(vectors, seats, has_seven, tiebreak, w, n - 1)
    one_more_bit(votes.telling, n - 1)
    one_more_bit(votes.unanimous, n - 1)
  }
}

proof fn words_add_up_costs(
  vectors: [Vector],
  seats: Seats,
  has_seven: Bool,
  tiebreak: Words,
  n: Int,
) {
  require 0 <= n <= word_count
  claim seat_costs(vectors, seats, has_seven, 64 * n)
    == 128 * n + extra_costs(vectors, seats, has_seven, tiebreak, n)

  if n > 0 {
    words_add_up_costs(vectors, seats, has_seven, tiebreak, n - 1)
    word_adds_up_costs(vectors, seats, has_seven, tiebreak, n - 1, 64)
  }
}

proof fn padding_has_no_ayes(vectors: [Vector], seats: Seats, n: Int, i: Int) {
  require 0 <= n <= role_count, 10_000 <= i < 64 * word_count
  claim seat_ayes(vectors, seats, n, i) == 0

  if n > 0 { padding_has_no_ayes(vectors, seats, n - 1, i) }
}

proof fn padding_is_unanimous(vectors: [Vector], seats: Seats, has_seven: Bool, n: Int) {
  require 10_000 <= n <= 64 * word_count
  claim seat_costs(vectors, seats, has_seven, n)
    == seat_costs(vectors, seats, has_seven, 10_000) + 4 * (n - 10_000)

  if n > 10_000 {
    padding_is_unanimous(vectors, seats, has_seven, n - 1)
    padding_has_no_ayes(vectors, seats, if has_seven { 7 } else { 6 }, n - 1)
  }
}

spec fn is_uniform(vector: Vector, bit: Bool) -> Bool {
  opaque

  every i in 0..10_000 { vector.bit(i) == bit }
}

spec fn is_pair(vector: Vector, codes: Codebook, role: Int, id: Int) -> Bool {
  opaque

  every i in 0..10_000 { vector.bit(i) == codes.pair_bit(role, id, i) }
}

// Whether a spare seat's voter is at `start`, and a role's pairs come after it.
spec fn has_shelf(
  vectors: [Vector],
  start: Size,
  codes: Codebook,
  role: Int,
  shelf: [Size],
) -> Bool {
  start + shelf.size < vectors.size
    and is_uniform(vectors[start], role == 1)
    and every at in start + 1..start + 1 + shelf.size {
      is_pair(vectors[at], codes, role, shelf[at - start - 1])
    }
}

spec fn are_positions(
  positions: [Size; role_count],
  book: Cookbook,
  pairs: Pairs,
  dish: Int,
) -> Bool {
  every role in 0..role_count {
    positions[role] == pairs.starts[role] + book.pick(dish, role)
      and book.pick(dish, role) <= book.heading.shelves[role].size
  }
}

// Whether these are the positions of a dish's pairs, and of the roles that it lacks.
spec fn Pairs.stand_for(self, positions: [Size; role_count], cast: Cast) -> Bool {
  every role in 0..role_count {
    at = positions[role]
    at < @vectors.size
      and if cast[role] is some(id) {
        is_pair(@vectors[at], @codes, role, id) and not @starts.has(at)
      } else {
        @starts.has(at)
      }
  }
}

proof fn positions_hold_pairs(
  positions: [Size; role_count],
  book: Cookbook,
  pairs: Pairs,
  dish: Int,
) {
  require pairs.is_for(book), are_positions(positions, book, pairs, dish)
  claim pairs.stand_for(positions, book.written_cast(dish))
}

// By how much the ayes exceed the noes, among a dish's pairs.
spec fn lead(codes: Codebook, cast: Cast, i: Int) -> Int {
  2 * codes.ayes(cast, role_count, i) - filled(cast, role_count)
}

spec fn costs(codes: Codebook, cast: Cast, n: Int) -> Int {
  if n <= 0 {
    0
  } else {
    costs(codes, cast, n - 1) + cost_of(lead(codes, cast, n - 1))
  }
}

spec fn Pairs.are_seated(self, seats: Seats, cast: Cast) -> Bool {
  every i in 0..10_000 {
    seat_lead(@vectors, seats, filled(cast, role_count) % 2 == 1, i) == lead(@codes, cast, i)
  }
}

spec fn has_tiebreak(words: Words, codes: Codebook, cast: Cast) -> Bool {
  is_drawn_up_to(words, codes.seed, tiebreak_index(cast), word_count)
}

// Only whole words' hits are ever counted, so the last 16 bits' clues don't matter.
spec fn are_clues_to(clues: Clues, allowance: Int, codes: Codebook, cast: Cast) -> Bool {
  opaque

  2 * allowance >= costs(codes, cast, 10_000) + 5000 * (1 - filled(cast, role_count) % 2)
    and every i in 0..64 * full_words {
      clues.fit(i, lead(codes, cast, i), random_bit(codes.seed, tiebreak_index(cast), i))
    }
}

proof fn pairs_are_counted(
  pairs: Pairs,
  positions: [Size; role_count],
  seats: Seats,
  cast: Cast,
  n: Int,
  i: Int,
) {
  require 0 <= n <= role_count, 0 <= i < 10_000, pairs.stand_for(positions, cast)
  require every role in 0..role_count {
    cast[role] is none or seats[filled(cast, role)] == positions[role]
  }

  claim seat_ayes(pairs.vectors, seats, filled(cast, n), i) == pairs.codes.ayes(cast, n, i)

  if n > 0 { pairs_are_counted(pairs, positions, seats, cast, n - 1, i) }
}

// The odd spare seats vote aye, and the even ones no.
proof fn spare_seats_cancel(pairs: Pairs, seats: Seats, voters: Int, n: Int, i: Int) {
  require 0 <= voters <= n <= role_count, 0 <= i < 10_000
  require every spare in voters..role_count { seats[spare] == pairs.starts[spare % 2] }
  claim seat_ayes(pairs.vectors, seats, n, i)
    == seat_ayes(pairs.vectors, seats, voters, i) + n / 2 - voters / 2

  if n > voters {
    spare_seats_cancel(pairs, seats, voters, n - 1, i)
    prove pairs.vectors[seats[n - 1]].bit(i) == (n % 2 == 0)
  }
}

proof fn seats_cost_the_same(pairs: Pairs, seats: Seats, cast: Cast, n: Int) {
  require 0 <= n <= 10_000, pairs.are_seated(seats, cast)
  claim seat_costs(pairs.vectors, seats, filled(cast, role_count) % 2 == 1, n)
    == costs(pairs.codes, cast, n)

  if n > 0 { seats_cost_the_same(pairs, seats, cast, n - 1) }
}

pub proof fn picks_fill_roles(picks: Picks, cast: Cast, n: Int) {
  require 0 <= n <= role_count,
    every role in 0..role_count { (picks[role] > 0) == (cast[role] is not none) }
  claim picks[..n].count(pick => pick > 0) == filled(cast, n)

  if n > 0 { picks_fill_roles(picks, cast, n - 1) }
}
