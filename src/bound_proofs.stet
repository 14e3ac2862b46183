// Why the bound in clues.stet is never above a dish's true distance.
part of clues

spec fn is_hit(clues: Clues, query: Vector, i: Int) -> Bool {
  require 0 <= i < 10_000

  has_bit(clues.telling[i / 64], i % 64) and query.bit(i) != has_bit(clues.harmless[i / 64], i % 64)
}

// Counts the hits among the first `n` bits.
spec fn bit_hits(clues: Clues, query: Vector, n: Int) -> Int {
  require 0 <= n <= 10_000

  if n == 0 {
    0
  } else {
    bit_hits(clues, query, n - 1) + Int(is_hit(clues, query, n - 1))
  }
}

proof fn word_counts_its_hits(clues: Clues, query: Vector, w: Int, n: Int) {
  require 0 <= w < full_words, 0 <= n <= 64

  spec word = (query.words[w] ^ clues.harmless[w]) & clues.telling[w]
  claim bit_hits(clues, query, 64 * w + n)
    == bit_hits(clues, query, 64 * w) + low_bits(word, n).count_ones()

  if n > 0 {
    word_counts_its_hits(clues, query, w, n - 1)
    one_more_bit(word, n - 1)
    prove (64 * w + n - 1) / 64 == w and (64 * w + n - 1) % 64 == n - 1
    prove has_bit(word, n - 1) == is_hit(clues, query, 64 * w + n - 1)
  }
}

proof fn words_count_their_hits(clues: Clues, query: Vector, n: Int) {
  require 0 <= n <= full_words
  claim clues.hits(query, n) == bit_hits(clues, query, 64 * n)

  if n > 0 {
    words_count_their_hits(clues, query, n - 1)
    word_counts_its_hits(clues, query, n - 1, 64)
  }
}

// In how many of the first `n` bits a query differs from a pair.
spec fn pair_misses(codes: Codebook, query: Vector, role: Int, id: Int, n: Int) -> Int {
  require 0 <= n <= 10_000

  if n == 0 { return 0 }
  pair_misses(codes, query, role, id, n - 1)
    + Int(query.bit(n - 1) != codes.pair_bit(role, id, n - 1))
}

// The same, added up over the pairs in a dish's first roles.
spec fn against(codes: Codebook, query: Vector, cast: Cast, roles: Int, n: Int) -> Int {
  require 0 <= roles <= role_count, 0 <= n <= 10_000

  if roles == 0 { return 0 }
  against(codes, query, cast, roles - 1, n)
    + if cast[roles - 1] is some(id) { pair_misses(codes, query, roles - 1, id, n) } else { 0 }
}

proof fn misses_are_distance(
  codes: Codebook,
  query: Vector,
  pair: Vector,
  role: Int,
  id: Int,
  n: Int,
) {
  require 0 <= n <= 10_000, is_pair(pair, codes, role, id)
  claim differing_bits(query, pair, n) == pair_misses(codes, query, role, id, n)

  if n > 0 { misses_are_distance(codes, query, pair, role, id, n - 1) }
}

// Each missing role stands for half the bits.
proof fn halves_are_no_more(
  pairs: Pairs,
  query: Vector,
  positions: [Size; role_count],
  cast: Cast,
  n: Int,
) {
  require 0 <= n <= role_count, pairs.stand_for(positions, cast)
  claim 2 * pairs.half_sum(query, positions, n)
    <= against(pairs.codes, query, cast, n, 10_000) + 5000 * (n - filled(cast, n))

  if n > 0 {
    halves_are_no_more(pairs, query, positions, cast, n - 1)
    if cast[n - 1] is some(id) {
      misses_are_distance(pairs.codes, query, pairs.vectors[positions[n - 1]], n - 1, id, 10_000)
    }
  }
}

// The pairs that are against a query on one bit are the noes if it has the bit, or else the ayes.
proof fn against_on_one_bit(codes: Codebook, query: Vector, cast: Cast, roles: Int, i: Int) {
  require 0 <= roles <= role_count, 0 <= i < 10_000

  spec ayes = codes.ayes(cast, roles, i)
  claim against(codes, query, cast, roles, i + 1) - against(codes, query, cast, roles, i)
    == if query.bit(i) { filled(cast, roles) - ayes } else { ayes }

  if roles > 0 { against_on_one_bit(codes, query, cast, roles - 1, i) }
}

// The inequality at the top of clues.stet. Of each two spare seats, one is against the query.
proof fn holds_for_one_bit(voters: Int, ayes: Int, tiebreak: Bool, query: Bool) {
  require 0 <= ayes <= voters <= role_count

  spec margin = 2 * ayes - voters
  spec miss = Int(query != if margin == 0 { tiebreak } else { margin > 0 })
  spec hit = Int(is_telling(margin) and query != is_harmless(margin, tiebreak))
  claim (2 + voters % 2) * miss
    >= (if query { voters - ayes } else { ayes }) + (7 - voters) / 2 - cost_of(margin) + 2 * hit
}

proof fn bits_add_up_to_bound(codes: Codebook, cast: Cast, clues: Clues, query: Vector, n: Int) {
  require 0 <= n <= 10_000
  require every i in 0..64 * full_words {
    clues.fit(i, lead(codes, cast, i), random_bit(codes.seed, tiebreak_index(cast), i))
  }

  spec voters = filled(cast, role_count)
  claim (2 + voters % 2) * codes.query_distance(query, cast, n)
    >= against(codes, query, cast, role_count, n)
      + (7 - voters) / 2 * n
      - costs(codes, cast, n)
      + 2 * bit_hits(clues, query, min(n, 64 * full_words))

  if n > 0 {
    i = n - 1
    bits_add_up_to_bound(codes, cast, clues, query, i)
    against_on_one_bit(codes, query, cast, role_count, i)
    holds_for_one_bit(
      voters,
      codes.ayes(cast, role_count, i),
      random_bit(codes.seed, tiebreak_index(cast), i),
      query.bit(i),
    )
  }
}
