// Why a distance between vectors is one between the dishes and pairs that they stand for.
part of codebook

pub proof fn unbinding_measures_pair(
  codes: Codebook,
  cast: Cast,
  role: Int,
  id: Int,
  unbound: Vector,
  other: Vector,
  n: Int,
) {
  require 0 <= n <= 10_000
  require every i in 0..10_000 {
    (unbound.bit(i) != other.bit(i)) == (codes.dish_bit(cast, i) != codes.pair_bit(role, id, i))
  }

  claim differing_bits(unbound, other, n) == codes.pair_distance(cast, role, id, n)

  if n > 0 {
    unbinding_measures_pair(codes, cast, role, id, unbound, other, n - 1)
  }
}

pub proof fn vector_stands_for_dish(
  codes: Codebook,
  query: Vector,
  cast: Cast,
  vector: Vector,
  n: Int,
) {
  require 0 <= n <= 10_000, codes.encodes(cast, vector)
  claim differing_bits(query, vector, n) == codes.query_distance(query, cast, n)

  if n > 0 { vector_stands_for_dish(codes, query, cast, vector, n - 1) }
}

pub proof fn query_stands_for_dish(
  codes: Codebook,
  cast: Cast,
  query: Vector,
  other: Cast,
  n: Int,
) {
  require 0 <= n <= 10_000, codes.encodes(cast, query)
  claim codes.query_distance(query, other, n) == codes.dish_distance(cast, other, n)

  if n > 0 { query_stands_for_dish(codes, cast, query, other, n - 1) }
}

// Distances depend on the seed and the number of ingredients, and on nothing else in a heading.
pub proof fn same_seed_gives_same_distances(a: Codebook, b: Codebook, cast: Cast, n: Int) {
  require a.seed == b.seed, a.ingredients.size == b.ingredients.size, n <= 10_000
  claim every other: Cast {
    a.dish_distance(cast, other, n) == b.dish_distance(cast, other, n)
  }

  claim every role: Int {
    every id: Int {
      a.pair_distance(cast, role, id, n) == b.pair_distance(cast, role, id, n)
    }
  }

  if n > 0 {
    prove every other: Cast { a.dish_bit(other, n - 1) == b.dish_bit(other, n - 1) } by {
      same_seed_gives_same_bit(a, b, other, n - 1)
    }

    same_seed_gives_same_bit(a, b, cast, n - 1)
    same_seed_gives_same_distances(a, b, cast, n - 1)
  }
}

proof fn same_seed_gives_same_bit(a: Codebook, b: Codebook, cast: Cast, i: Int) {
  require a.seed == b.seed, a.ingredients.size == b.ingredients.size, 0 <= i < 10_000
  claim a.dish_bit(cast, i) == b.dish_bit(cast, i)
  claim every role: Int {
    every id: Int { a.pair_bit(role, id, i) == b.pair_bit(role, id, i) }
  }
}
