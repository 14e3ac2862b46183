// Why a distance between vectors is one between the dishes and pairs that they stand for.
part of codebook

pub proof fn unbinding_measures_pair(
  codes: Codebook,
  cast: Cast,
  role: Int,
  id: Int,
  unbound: Vector,
  other: Vector,
  n: Int,
) {
  require 0 <= n <= 10_000
  require every i in 0..10_000 {
    (unbound.bit(i) != other.bit(i)) == (codes.dish_bit(cast, i) != codes.pair_bit(role, id, i))
  }

  claim differing_bits(unbound, other, n) == codes.pair_distance(cast, role, id, n)

  if n > 0 {
    unbinding_measures_pair(codes, cast, role, id, unbound, other, n - 1)
  }
}

pub proof fn vector_stands_for_dish(
  codes: Codebook,
  query: Vector,
  cast: Cast,
  vector: Vector,
  n: Int,
) {
  require 0 <= n <= 10_000, codes.encodes(cast, vector)
  claim differing_bits(query, vector, n) == codes.query_distance(query, cast, n)

  if n > 0 { vector_stands_for_dish(codes, query, cast, vector, n - 1) }
}

pub proof fn query_stands_for_dish(
  codes: Codebook,
  cast: Cast,
  query: Vector,
  other: Cast,
  n: Int,
) {
  require 0 <= n <= 10_000, codes.encodes(cast, query)
  claim codes.query_distance(query, other, n) == codes.dish_distance(cast, other, n)

  if n > 0 { query_stands_for_dish(codes, cast, query, other, n - 1) }
}
