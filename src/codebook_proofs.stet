// Why a distance between vectors is one between the dishes and pairs that they stand for.
part of codebook

pub proof fn unbinding_measures_pair(
  codes: Codebook,
  cast: Cast,
  role: Int,
  id: Int,
  unbound: Vector,
  other: Vector,
  n: Int,
) {
  require 0 <= n <= 10_000
  require every i in 0..10_000 {
    (unbound.bit(i) != other.bit(i)) == (codes.dish_bit(cast, i) != codes.pair_bit(role, id, i))
  }

  claim differing_bits(unbound, other, n) == codes.pair_distance(cast, role, id, n)

  if n > 0 {
    unbinding_measures_pair(codes, cast, role, id, unbound, other, n - 1)
  }
}
