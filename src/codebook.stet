// The vectors that stand for a cookbook's roles and ingredients, and the encoding of its dishes.
part codebook_proofs

import ./cookbook { Cast, Heading, role_count }
import ./hypervector { Vector, bind, differing_bits, random_bit }

// The lists are in the order of `Role.all` and `Heading.ingredients`.
pub type Codebook {
  pub readonly seed: Int,
  pub readonly roles: List<Vector>,
  pub readonly ingredients: List<Vector>,
}
  // Roles and then ingredients take the seed's vectors from 0 up, and tiebreaks take those below 0.
  // Changing that would change the answers from every saved cookbook.
  claim @roles.size == role_count
  claim every role in 0..role_count { is_drawn(@roles[role], @seed, role) }
  claim every id in 0..@ingredients.size { is_drawn(@ingredients[id], @seed, role_count + id) }

spec fn is_drawn(vector: Vector, seed: Int, index: Int) -> Bool {
  opaque

  every i in 0..10_000 { vector.bit(i) == random_bit(seed, index, i) }
}

pub fn Codebook.new(heading: Heading) -> Codebook {
  claim result.is_for(heading)

  seed = heading.seed
  roles = List.filled_by(role_count, role => Vector.random(seed, role))
  ingredients = List.filled_by(heading.ingredients.size, id => Vector.random(seed, role_count + id))
  Codebook { seed, roles, ingredients }
}

pub fn Codebook.is_for(self, heading: Heading) -> Bool {
  @seed == heading.seed
    and @roles.size == role_count
    and @ingredients.size == heading.ingredients.size
}

// The spec functions from here on are SPEC.md's vectors, a bit at a time. A pair is an XOR.
pub spec fn Codebook.pair_bit(self, role: Int, id: Int, i: Int) -> Bool {
  0 <= role < @roles.size
    and 0 <= id < @ingredients.size
    and 0 <= i < 10_000
    and @roles[role].bit(i) != @ingredients[id].bit(i)
}

// How many of the first `n` roles are filled.
pub spec fn filled(cast: Cast, n: Int) -> Int {
  require 0 <= n <= role_count
  claim 0 <= result <= n

  if n == 0 { 0 } else { filled(cast, n - 1) + Int(cast[n - 1] is not none) }
}

// How many of their pairs have bit i set.
pub spec fn Codebook.ayes(self, cast: Cast, n: Int, i: Int) -> Int {
  require 0 <= n <= role_count
  claim 0 <= result <= filled(cast, n)

  if n == 0 { return 0 }
  @ayes(cast, n - 1, i) + Int(cast[n - 1] is some(id) and @pair_bit(n - 1, id, i))
}

// A dish is the majority vote of its pairs.
pub spec fn Codebook.dish_bit(self, cast: Cast, i: Int) -> Bool {
  opaque

  require i >= 0

  ayes = @ayes(cast, role_count, i)
  noes = filled(cast, role_count) - ayes
  if ayes == noes { random_bit(@seed, tiebreak_index(cast), i) } else { ayes > noes }
}

pub spec fn Codebook.encodes(self, cast: Cast, vector: Vector) -> Bool {
  every i in 0..10_000 { vector.bit(i) == @dish_bit(cast, i) }
}

// In how many of the first `n` bits two dishes differ.
pub spec fn Codebook.dish_distance(self, a: Cast, b: Cast, n: Int) -> Int {
  if n <= 0 { return 0 }
  @dish_distance(a, b, n - 1) + Int(@dish_bit(a, n - 1) != @dish_bit(b, n - 1))
}

// In how many of the first `n` bits a vector differs from a dish.
pub spec fn Codebook.query_distance(self, query: Vector, cast: Cast, n: Int) -> Int {
  require n <= 10_000
  claim 0 <= result <= max(n, 0)

  if n <= 0 { return 0 }
  @query_distance(query, cast, n - 1) + Int(query.bit(n - 1) != @dish_bit(cast, n - 1))
}

// In how many of the first `n` bits a dish differs from a pair. That's also how far the dish is
// from either half of the pair, once the other is unbound from it.
pub spec fn Codebook.pair_distance(self, cast: Cast, role: Int, id: Int, n: Int) -> Int {
  if n <= 0 { return 0 }
  @pair_distance(cast, role, id, n - 1) + Int(@dish_bit(cast, n - 1) != @pair_bit(role, id, n - 1))
}

// Binds each ingredient to its role, and bundles the pairs.
pub simd fn Codebook.encode(self, cast: Cast) -> Vector {
  claim @encodes(cast, result)

  var pairs = List<Vector>()
  pairs.reserve(role_count)
  for role, part in cast {
    invariant pairs.size == filled(cast, role)
    invariant every i in 0..10_000 { pairs.count(pair => pair.bit(i)) == @ayes(cast, role, i) }

    id = part else continue
    pairs.push(bind(@roles[role], @ingredients[id]))
  }

  // An odd number of votes can't tie, so any vector will do.
  if pairs.size % 2 == 1 { return hypervector.bundle(pairs, @roles[0]) }
  hypervector.bundle(pairs, Vector.random(@seed, tiebreak_index(cast)))
}

// Each cast has its own tiebreak. Over a third of the bits tie among four pairs, so one tiebreak
// for the whole book would make unrelated dishes of that size look alike, by 14 sigmas.
pub inline fn tiebreak_index(cast: Cast) -> Int {
  var hash = u64(0)
  for part in cast {
    hash = (hash +% if part is some(id) { u64(id) + 1 } else { 0 }) *% 0x9e37_79b9_7f4a_7c15
  }

  -1 - Int(hash >> 1)
}

// Roles and ingredients have the indexes from 0 up, so none has a tiebreak's. That doesn't prove
// that their vectors differ, since indexes that are a multiple of 2^62 apart give the same one.
pub proof fn tiebreak_index_is_negative(cast: Cast) { claim tiebreak_index(cast) < 0 }

// New ingredients change no bit of a dish that doesn't use them.
pub proof fn new_ingredients_change_no_dish(codes: Codebook, later: Codebook, cast: Cast, i: Int) {
  require later.seed == codes.seed,
    later.ingredients.size >= codes.ingredients.size,
    0 <= i < 10_000
  require every part in cast { part is not some(id) or id < codes.ingredients.size }
  claim later.dish_bit(cast, i) == codes.dish_bit(cast, i)
}
