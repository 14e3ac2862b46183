// The vectors that stand for a cookbook's roles and ingredients, and the encoding of its dishes.
import ./cookbook { Cast, Heading, role_count }
import ./hypervector { Vector, bind }

// The lists are in the order of `Role.all` and `Heading.ingredients`.
pub type Codebook {
  pub readonly seed: Int,
  pub readonly roles: List<Vector>,
  pub readonly ingredients: List<Vector>,
}

// Roles and then ingredients take the seed's vectors from 0 up, and tiebreaks take those below 0.
// Changing that would change the answers from every saved cookbook.
pub fn Codebook.new(heading: Heading) -> Codebook {
  seed = heading.seed
  roles = List.filled_by(role_count, role => Vector.random(seed, role))
  ingredients = List.filled_by(heading.ingredients.size, id => Vector.random(seed, role_count + id))
  Codebook { seed, roles, ingredients }
}

pub fn Codebook.is_for(self, heading: Heading) -> Bool {
  @seed == heading.seed
    and @roles.size == role_count
    and @ingredients.size == heading.ingredients.size
}

// Binds each ingredient to its role, and bundles the pairs.
pub simd fn Codebook.encode(self, cast: Cast) -> Vector {
  var pairs = List<Vector>()
  pairs.reserve(role_count)
  for role, part in cast {
    id = part else continue
    pairs.push(bind(@roles[role], @ingredients[id]))
  }

  // An odd number of votes can't tie, so any vector will do.
  if pairs.size % 2 == 1 { return hypervector.bundle(pairs, @roles[0]) }
  hypervector.bundle(pairs, Vector.random(@seed, tiebreak_index(cast)))
}

// Each cast has its own tiebreak. Over a third of the bits tie among four pairs, so one tiebreak
// for the whole book would make unrelated dishes of that size look alike, by 14 sigmas.
pub inline fn tiebreak_index(cast: Cast) -> Int {
  var hash = u64(0)
  for part in cast {
    hash = (hash +% if part is some(id) { u64(id) + 1 } else { 0 }) *% 0x9e37_79b9_7f4a_7c15
  }

  -1 - Int(hash >> 1)
}
