// Encodes a cookbook as vectors, and reasons from those alone.
import parallel
import ./cookbook { Cast, Cookbook, role_count }
import ./dish_finder { DishFinder }
import ./hypervector { Vector, bind }
import ./ranking { Match, nearest }

// The lists of vectors are in the order of `Role.all`, the book's ingredients and its dishes.
pub type Oracle {
  pub readonly book: Cookbook,
  pub readonly finder: DishFinder,
  roles: List<Vector>,
  ingredients: List<Vector>,
  dishes: List<Vector>,
}

// Roles and then ingredients take the seed's vectors from 0 up, and tiebreaks take those below 0.
// Changing that would change the answers from every saved cookbook.
pub fn Oracle.new(take book: Cookbook) -> Oracle {
  roles = List.filled_by(role_count, role => Vector.random(book.heading.seed, role))
  ingredients = List.filled_by(
    book.heading.ingredients.size,
    id => Vector.random(book.heading.seed, role_count + id),
  )
  dishes = parallel.filled_by(book.size, dish => {
    encode(book.cast(dish), roles, ingredients, tiebreak_for(book.heading.seed, book.cast(dish)))
  })

  finder = DishFinder(book)
  Oracle { book, finder, roles, ingredients, dishes }
}

// Binds each ingredient to its role, and bundles the pairs.
simd fn encode(cast: Cast, roles: [Vector], ingredients: [Vector], tiebreak: Vector) -> Vector {
  var pairs = [Vector.zero(); role_count], count = 0
  for role, part in cast {
    id = part else continue
    pairs[count] = bind(roles[role], ingredients[id])
    count += 1
  }

  hypervector.bundle(pairs[..count], tiebreak)
}

// Each cast has its own tiebreak. Over a third of the bits tie among four pairs, so one tiebreak
// for the whole book would make unrelated dishes of that size look alike, by 14 sigmas.
fn tiebreak_for(seed: Int, cast: Cast) -> Vector {
  var hash = u64(0)
  for part in cast {
    hash = (hash +% if part is some(id) { u64(id) + 1 } else { 0 }) *% 0x9e37_79b9_7f4a_7c15
  }

  Vector.random(seed, -1 - Int(hash >> 1))
}

// The two steps of an analogy: the nearest role, and the nearest ingredients, best first.
pub data Analogy { role: Match, stand_ins: List<Match> }

// An ingredient is no surer than the role that led to it, so it's judged by the weaker of the two.
pub fn Analogy.weakest_step(self, stand_in: Match) -> Match {
  claim result.is_doubtful() == (@role.is_doubtful() or stand_in.is_doubtful())

  if @role.distance > stand_in.distance { @role } else { stand_in }
}

// Finds the role that `ingredient` plays in `source`, and the `count` likeliest to play it in
// `target`.
pub fn Oracle.analogy(self, ingredient: Size, source: Size, target: Size, count: Size) -> Analogy {
  role = nearest(bind(@dishes[source], @ingredients[ingredient]), @roles, 1)[0]
  stand_ins = nearest(bind(@dishes[target], @roles[role.index]), @ingredients, count)
  Analogy { role, stand_ins }
}

// Returns the `count` other dishes that are nearest to this one.
pub fn Oracle.similar(self, dish: Size, count: Size) -> List<Match> {
  claim every other in result { other.index != dish }

  var found = nearest(@dishes[dish], @dishes, count + 1)
  found.retain(other => other.index != dish)
  found.truncate(count)
  found
}
