// Encodes a cookbook as vectors, and reasons from those alone.
import parallel
import ./codebook { Codebook }
import ./cookbook { Cookbook }
import ./dish_finder { DishFinder }
import ./hypervector { Vector, bind }
import ./ranking { Match, nearest }

pub type Oracle {
  pub readonly book: Cookbook,
  pub readonly finder: DishFinder,
  codes: Codebook,
  dishes: List<Vector>,
}

pub fn Oracle.new(take book: Cookbook) -> Oracle {
  finder = DishFinder(book)
  codes = Codebook(book.heading)
  dishes = parallel.filled_by(book.size, dish => codes.encode(book.cast(dish)))
  Oracle { book, finder, codes, dishes }
}

// The two steps of an analogy: the nearest role, and the nearest ingredients, best first.
pub data Analogy { role: Match, stand_ins: List<Match> }

// An ingredient is no surer than the role that led to it, so it's judged by the weaker of the two.
pub fn Analogy.weakest_step(self, stand_in: Match) -> Match {
  claim result.is_doubtful() == (@role.is_doubtful() or stand_in.is_doubtful())

  if @role.distance > stand_in.distance { @role } else { stand_in }
}

// Finds the role that `ingredient` plays in `source`, and the `count` likeliest to play it in
// `target`.
pub fn Oracle.analogy(self, ingredient: Size, source: Size, target: Size, count: Size) -> Analogy {
  role = nearest(bind(@dishes[source], @codes.ingredients[ingredient]), @codes.roles, 1)[0]
  stand_ins = nearest(bind(@dishes[target], @codes.roles[role.index]), @codes.ingredients, count)
  Analogy { role, stand_ins }
}

// Returns the `count` other dishes that are nearest to this one.
pub fn Oracle.similar(self, dish: Size, count: Size) -> List<Match> {
  claim every other in result { other.index != dish }

  var found = nearest(@dishes[dish], @dishes, count + 1)
  found.retain(other => other.index != dish)
  found.truncate(count)
  found
}
