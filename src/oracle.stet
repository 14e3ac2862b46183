// Encodes a cookbook as vectors, and reasons from those alone.
import ./codebook { Codebook }
import ./cookbook { Cookbook }
import ./dish_finder { DishFinder }
import ./hypervector { Vector, bind }
import ./ranking { Match, nearest }
import ./search

pub type Oracle { pub readonly book: Cookbook, pub readonly finder: DishFinder, codes: Codebook }

pub fn Oracle.new(take book: Cookbook) -> Oracle {
  finder = DishFinder(book)
  codes = Codebook(book.heading)
  Oracle { book, finder, codes }
}

// A dish is encoded whenever it's needed, which is quicker than reading it back from a large table.
fn Oracle.vector(self, dish: Size) -> Vector { @codes.encode(@book.cast(dish)) }

// The two steps of an analogy: the nearest role, and the nearest ingredients, best first.
pub data Analogy { role: Match, stand_ins: List<Match> }

// An ingredient is no surer than the role that led to it, so it's judged by the weaker of the two.
pub fn Analogy.weakest_step(self, stand_in: Match) -> Match {
  claim result.is_doubtful() == (@role.is_doubtful() or stand_in.is_doubtful())

  if @role.distance > stand_in.distance { @role } else { stand_in }
}

// Finds the role that `ingredient` plays in `source`, and the `count` likeliest to play it in
// `target`.
pub fn Oracle.analogy(self, ingredient: Size, source: Size, target: Size, count: Size) -> Analogy {
  role = nearest(bind(@vector(source), @codes.ingredients[ingredient]), @codes.roles, 1)[0]
  stand_ins = nearest(bind(@vector(target), @codes.roles[role.index]), @codes.ingredients, count)
  Analogy { role, stand_ins }
}

// Returns, for each of the dishes, the `count` others that are nearest to it.
pub fn Oracle.similar(self, dishes: [Size], count: Size) -> List<List<Match>> {
  claim result.size == dishes.size
  claim every i, dish in dishes {
    every other in result[i] { other.index != dish }
  }

  found = search.nearest_to_each(@book, @codes, dishes, count + 1)
  List.filled_by(dishes.size, i => without(found[i], dishes[i], count))
}

fn without(matches: [Match], dish: Size, count: Size) -> List<Match> {
  claim every other in result { other.index != dish }

  var others = copy matches
  others.retain(other => other.index != dish)
  others.truncate(count)
  others
}
