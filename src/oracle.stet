// Encodes a cookbook as vectors, and reasons from those alone.
import ./codebook { Codebook }
import ./cookbook { Cookbook, role_count }
import ./dish_finder { DishFinder }
import ./hypervector { Vector, bind, differing_bits }
import ./ranking { Match, is_ranking, nearest }
import ./search

pub type Oracle { pub readonly book: Cookbook, pub readonly finder: DishFinder, codes: Codebook }
  claim @codes.is_for(@book.heading)

pub fn Oracle.new(take book: Cookbook) -> Oracle {
  claim result.book == book

  finder = DishFinder(book)
  codes = Codebook(book.heading)
  Oracle { book, finder, codes }
}

// A dish is encoded whenever it's needed, which is quicker than reading it back from a large table.
fn Oracle.vector(self, dish: Size) -> Vector { @codes.encode(@book.cast(dish)) }

// The two steps of an analogy: the nearest role, and the nearest ingredients, best first.
pub data Analogy { role: Match, stand_ins: List<Match> }

// An ingredient is no surer than the role that led to it, so it's judged by the weaker of the two.
pub fn Analogy.weakest_step(self, stand_in: Match) -> Match {
  claim result.is_doubtful() == (@role.is_doubtful() or stand_in.is_doubtful())

  if @role.distance > stand_in.distance { @role } else { stand_in }
}

// How far each role is from a dish, with an ingredient unbound from it.
spec fn Oracle.role_distances(self, dish: Size, id: Size) -> [Int] {
  range_list(0, role_count)
    .map(role => @codes.pair_distance(@book.written_cast(dish), role, id, 10_000))
}

// How far each ingredient is from a dish, with a role unbound from it.
spec fn Oracle.ingredient_distances(self, dish: Size, role: Size) -> [Int] {
  range_list(0, @book.heading.ingredients.size)
    .map(id => @codes.pair_distance(@book.written_cast(dish), role, id, 10_000))
}

// Finds the role that `ingredient` plays in `source`, and the `count` likeliest to play it in
// `target`.
pub fn Oracle.analogy(self, ingredient: Size, source: Size, target: Size, count: Size) -> Analogy {
  claim is_ranking([result.role], @role_distances(source, ingredient))
  claim is_ranking(result.stand_ins, @ingredient_distances(target, result.role.index))
  claim result.stand_ins.size == min(count, @book.heading.ingredients.size)

  rough_role = bind(@vector(source), @codes.ingredients[ingredient])
  prove every r in 0..role_count {
    differing_bits(rough_role, @codes.roles[r], 10_000) == @role_distances(source, ingredient)[r]
  } by {
    codebook.unbinding_measures_pair(
      @codes,
      @book.written_cast(source),
      r,
      ingredient,
      rough_role,
      @codes.roles[r],
      10_000,
    )
  }

  role = nearest(rough_role, @codes.roles, 1)[0]
  rough_stand_in = bind(@vector(target), @codes.roles[role.index])
  prove every id in 0..@codes.ingredients.size {
    differing_bits(rough_stand_in, @codes.ingredients[id], 10_000)
      == @ingredient_distances(target, role.index)[id]
  } by {
    codebook.unbinding_measures_pair(
      @codes,
      @book.written_cast(target),
      role.index,
      id,
      rough_stand_in,
      @codes.ingredients[id],
      10_000,
    )
  }

  stand_ins = nearest(rough_stand_in, @codes.ingredients, count)
  Analogy { role, stand_ins }
}

// Returns, for each of the dishes, the `count` others that are nearest to it.
pub fn Oracle.similar(self, dishes: [Size], count: Size) -> List<List<Match>> {
  claim result.size == dishes.size
  claim every i, dish in dishes {
    every other in result[i] { other.index != dish }
  }

  found = search.nearest_to_each(@book, @codes, dishes, count + 1)
  List.filled_by(dishes.size, i => without(found[i], dishes[i], count))
}

fn without(matches: [Match], dish: Size, count: Size) -> List<Match> {
  claim every other in result { other.index != dish }

  var others = copy matches
  others.retain(other => other.index != dish)
  others.truncate(count)
  others
}
