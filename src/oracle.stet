// Encodes a cookbook as vectors, and reasons from those alone.
import ./codebook { Codebook }
import ./cookbook { Cookbook, Name, role_count }
import ./dish_finder { DishFinder }
import ./hypervector { Vector, bind, differing_bits }
import ./ranking { Match, is_fair_to, is_in_order, is_ranking, nearest }
import ./search

pub type Oracle { pub readonly book: Cookbook, pub readonly finder: DishFinder, codes: Codebook }
  claim @codes.is_for(@book.heading)

pub fn Oracle.new(take book: Cookbook) -> Oracle {
  claim result.book == book

  finder = DishFinder(book)
  codes = Codebook(book.heading)
  Oracle { book, finder, codes }
}

// A dish is encoded whenever it's needed, which is quicker than reading it back from a large table.
fn Oracle.vector(self, dish: Size) -> Vector { @codes.encode(@book.cast(dish)) }

// The two steps of an analogy: the nearest role, and the nearest ingredients, best first.
pub data Analogy { role: Match, stand_ins: List<Match> }

// An ingredient is no surer than the role that led to it, so it's judged by the weaker of the two.
pub fn Analogy.weakest_step(self, stand_in: Match) -> Match {
  claim result.distance == max(@role.distance, stand_in.distance)
  claim result.is_doubtful() == (@role.is_doubtful() or stand_in.is_doubtful())

  if @role.distance > stand_in.distance { @role } else { stand_in }
}

// How far each role is from a dish, with an ingredient unbound from it.
spec fn Oracle.role_distances(self, dish: Size, id: Size) -> [Int] {
  range_list(0, role_count)
    .map(role => @codes.pair_distance(@book.written_cast(dish), role, id, 10_000))
}

// How far each ingredient is from a dish, with a role unbound from it.
spec fn Oracle.ingredient_distances(self, dish: Size, role: Size) -> [Int] {
  range_list(0, @book.heading.ingredients.size)
    .map(id => @codes.pair_distance(@book.written_cast(dish), role, id, 10_000))
}

// Finds the role that `ingredient` plays in `source`, and the `count` likeliest to play it in
// `target`.
pub fn Oracle.analogy(self, ingredient: Size, source: Size, target: Size, count: Size) -> Analogy {
  claim is_ranking([result.role], @role_distances(source, ingredient))
  claim is_ranking(result.stand_ins, @ingredient_distances(target, result.role.index))
  claim result.stand_ins.size == min(count, @book.heading.ingredients.size)

  rough_role = bind(@vector(source), @codes.ingredients[ingredient])
  prove every r in 0..role_count {
    differing_bits(rough_role, @codes.roles[r], 10_000) == @role_distances(source, ingredient)[r]
  }

  role = nearest(rough_role, @codes.roles, 1)[0]
  rough_stand_in = bind(@vector(target), @codes.roles[role.index])
  prove every id in 0..@codes.ingredients.size {
    differing_bits(rough_stand_in, @codes.ingredients[id], 10_000)
      == @ingredient_distances(target, role.index)[id]
  } by {
    codebook.unbinding_measures_pair(
      @codes,
      @book.written_cast(target),
      role.index,
      id,
      rough_stand_in,
      @codes.ingredients[id],
      10_000,
    )
  }

  stand_ins = nearest(rough_stand_in, @codes.ingredients, count)
  Analogy { role, stand_ins }
}

// Whether these are the `count` other dishes that are nearest to a dish, or all the others.
pub spec fn Oracle.are_likest(self, matches: [Match], dish: Size, count: Size) -> Bool {
  ranks_the_others(matches, search.dish_distances(@book, @codes, dish), dish, count)
}

// The matches have their true distances, nearest first, and only `dish` is passed over.
spec fn ranks_the_others(matches: [Match], distances: [Int], dish: Size, count: Size) -> Bool {
  matches.size == min(count, distances.size - 1)
    and is_in_order(matches)
    and (every found in matches {
      found.index != dish
        and found.index < distances.size
        and found.distance == distances[found.index]
    })
    and every other in 0..distances.size {
      other == dish or is_fair_to(matches, other, distances[other])
    }
}

// Returns, for each of the dishes, the `count` others that are nearest to it.
pub fn Oracle.similar(self, dishes: [Size], count: Size) -> List<List<Match>> {
  require every dish in dishes { dish < @book.size }
  claim result.size == dishes.size
  claim every i, dish in dishes { @are_likest(result[i], dish, count) }

  found = search.nearest_to_each(@book, @codes, dishes, count + 1)
  likest = List.filled_by(dishes.size, i => without(found[i], dishes[i], count))
  prove every i, dish in dishes { @are_likest(likest[i], dish, count) } by {
    leaving_out_keeps_ranking(
      found[i],
      likest[i],
      search.dish_distances(@book, @codes, dish),
      dish,
      count,
    )
  }

  likest
}

fn without(matches: [Match], dish: Size, count: Size) -> List<Match> {
  claim is_without(result, matches, dish, count)

  var others = copy matches
  if matches.find_where(other => other.index == dish) is some(place) { _ = others.remove(place) }
  others.truncate(count)
  others
}

spec fn is_without(others: [Match], matches: [Match], dish: Size, count: Size) -> Bool {
  place = matches.find_where(other => other.index == dish) else matches.size
  others.size == min(count, matches.size - Int(place < matches.size)) and every i, other in others {
    other == matches[if i < place { i } else { i + 1 }]
  }
}

proof fn leaving_out_keeps_ranking(
  matches: [Match],
  others: [Match],
  distances: [Int],
  dish: Size,
  count: Size,
) {
  require dish < distances.size,
    matches.size == min(count + 1, distances.size),
    is_ranking(matches, distances)
  require is_without(others, matches, dish, count)
  claim ranks_the_others(others, distances, dish, count)

  place = matches.find_where(other => other.index == dish) else matches.size

  // If the dish isn't among the matches, they can't be the whole book, so there's one to spare.
  if place == matches.size {
    pigeonhole_in_range(
      matches,
      found => found.index - Int(found.index > dish),
      0,
      distances.size - 1,
    )
  }

  prove every i, found in matches {
    i == place or is_fair_to(others, found.index, found.distance)
  } by {
    at = if i < place { i } else { i - 1 }
    if i != place and at < others.size { prove others[at] == found }
  }
}

// A rename changes no distance that an analogy or a search for similar dishes is ranked by.
pub proof fn rename_keeps_distances(
  sage: Oracle,
  earlier: Oracle,
  renamed: Size,
  name: Name,
  dish: Size,
  other: Size,
) {
  require sage.book.renames(earlier.book, renamed, name)
  claim sage.role_distances(dish, other) == earlier.role_distances(dish, other)
  claim sage.ingredient_distances(dish, other) == earlier.ingredient_distances(dish, other)
  claim search.dish_distances(sage.book, sage.codes, dish)
    == search.dish_distances(earlier.book, earlier.codes, dish)

  codebook.same_seed_gives_same_distances(
    sage.codes,
    earlier.codes,
    sage.book.written_cast(dish),
    10_000,
  )
}
