import random
import ./books { book_of_casts, random_cast }
import ./kitchen

// The plain search encodes every dish and measures them all.
fn expect_plain_search(book: Cookbook, dishes: [Size], count: Size) {
  codes = Codebook(book.heading)
  vectors = List.filled_by(book.size, dish => codes.encode(book.cast(dish)))
  expected = dishes.map(dish => ranking.nearest(vectors[dish], vectors, count))
  expect by_sifting(book, codes, dishes, count) == expected
  expect by_measuring_all(book, codes, dishes, count) == expected
}

// Dishes have any number of roles, even none, and few ingredients make many ties and twins.
fn odd_book(seed: Int, size: Size, ingredient_count: Size) -> Cookbook {
  var rng = random.new(seed)
  casts = List.filled_by(size, _ => {
    filled_roles = rng.below(8)
    random_cast(filled_roles, ingredient_count, edit rng)
  })

  book_of_casts(seed, ingredient_count, casts)
}

test "an odd cookbook gives the plain search's answers" (
  seed: Int,
  size: u8,
  ingredients: u8,
  asked: [u8; 10],
  count: u8,
) {
  book = odd_book(seed, 1 + size % 80, 1 + ingredients % 6)
  expect_plain_search(book, asked.map(dish => dish % book.size), 1 + count % 8)
}

test "an invented cookbook gives the plain search's answers, across jobs and panels" {
  set_time_limit(120s)
  expect_plain_search(kitchen.invent(3, 900), List.filled_by(panel_size + 3, i => 25 * i), 6)
}

test "queries that need several passes each get their own answers" {
  set_time_limit(120s)
  dishes = List<Size>.filled_by(sieve.max_queries + 1, i => i % 11)
  expect_plain_search(odd_book(1, 11, 2), dishes, 3)
}

// Limits come from the scout, and are nearly exact. These are just at a dish's distance, and far
// from the others in their panel.
test "the sieve keeps every dish that's within a limit" (seed: Int, picks: [u8; 12]) {
  book = odd_book(seed, 24, 3)
  codes = Codebook(book.heading)
  pairs = Pairs(book, codes)
  vectors = List.filled_by(book.size, dish => codes.encode(book.cast(dish)))
  queries = List.filled_by(picks.size, i => vectors[i])
  limits = List.filled_by(picks.size, i => hypervector.distance(queries[i], vectors[picks[i] % 24]))
  found = sift(book, codes, pairs, Sieve(pairs, queries, limits), 0, book.size, book.size)
  for query, limit in limits {
    within =
      ranking.nearest(queries[query], vectors, book.size).filter(near => near.distance <= limit)
    expect found.filter_map(((asker, near)) => if asker == query { near } else { none }) == within
  }
}

test "a match that's offered again is kept once" {
  var best = List<Match>()
  for index in [2, 1, 2, 1] { keep(edit best, Match { index, distance: 7 }, 3) }
  expect best.map(found => found.index) == [1, 2]
}
