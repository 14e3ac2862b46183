// Finds how far a search has to look. A dish whose pairs are near a query is probably near it too,
// so a few such dishes are measured, and the nearest in the book can be no further than those.
// A poor guess here makes a search slower, but can't change what it finds.
import masks
import parallel
import ./clues { Pairs, voter_count }
import ./codebook { Codebook }
import ./cookbook { Cookbook, role_count }
import ./hypervector { Distance, dimensions }
import ./panel { Panels, panel_size }
import ./ranking

const queries_per_job = 5 * panel_size

// Each job starts its guesses afresh, which costs more the more queries it has.
const min_dishes_per_job = 4096
const dishes_per_query = 400

// The guesses are rough, so this many more are measured than are needed.
const spare_guesses = 2

// What a dish's halves add up to if it has nothing to do with the query.
pub const unrelated_halves = role_count * dimensions / 4

// How much of each pair shows in a vote of so many, in sixteenths.
const pair_weights: [u16; role_count + 1] = [16, 16, 8, 8, 6, 6, 5, 5]

data Guess { promise: u16, dish: Size }

// Returns, for each of the dishes, a distance that has at least `count` dishes within it, or all of
// them.
pub fn limits(
  book: Cookbook,
  codes: Codebook,
  pairs: Pairs,
  dishes: [Size],
  count: Size,
) -> List<Distance> {
  require count > 0

  groups = dishes.chunks(queries_per_job).list()
  parallel.map(groups, group => group_limits(book, codes, pairs, group, count)).flatten()
}

fn group_limits(
  book: Cookbook,
  codes: Codebook,
  pairs: Pairs,
  dishes: [Size],
  count: Size,
) -> List<Distance> {
  queries = parallel.map(dishes, dish => codes.encode(book.cast(dish)))
  panels = Panels(pairs, parallel.map(queries, query => pairs.halves(query)))
  wanted = count + spare_guesses
  dishes_per_job = max(min_dishes_per_job, dishes_per_query * dishes.size)
  parts = parallel.filled_by(book.size.ceil_div(dishes_per_job), job => {
    first = job * dishes_per_job
    guess(book, pairs, panels, first, min(first + dishes_per_job, book.size), wanted)
  })

  parallel.filled_by(queries.size, query => {
    guesses = parts.flat_map(part => part[query]).sorted_by(guess => -Int(guess.promise))
    vectors = guesses.first_items(wanted).map(guess => codes.encode(book.cast(guess.dish)))
    ranking.nearest(queries[query], vectors, count).get(count - 1)?.distance else dimensions
  })
}

// Returns each query's `wanted` most promising dishes from `first` up to `end`, best first.
simd fn guess(
  book: Cookbook,
  pairs: Pairs,
  panels: Panels,
  first: Size,
  end: Size,
  wanted: Size,
) -> List<List<Guess>> {
  var best = List.filled(panels.count * panel_size, List<Guess>())
  var bars = List.filled(panels.count, [u16(0); panel_size])
  for dish in first..end {
    picks = book.recipe(dish).picks
    weight = pair_weights[voter_count(picks)]
    panels.each_sum(pairs.positions(picks), (k, sums) => {
      // A promise only wraps if the pairs are far nearer than any that a seed gives.
      var promises = [u16(0); panel_size]
      for lane in 0..panel_size {
        promises[lane] = (max(sums[lane], unrelated_halves) -% sums[lane]) *% weight
      }

      var lanes = masks.bitmask_x32(lane => promises[lane] > bars[k][lane])
      while lanes != 0 {
        lane = lanes.trailing_zeros()
        lanes &= lanes - 1
        found = Guess { promise: promises[lane], dish }
        bars[k][lane] = keep(edit best[k * panel_size + lane], found, wanted)
      }
    })
  }

  best
}

// Adds a guess to the best, and returns the promise that the next must beat.
inline fn keep(edit best: List<Guess>, guess: Guess, wanted: Size) -> u16 {
  if best.size < wanted { best.push(guess) }
  var place = best.size - 1
  while place > 0 and best[place - 1].promise < guess.promise {
    best[place] = best[place - 1]
    place -= 1
  }

  best[place] = guess
  if best.size < wanted { 0 } else { best[wanted - 1].promise }
}
