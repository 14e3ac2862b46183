// Finds the dishes nearest to many queries in one pass over the book, with no dish's vector kept.
//
// Each query first gets a limit from the scout. Dishes are then taken a tile at a time, and each is
// compared with each query only until its bound (see clues.stet) is beyond that limit. The few that
// are left are measured in full. So the answers are just those of measuring every dish.
import parallel
import ./clues { Pairs, Tile, tile_size, voter_count }
import ./codebook { Codebook }
import ./cookbook { Cookbook, role_count }
import ./hypervector { Vector }
import ./panel { panel_size }
import ./ranking { Match }
import ./scout
import ./sieve { Sieve, Track }

const max_jobs = 64
const min_dishes_per_job = 256

// Returns, for each of the dishes, the `count` that are nearest to it, including itself. They're
// nearest first, and the earlier one wins a tie.
pub fn nearest_to_each(
  book: Cookbook,
  codes: Codebook,
  dishes: [Size],
  count: Size,
) -> List<List<Match>> {
  require count > 0

  if dishes.is_empty() { return [] }

  // The bounds start from each query's distance to every pair, so they only pay if pairs are few.
  if book.heading.shelves.sum(shelf => shelf.size) > book.size / 2 {
    by_measuring_all(book, codes, dishes, count)
  } else {
    by_sifting(book, codes, dishes, count)
  }
}

fn by_measuring_all(
  book: Cookbook,
  codes: Codebook,
  dishes: [Size],
  count: Size,
) -> List<List<Match>> {
  require count > 0, dishes.size > 0, codes.is_for(book.heading)

  vectors = parallel.filled_by(book.size, dish => codes.encode(book.cast(dish)))
  parallel.map(dishes, dish => ranking.nearest(vectors[dish], vectors, count))
}

fn by_sifting(book: Cookbook, codes: Codebook, dishes: [Size], count: Size) -> List<List<Match>> {
  require count > 0, dishes.size > 0, codes.is_for(book.heading)
  tested claim same as by_measuring_all

  pairs = Pairs(book, codes)
  limits = scout.limits(book, codes, pairs, dishes, count)
  order = List<Size>.filled_by(dishes.size, i => i).sorted_by(i => limits[i])
  pass_size = order.size.ceil_div(order.size.ceil_div(sieve.max_queries)).round_up(panel_size)

  var nearest = List.filled(dishes.size, List<Match>())
  for pass in order.chunks(pass_size) {
    queries = parallel.map(pass, i => codes.encode(book.cast(dishes[i])))
    filter = Sieve(pairs, queries, pass.map(i => limits[i]))
    job_size = max(book.size.ceil_div(max_jobs), min_dishes_per_job)
    results = parallel.filled_by(book.size.ceil_div(job_size), job => {
      first = job * job_size
      sift(book, codes, pairs, filter, first, min(first + job_size, book.size), count)
    })

    for result in results {
      for (query, found) in result { keep(edit nearest[pass[query]], found, count) }
    }
  }

  nearest
}

fn keep(edit best: List<Match>, found: Match, count: Size) {
  place =
    best.partition_point(other => (other.distance, other.index) < (found.distance, found.index))
  if place < count {
    best.insert(place, found)
    best.truncate(count)
  }
}

// Returns the nearest of the dishes from `first` up to `end` that are within each query's limit,
// with the query's position in the sieve.
fn sift(
  book: Cookbook,
  codes: Codebook,
  pairs: Pairs,
  filter: Sieve,
  first: Size,
  end: Size,
  count: Size,
) -> List<(Size, Match)> {
  proved require pairs.is_for(book)

  by_voters = group_by_voters(book, first, end)
  var best = List.filled(filter.queries.size, List<Match>())
  var tile = Tile {}, track = Track()
  for voters, alike in by_voters {
    for k in 0..alike.size.ceil_div(tile_size) {
      dishes = alike.chunk_up_to(k, tile_size)
      tile.fill(book, pairs, dishes, voters)
      filter.sift(tile, edit track)
      for slot, dish in dishes {
        if track.survivors[slot].is_empty() { continue }
        measure(
          filter,
          track.survivors[slot],
          dish,
          codes.encode(book.cast(dish)),
          count,
          edit best,
        )
      }
    }
  }

  var found = List<(Size, Match)>()
  for query, matches in best {
    for near in matches { found.push((query, near)) }
  }

  found
}

// Returns the dishes from `first` up to `end`, by their number of pairs.
fn group_by_voters(book: Cookbook, first: Size, end: Size) -> List<List<Size>> {
  claim result.size == role_count + 1
  claim every voters, alike in result {
    every dish in alike { pair_count(book, dish) == voters }
  }

  claim every dish in first..end { result[pair_count(book, dish)].has(dish) }

  var by_voters = List.filled(role_count + 1, List<Size>())
  for dish in first..end {
    invariant every voters, alike in by_voters {
      every other in alike { pair_count(book, other) == voters }
    }

    invariant every other in first..dish { by_voters[pair_count(book, other)].has(other) }

    picks = book.recipe(dish).picks
    proof clues.picks_fill_roles(picks, book.written_cast(dish), role_count)
    by_voters[voter_count(picks)].push(dish)
  }

  by_voters
}

spec fn pair_count(book: Cookbook, dish: Int) -> Int {
  codebook.filled(book.written_cast(dish), role_count)
}

// Measures a dish in full against the queries that it survived, and keeps it for those it's near.
simd fn measure(
  filter: Sieve,
  survivors: [u16],
  dish: Size,
  vector: Vector,
  count: Size,
  edit best: [List<Match>],
) {
  for query in survivors {
    distance = hypervector.distance(filter.queries[query], vector)
    if distance <= filter.limits[query] {
      keep(edit best[query], Match { index: dish, distance }, count)
    }
  }
}
