// Finds the dishes nearest to many queries in one pass over the book, with no dish's vector kept.
//
// Each query first gets a limit from the scout. Dishes are then taken a tile at a time, and each is
// compared with each query only until its bound (see clues.stet) is beyond that limit. The few that
// are left are measured in full. So the answers are just those of measuring every dish.
part search_proofs

import parallel
import ./clues { Pairs, Tile, tile_size, voter_count }
import ./codebook { Codebook }
import ./cookbook { Cookbook, role_count }
import ./hypervector { Distance, Vector, differing_bits }
import ./panel { panel_size }
import ./ranking { Match, is_in_order, is_ranking }
import ./scout
import ./sieve { Sieve, Track }

const max_jobs = 64
const min_dishes_per_job = 256

// How far each dish in the book is from this one, by SPEC.md's vectors.
pub spec fn dish_distances(book: Cookbook, codes: Codebook, dish: Int) -> [Int] {
  opaque

  claim result.size == book.size
  claim every other in 0..book.size {
    result[other] == codes.dish_distance(book.written_cast(dish), book.written_cast(other), 10_000)
  }

  range_list(0, book.size)
    .map(other => codes.dish_distance(book.written_cast(dish), book.written_cast(other), 10_000))
}

// Returns, for each of the dishes, the `count` that are nearest to it, including itself. They're
// nearest first, and the earlier one wins a tie.
pub fn nearest_to_each(
  book: Cookbook,
  codes: Codebook,
  dishes: [Size],
  count: Size,
) -> List<List<Match>> {
  require count > 0
  claim result.size == dishes.size
  claim every i, dish in dishes {
    result[i].size == min(count, book.size)
      and is_ranking(result[i], dish_distances(book, codes, dish))
  }

  if dishes.is_empty() { return [] }

  // The bounds start from each query's distance to every pair, so they only pay if pairs are few.
  if book.heading.shelves.sum(shelf => shelf.size) <= book.size / 2 {
    // Nothing is proved about the scout. If a limit were ever too tight, its list would be short.
    sifted = by_sifting(book, codes, dishes, count)
    if sifted.all(found => found.size == min(count, book.size)) { return sifted }
  }

  by_measuring_all(book, codes, dishes, count)
}

fn by_measuring_all(
  book: Cookbook,
  codes: Codebook,
  dishes: [Size],
  count: Size,
) -> List<List<Match>> {
  require count > 0, dishes.size > 0, codes.is_for(book.heading)
  claim result.size == dishes.size
  claim every i, dish in dishes {
    result[i].size == min(count, book.size)
      and is_ranking(result[i], dish_distances(book, codes, dish))
  }

  vectors = parallel.filled_by(book.size, dish => codes.encode(book.cast(dish)))
  nearest = parallel.map(dishes, dish => ranking.nearest(vectors[dish], vectors, count))
  prove every i, dish in dishes { is_ranking(nearest[i], dish_distances(book, codes, dish)) }

  nearest
}

fn by_sifting(book: Cookbook, codes: Codebook, dishes: [Size], count: Size) -> List<List<Match>> {
  require count > 0, dishes.size > 0, codes.is_for(book.heading)
  claim result.size == dishes.size
  claim every i, dish in dishes { is_ranking(result[i], dish_distances(book, codes, dish)) }

  // This also tests that no list is short, and that nothing panics.
  tested claim same as by_measuring_all

  pairs = Pairs(book, codes)
  limits = scout.limits(book, codes, pairs, dishes, count)
  order = List<Size>.filled_by(dishes.size, i => i).sorted_by(i => limits[i])
  pass_size = order.size.ceil_div(order.size.ceil_div(sieve.max_queries)).round_up(panel_size)

  var nearest = List.filled(dishes.size, List<Match>())
  for pass in order.chunks(pass_size) {
    queries = parallel.map(pass, i => codes.encode(book.cast(dishes[i])))
    filter = Sieve(pairs, queries, pass.map(i => limits[i]))
    found = sift_book(book, codes, pairs, filter, count)
    for query, i in pass {
      nearest[i] = found[query]
      proof query_is_dish(book, codes, filter.queries[query], dishes[i])
    }
  }

  nearest
}

// Returns the nearest of the dishes that are within each query's limit.
fn sift_book(
  book: Cookbook,
  codes: Codebook,
  pairs: Pairs,
  filter: Sieve,
  count: Size,
) -> List<List<Match>> {
  proved require count > 0 and belong_together(book, codes, pairs, filter)
  claim result.size == filter.queries.size
  claim every q, query in filter.queries {
    is_ranking(result[q], query_distances(book, codes, query))
  }

  spec goal = goal_of(book, codes, filter, count)
  job_size = max(book.size.ceil_div(max_jobs), min_dishes_per_job)
  results = parallel.filled_by(book.size.ceil_div(job_size), job => {
    first = job * job_size
    sift(book, codes, pairs, filter, first, min(first + job_size, book.size), count)
  })

  var nearest = List.filled(filter.queries.size, List<Match>())
  for job, finds in results {
    invariant every dish in 0..min(job * job_size, book.size) { goal.is_covered(nearest, dish) }

    merge(edit nearest, finds, count, proof_only(goal))
  }

  prove every q in 0..nearest.size { is_ranking(nearest[q], goal.distances[q]) } by {
    covering_all_is_ranking(goal, nearest, q)
  }

  nearest
}

// Adds one job's finds to each query's best.
fn merge(edit best: [List<Match>], finds: [(Size, Match)], count: Size, goal: ProofOnly<Goal>) {
  proved require goal.count == count and goal.are_shortlists(best)
  proved require every find in finds { goal.is_near(find.0, find.1) }
  claim goal.are_shortlists(best) and goal.is_progress(old best, best)
  claim every dish in 0..goal.dish_count {
    if goal.is_accounted_for(finds, dish) { goal.is_covered(best, dish) }
  }

  for (query, found) in finds {
    invariant goal.are_shortlists(best) and goal.is_progress(old best, best)

    keep(edit best[query], found, count)
  }

  prove every dish in 0..goal.dish_count {
    if goal.is_accounted_for(finds, dish) { goal.is_covered(best, dish) }
  } by {
    merging_covers(goal, finds, best, dish)
  }
}

// Adds a match to a short sorted list, unless it's there already or too far down.
fn keep(edit best: List<Match>, found: Match, count: Size) {
  proved require is_in_order(best) and best.size <= count
  claim has_kept(old best, best, found, count)

  place =
    best.partition_point(other => (other.distance, other.index) < (found.distance, found.index))
  if place < count and best.get(place) != found {
    best.insert(place, found)
    best.truncate(count)
  }
}

// Returns the nearest of the dishes from `first` up to `end` that are within each query's limit,
// with the query's position in the sieve.
fn sift(
  book: Cookbook,
  codes: Codebook,
  pairs: Pairs,
  filter: Sieve,
  first: Size,
  end: Size,
  count: Size,
) -> List<(Size, Match)> {
  proved require belong_together(book, codes, pairs, filter)
  spec goal = goal_of(book, codes, filter, count)
  claim goal.is_report(result, first, end)

  var best = List.filled(filter.queries.size, List<Match>())
  var tile = Tile {}, track = Track()
  by_voters = group_by_voters(book, first, end)
  for voters, alike in by_voters {
    invariant goal.are_shortlists(best)
    invariant every done in 0..voters {
      every dish in by_voters[done] { goal.is_covered(best, dish) }
    }

    for k in 0..alike.size.ceil_div(tile_size) {
      dishes = alike.chunk_up_to(k, tile_size)
      tile.fill(book, pairs, dishes, voters)
      filter.sift(tile, edit track)
      prove every slot, dish in dishes { goal.are_survivors(track.survivors[slot], dish) } by {
        survivors_are_enough(
          book,
          codes,
          pairs,
          filter,
          count,
          tile,
          slot,
          dish,
          track.survivors[slot],
        )
      }

      measure_survivors(book, codes, filter, dishes, track, count, edit best)
    }
  }

  list_finds(best, proof_only(first), proof_only(end), proof_only(goal))
}

// Measures each of a tile's dishes against the queries that it survived.
inline fn measure_survivors(
  book: Cookbook,
  codes: Codebook,
  filter: Sieve,
  dishes: [Size],
  track: Track,
  count: Size,
  edit best: [List<Match>],
) {
  spec goal = goal_of(book, codes, filter, count)
  proved require dishes.size <= tile_size and goal.are_shortlists(best)
  proved require every slot, dish in dishes { goal.are_survivors(track.survivors[slot], dish) }
  claim goal.are_shortlists(best) and goal.is_progress(old best, best)
  claim every dish in dishes { goal.is_covered(best, dish) }

  for slot, dish in dishes {
    invariant goal.are_shortlists(best) and goal.is_progress(old best, best)
    invariant every done in 0..slot { goal.is_covered(best, dishes[done]) }

    if track.survivors[slot].is_empty() { continue }
    vector = codes.encode(book.cast(dish))
    measure(filter, track.survivors[slot], dish, vector, count, edit best, proof_only(goal))
  }
}

// Most jobs find nothing for most queries, so one list of all their finds takes far less memory.
fn list_finds(
  best: [List<Match>],
  first: ProofOnly<Size>,
  end: ProofOnly<Size>,
  goal: ProofOnly<Goal>,
) -> List<(Size, Match)> {
  proved require goal.are_shortlists(best)
    and every dish in first..end { goal.is_covered(best, dish) }
  claim goal.is_report(result, first, end)

  var finds = List<(Size, Match)>()
  for query, matches in best {
    invariant every find in finds { goal.is_near(find.0, find.1) }

    for near in matches {
      invariant every done in 0..query { lists_all(finds, done, best[done]) }

      finds.push((query, near))
    }
  }

  finds
}

// Returns the dishes from `first` up to `end`, by their number of pairs.
fn group_by_voters(book: Cookbook, first: Size, end: Size) -> List<List<Size>> {
  claim result.size == role_count + 1
  claim every voters, alike in result {
    every dish in alike { dish < book.size and pair_count(book, dish) == voters }
  }

  claim every dish in first..end { result[pair_count(book, dish)].has(dish) }

  var by_voters = List.filled(role_count + 1, List<Size>())
  for dish in first..end {
    picks = book.recipe(dish).picks
    proof clues.picks_fill_roles(picks, book.written_cast(dish), role_count)
    by_voters[voter_count(picks)].push(dish)
  }

  by_voters
}

spec fn pair_count(book: Cookbook, dish: Int) -> Int {
  codebook.filled(book.written_cast(dish), role_count)
}

// Measures a dish in full against the queries that it survived, and keeps it for those it's near.
simd fn measure(
  filter: Sieve,
  survivors: [u16],
  dish: Size,
  vector: Vector,
  count: Size,
  edit best: [List<Match>],
  goal: ProofOnly<Goal>,
) {
  proved require goal.count == count and goal.limits == filter.limits and goal.are_shortlists(best)
  proved require goal.are_survivors(survivors, dish)
  proved require every q, query in filter.queries {
    differing_bits(query, vector, 10_000) == goal.distances[q][dish]
  }

  claim goal.are_shortlists(best)
    and goal.is_progress(old best, best)
    and goal.is_covered(best, dish)

  for at, query in survivors {
    invariant goal.are_shortlists(best) and goal.is_progress(old best, best)
    invariant every j in 0..at { goal.covers(best[survivors[j]], survivors[j], dish) }

    distance = hypervector.distance(filter.queries[query], vector)
    if distance <= filter.limits[query] {
      keep(edit best[query], Match { index: dish, distance }, count)
    }
  }
}
