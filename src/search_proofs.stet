// Why the jobs' short lists add up to the ranking that measuring every dish would give.
part of search

spec fn query_distances(book: Cookbook, codes: Codebook, query: Vector) -> [Int] {
  opaque

  claim result.size == book.size
  claim every dish in 0..book.size {
    result[dish] == codes.query_distance(query, book.written_cast(dish), 10_000)
  }

  range_list(0, book.size).map(dish => codes.query_distance(query, book.written_cast(dish), 10_000))
}

proof fn query_is_dish(book: Cookbook, codes: Codebook, query: Vector, dish: Size) {
  require codes.encodes(book.written_cast(dish), query)
  claim query_distances(book, codes, query) == dish_distances(book, codes, dish)
}

spec fn belong_together(book: Cookbook, codes: Codebook, pairs: Pairs, filter: Sieve) -> Bool {
  pairs.is_for(book) and identical(pairs.codes, codes) and filter.is_for(pairs)
}

// Whether a match is in a list, or else the list is full of better ones.
spec fn is_settled(best: [Match], index: Int, distance: Int, count: Int) -> Bool {
  opaque

  (any found in best { found.index == index and found.distance == distance })
    or best.size >= count and every found in best { found.beats(index, distance) }
}

// What `keep` does.
spec fn has_kept(before: [Match], after: [Match], found: Match, count: Int) -> Bool {
  is_in_order(after)
    and after.size <= count
    and (every other in after { other == found or before.has(other) })
    and is_settled(after, found.index, found.distance, count)
    and every index: Int {
      every distance: Int {
        if is_settled(before, index, distance, count) { is_settled(after, index, distance, count) }
      }
    }
}

// What one pass is looking for: each query's `count` nearest dishes within its limit.
spec data Goal { dish_count: Size, distances: List<List<Int>>, limits: List<Distance>, count: Int }
  where distances.size == limits.size and every row in distances {
    row.size == dish_count and every distance in row { distance >= 0 }
  }

spec fn goal_of(book: Cookbook, codes: Codebook, filter: Sieve, count: Int) -> Goal {
  opaque

  claim result.dish_count == book.size and result.limits == filter.limits and result.count == count
  claim every q, query in filter.queries {
    result.distances[q] == query_distances(book, codes, query)
  }

  distances = filter.queries.map(query => query_distances(book, codes, query))
  Goal { dish_count: book.size, distances, limits: filter.limits, count }
}

// Whether a match has a dish's true distance from query q, and that's within the limit.
spec fn Goal.is_near(self, q: Int, found: Match) -> Bool {
  0 <= q < @limits.size
    and found.index < @dish_count
    and found.distance == @distances[q][found.index]
    and found.distance <= @limits[q]
}

spec fn Goal.are_shortlists(self, best: [List<Match>]) -> Bool {
  best.size == @limits.size and every q, matches in best {
    is_in_order(matches)
      and matches.size <= @count
      and every found in matches { @is_near(q, found) }
  }
}

// Whether query q's list has no more need of a dish.
spec fn Goal.covers(self, matches: [Match], q: Int, dish: Int) -> Bool {
  0 <= q < @limits.size
    and 0 <= dish < @dish_count
    and (@distances[q][dish] > @limits[q] or is_settled(matches, dish, @distances[q][dish], @count))
}

spec fn Goal.is_covered(self, best: [List<Match>], dish: Int) -> Bool {
  opaque

  0 <= dish < @dish_count and every q, matches in best { @covers(matches, q, dish) }
}

spec fn Goal.is_progress(self, before: [List<Match>], after: [List<Match>]) -> Bool {
  every dish in 0..@dish_count {
    if @is_covered(before, dish) { @is_covered(after, dish) }
  }
}

// Whether each query that has the dish within its limit is among the survivors.
spec fn Goal.are_survivors(self, survivors: [u16], dish: Int) -> Bool {
  0 <= dish < @dish_count and every q, limit in @limits {
    @distances[q][dish] > limit or any query in survivors { query == q }
  }
}

proof fn survivors_are_enough(
  book: Cookbook,
  codes: Codebook,
  pairs: Pairs,
  filter: Sieve,
  count: Int,
  tile: Tile,
  slot: Int,
  dish: Int,
  survivors: [u16],
) {
  require belong_together(book, codes, pairs, filter),
    tile.describes(slot, book, pairs, dish),
    0 <= dish < book.size
  require every q in 0..filter.queries.size {
    if filter.is_in_reach(tile, slot, q) { survivors.has(u16(q)) }
  }

  claim goal_of(book, codes, filter, count).are_survivors(survivors, dish)

  prove every q, query in filter.queries {
    query_distances(book, codes, query)[dish] > filter.limits[q] or survivors.has(u16(q))
  } by {
    sieve.near_dish_is_in_reach(filter, book, pairs, tile, slot, dish, q)
  }
}

spec fn lists_all(finds: [(Size, Match)], q: Int, matches: [Match]) -> Bool {
  every near in matches {
    any find in finds { find.0 == q and find.1 == near }
  }
}

// Whether the finds include a sorted list for query q that has no more need of a dish.
spec fn Goal.has_list_for(self, finds: [(Size, Match)], q: Int, dish: Int) -> Bool {
  opaque

  any matches: List<Match> {
    is_in_order(matches) and @covers(matches, q, dish) and lists_all(finds, q, matches)
  }
}

spec fn Goal.is_accounted_for(self, finds: [(Size, Match)], dish: Int) -> Bool {
  0 <= dish < @dish_count and every q in 0..@limits.size { @has_list_for(finds, q, dish) }
}

// What a job returns for the dishes from `first` up to `end`.
spec fn Goal.is_report(self, finds: [(Size, Match)], first: Int, end: Int) -> Bool {
  (every find in finds { @is_near(find.0, find.1) })
    and every dish in first..end { @is_accounted_for(finds, dish) }
}

// If each of a job's matches is settled in the merged list, its nth is no better than that list's.
proof fn merged_is_no_worse(matches: [Match], merged: [Match], count: Int, n: Int) {
  require is_in_order(matches), is_in_order(merged), 0 <= n < min(count, matches.size)
  require every near in matches { is_settled(merged, near.index, near.distance, count) }
  claim n < merged.size and not matches[n].beats(merged[n].index, merged[n].distance)

  if n > 0 { merged_is_no_worse(matches, merged, count, n - 1) }
}

proof fn merging_settles(matches: [Match], merged: [Match], count: Int, index: Int, distance: Int) {
  require is_in_order(matches),
    is_in_order(merged),
    merged.size <= count,
    is_settled(matches, index, distance, count)
  require every near in matches { is_settled(merged, near.index, near.distance, count) }
  claim is_settled(merged, index, distance, count)

  if 0 < count <= matches.size { merged_is_no_worse(matches, merged, count, count - 1) }
}

proof fn merging_covers(goal: Goal, finds: [(Size, Match)], best: [List<Match>], dish: Int) {
  require goal.are_shortlists(best), goal.is_accounted_for(finds, dish)
  require every find in finds {
    find.0 < best.size and is_settled(best[find.0], find.1.index, find.1.distance, goal.count)
  }

  claim goal.is_covered(best, dish)

  prove every q in 0..best.size { goal.covers(best[q], q, dish) } by {
    prove every matches: List<Match> {
      if is_in_order(matches) and goal.covers(matches, q, dish) and lists_all(finds, q, matches) {
        goal.covers(best[q], q, dish)
      }
    } by {
      if goal.distances[q][dish] <= goal.limits[q] {
        merging_settles(matches, best[q], goal.count, dish, goal.distances[q][dish])
      }
    }
  }
}

// A dish beyond the limit is beaten by every match, since those are all within it.
proof fn covering_all_is_ranking(goal: Goal, best: [List<Match>], q: Int) {
  require goal.are_shortlists(best),
    0 <= q < best.size,
    every dish in 0..goal.dish_count { goal.is_covered(best, dish) }
  claim is_ranking(best[q], goal.distances[q])
}
