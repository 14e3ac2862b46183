// Finds the vectors nearest to a query, and says how much a match can be trusted.
import ./hypervector { Distance, Vector, differing_bits }

// Two unrelated vectors differ in each bit by the toss of a coin. So their distance has a mean of
// half the bits, and a standard deviation (sigma) of half the square root of that number.
pub const chance_distance = hypervector.dimensions / 2
pub const sigma = hypervector.dimensions.isqrt() / 2

// Luck gets a candidate this far once in a billion tries. The bar has to be high, since an answer
// may be the best of fifty thousand candidates.
pub const sure_sigmas = 6

const candidates_per_job = 512

// `index` is the candidate's position in the list that was searched.
pub data Match { index: Size, distance: Distance }

// How far the match stands above chance. It's rounded down to a tenth, so that a doubtful match is
// never shown as reaching the bar.
pub fn Match.sigmas(self) -> F64 {
  claim -0.08 - 1e-9 <= result - F64(5000 - @distance) / 50.0 <= 1e-9
  claim if @is_doubtful() { result <= 5.9 } else { result >= 6.0 }

  F64((10 * (chance_distance - @distance)).floor_div(sigma)) / 10.0
}

pub fn Match.is_doubtful(self) -> Bool {
  claim result == (@distance > 4700)

  chance_distance - @distance < sure_sigmas * sigma
}

pub spec fn Match.beats(self, index: Int, distance: Int) -> Bool {
  @distance < distance or @distance == distance and @index < index
}

pub spec fn is_in_order(matches: [Match]) -> Bool {
  every later in 0..matches.size {
    every earlier in 0..later {
      matches[earlier].beats(matches[later].index, matches[later].distance)
    }
  }
}

// Whether a candidate is either among the matches, or beaten by all of them.
pub spec fn is_fair_to(matches: [Match], index: Int, distance: Int) -> Bool {
  (any found in matches { found.index == index })
    or every found in matches { found.beats(index, distance) }
}

// Whether the matches have the true distances, nearest first, and pass over no candidate. It says
// nothing of how many there are.
pub spec fn is_ranking(matches: [Match], distances: [Int]) -> Bool {
  is_in_order(matches)
    and (every found in matches {
      found.index < distances.size and found.distance == distances[found.index]
    })
    and every index in 0..distances.size { is_fair_to(matches, index, distances[index]) }
}

// Returns the `count` nearest candidates, nearest first. The earlier candidate wins a tie.
pub fn nearest(query: Vector, candidates: [Vector], count: Size) -> List<Match> {
  claim result.size == min(count, candidates.size) and is_in_order(result)
  claim every found in result {
    found.index < candidates.size
      and found.distance == differing_bits(query, candidates[found.index], 10_000)
  }

  claim every index, candidate in candidates {
    is_fair_to(result, index, differing_bits(query, candidate, 10_000))
  }

  var distances = List<Distance>.filled(candidates.size, 0)
  distances.parallel_chunks(candidates_per_job, (start, edit part) => {
    invariant every i in 0..min(start, candidates.size) {
      distances[i] == differing_bits(query, candidates[i], 10_000)
    }

    measure(query, candidates[start..start + part.size], edit part)
  })

  smallest(distances, count)
}

simd fn measure(query: Vector, candidates: [Vector], edit distances: [Distance]) {
  require distances.size == candidates.size
  claim distances.size == candidates.size
  claim every i, candidate in candidates {
    distances[i] == differing_bits(query, candidate, 10_000)
  }

  for i, candidate in candidates { distances[i] = hypervector.distance(query, candidate) }
}

// Keeps a short sorted list, which most distances are turned away from by one comparison.
fn smallest(distances: [Distance], count: Size) -> List<Match> {
  claim result.size == min(count, distances.size) and is_in_order(result)
  claim every found in result {
    found.index < distances.size and found.distance == distances[found.index]
  }

  claim every index, distance in distances { is_fair_to(result, index, distance) }

  var best = List<Match>()
  for index, distance in distances {
    invariant best.size == min(count, index) and is_in_order(best)
    invariant every found in best {
      found.index < index and found.distance == distances[found.index]
    }

    invariant every seen in 0..index {
      (any found in best { found.index == seen })
        or best.size == count and every found in best { found.beats(seen, distances[seen]) }
    }

    var place = best.size
    while place > 0 and best[place - 1].distance > distance { place -= 1 }

    if place < count {
      best.insert(place, Match { index, distance })
      best.truncate(count)
    }
  }

  best
}
