// Finds the vectors nearest to a query, and says how much a match can be trusted.
import ./hypervector { Distance, Vector }

// Two unrelated vectors differ in each bit by the toss of a coin. So their distance has a mean of
// half the bits, and a standard deviation (sigma) of half the square root of that number.
pub const chance_distance = hypervector.dimensions / 2
pub const sigma = hypervector.dimensions.isqrt() / 2

// Luck gets a candidate this far once in a billion tries. The bar has to be high, since an answer
// may be the best of fifty thousand candidates.
pub const sure_sigmas = 6

const candidates_per_job = 512

// `index` is the candidate's position in the list that was searched.
pub data Match { index: Size, distance: Distance }

// How far the match stands above chance. It's rounded down to a tenth, so that a doubtful match is
// never shown as reaching the bar.
pub fn Match.sigmas(self) -> F64 {
  F64((10 * (chance_distance - @distance)).floor_div(sigma)) / 10.0
}

pub fn Match.is_doubtful(self) -> Bool { chance_distance - @distance < sure_sigmas * sigma }

// Returns the `count` nearest candidates, nearest first. The earlier candidate wins a tie.
pub fn nearest(query: Vector, candidates: [Vector], count: Size) -> List<Match> {
  var distances = List<Distance>.filled(candidates.size, 0)
  distances.parallel_chunks(candidates_per_job, (start, edit part) => {
    measure(query, candidates[start..start + part.size], edit part)
  })

  smallest(distances, count)
}

simd fn measure(query: Vector, candidates: [Vector], edit distances: [Distance]) {
  require distances.size == candidates.size

  for i, candidate in candidates { distances[i] = hypervector.distance(query, candidate) }
}

// Keeps a short sorted list, which most distances are turned away from by one comparison.
fn smallest(distances: [Distance], count: Size) -> List<Match> {
  var best = List<Match>()
  for index, distance in distances {
    var place = best.size
    while place > 0 and best[place - 1].distance > distance { place -= 1 }
    if place < count {
      best.insert(place, Match { index, distance })
      best.truncate(count)
    }
  }

  best
}
