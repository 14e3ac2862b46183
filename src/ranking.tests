import ./plain

fn pairs(matches: [Match]) -> List<(Int, Int)> { matches.map(m => (Int(m.distance), Int(m.index))) }

// There are only four different candidates, so most rankings have ties.
test "the ranking matches the plain one" (seed: Int, picks: List<u8>, count: u8) {
  query = Vector.random(seed, 0)
  candidates = picks.first_items(10).map(pick => Vector.random(seed, pick % 4))
  expected = plain.rank(plain.bits(query), candidates.map(vector => plain.bits(vector)))
  expect pairs(nearest(query, candidates, count % 12)) == expected.first_items(count % 12)
}

test "a match is found on either side of the edge between two jobs" {
  candidates = List.filled_by(2 * candidates_per_job + 1, i => Vector.random(1, i))
  for index in [0, candidates_per_job - 1, candidates_per_job, 2 * candidates_per_job] {
    expect nearest(candidates[index], candidates, 1) == [Match { index, distance: 0 }]
  }
}

test "a match is doubtful below six sigmas, and its figure agrees" {
  for (distance, sigmas, is_doubtful) in [
    (0, 100.0, false),
    (4700, 6.0, false),
    (4701, 5.9, true),
    (5000, 0.0, true),
    (5001, -0.1, true),
    (10_000, -100.0, true),
  ] {
    found = Match { index: 0, distance }
    expect found.sigmas() == sigmas and found.is_doubtful() == is_doubtful
  }
}
