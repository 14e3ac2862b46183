// The slow and obvious versions, which work on one Bool at a time. They're written from SPEC.md,
// and must share nothing with the code that they check.
import ./hypervector { Vector }

pub fn bits(vector: Vector) -> List<Bool> { List.filled_by(10_000, i => vector.bit(i)) }

pub fn bind(a: [Bool], b: [Bool]) -> List<Bool> { List.filled_by(a.size, i => a[i] != b[i]) }

pub fn distance(a: [Bool], b: [Bool]) -> Int {
  var differing = 0
  for i in 0..a.size {
    if a[i] != b[i] { differing += 1 }
  }

  differing
}

pub fn bundle(voters: [List<Bool>], tiebreak: [Bool]) -> List<Bool> {
  List.filled_by(tiebreak.size, i => {
    ayes = voters.count(voter => voter[i])
    noes = voters.size - ayes
    if ayes == noes { tiebreak[i] } else { ayes > noes }
  })
}

// Returns every candidate's distance and position, in order of distance and then of position.
pub fn rank(query: [Bool], candidates: [List<Bool>]) -> List<(Int, Int)> {
  List.filled_by(candidates.size, i => (distance(query, candidates[i]), i)).sorted()
}
