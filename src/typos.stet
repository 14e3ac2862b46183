// Guesses which name a mistyped one was meant to be.

// Returns the first of the names that are fewest slips away, if any is close. That's within one
// slip for a short name, and two for a longer one.
pub fn likely_meant(typed: Str, names: [Str]) -> Str? {
  var allowed = if typed.size <= 4 { 1 } else { 2 }
  var best: Str? = none
  for name in names {
    count = slips(typed, name, allowed) else continue
    best = name
    allowed = count - 1
  }

  best
}

// Counts the fewest bytes that must be added, dropped or changed to turn one text into the other.
// Gives up as soon as that must be over `allowed`, which keeps a huge name cheap.
fn slips(a: [u8], b: [u8], allowed: Int) -> Int? {
  if (a.size - b.size).abs() > allowed { return none }

  // costs[j] is the count for the part of `a` that's been read and the first j bytes of `b`.
  var costs = List.filled_by(b.size + 1, j => j)
  for byte in a {
    var diagonal = costs[0]
    costs[0] += 1
    for j, other in b {
      changed = diagonal + Int(byte != other)
      diagonal = costs[j + 1]
      costs[j + 1] = min(changed, 1 + min(costs[j], diagonal))
    }

    if costs.all(cost => cost > allowed) { return none }
  }

  if costs[b.size] <= allowed { costs[b.size] } else { none }
}

expect slips("kitten", "sitting", 3) == 3 and slips("kitten", "sitting", 2) is none
expect slips("", "ab", 2) == 2 and slips("dal", "dal", 0) == 0
expect likely_meant("trifel", ["truffle", "trifle"]) == "trifle"
expect likely_meant("fig tarts", ["fig art", "fig tart", "fig tarte"]) == "fig tart"
expect likely_meant("ham", ["dal"]) is none
