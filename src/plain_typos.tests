// NOTES.md's rule for a near miss, one character at a time. It must share nothing with typos.stet.

// The fewest letters to add, drop or change.
fn slips(a: [Char], b: [Char]) -> Int {
  var costs = List.filled_by(a.size + 1, i => List.filled_by(b.size + 1, j => i + j))
  for i in 0..a.size {
    for j in 0..b.size {
      changed = costs[i][j] + Int(a[i] != b[j])
      costs[i + 1][j + 1] = min(changed, 1 + min(costs[i][j + 1], costs[i + 1][j]))
    }
  }

  costs[a.size][b.size]
}

pub fn likely_meant(typed: Str, names: [Text]) -> Text? {
  letters = typed.char_list()
  allowed = if letters.size <= 4 { 1 } else { 2 }
  nearest = try names.min_by(name => slips(letters, name.char_list()))
  if slips(letters, nearest.char_list()) <= allowed { nearest } else { none }
}
