// Guesses which name a mistyped one was meant to be.
import parallel

// A name as the cook typed it, with one byte for each character. A cookbook's names are ASCII, so
// `unusual` can stand for any other character, and never matches.
pub type Typed { letters: List<u8> }

const unusual: u8 = 0xff

pub fn Typed.new(text: Str) -> Typed {
  var letters = List<u8>()
  for char in text.chars {
    letters.push(if Int(char) < 128 { u8(Int(char)) } else { unusual })
  }

  Typed { letters }
}

pub fn Typed.tally(self) -> u64 { tally(@letters) }

// Returns the first of the names that are fewest slips away, if any is close. That's within one
// slip for a short name, and two for a longer one.
pub fn likely_meant(typed: Typed, names: [Str]) -> Str? {
  claim if result is some(meant) { names.has(meant) }

  var allowed = if typed.letters.size <= 4 { 1 } else { 2 }
  var best: Str? = none
  for name in names {
    count = slips(typed.letters, name, allowed) else continue
    best = name
    allowed = count - 1
  }

  best
}

// Does the same for many typed names, each of which rules out most of the others by their tallies.
pub fn likely_meant_by_each(typed: [Typed], names: [Str]) -> List<Text?> {
  claim every guess in result { guess is not some(meant) or names.has(meant) }

  tallies = names.map(name => tally(name))
  parallel.map(typed, name => likely_meant_by_tally(name, names, tallies))
}

fn likely_meant_by_tally(typed: Typed, names: [Str], tallies: [u64]) -> Text? {
  likely_meant(typed, within_two_slips(typed.tally(), tallies).map(at => names[at]))
}

// Counts the fewest bytes that must be added, dropped or changed to turn one text into the other.
// Gives up as soon as that must be over `allowed`, which keeps a huge name cheap.
fn slips(a: [u8], b: [u8], allowed: Int) -> Int? {
  if (a.size - b.size).abs() > allowed { return none }

  // What they share at either end needs no slips, and may be most of two long names.
  shorter = min(a.size, b.size)
  var start = 0, end = 0
  while start < shorter and a[start] == b[start] { start += 1 }
  while start + end < shorter and a[a.size - 1 - end] == b[b.size - 1 - end] { end += 1 }
  slips_by_table(a[start..a.size - end], b[start..b.size - end], allowed)
}

fn slips_by_table(a: [u8], b: [u8], allowed: Int) -> Int? {
  // costs[j] is the count for the part of `a` that's been read and the first j bytes of `b`.
  var costs = List.filled_by(b.size + 1, j => j)
  for byte in a {
    var diagonal = costs[0]
    costs[0] += 1
    for j, other in b {
      changed = diagonal + Int(byte != other)
      diagonal = costs[j + 1]
      costs[j + 1] = min(changed, 1 + min(costs[j], diagonal))
    }

    if costs.all(cost => cost > allowed) { return none }
  }

  if costs[b.size] <= allowed { costs[b.size] } else { none }
}

// Adds up a power of two for each byte, so a slip adds one such power, takes one away, or both.
// It's a hash, and is meant to wrap.
pub fn tally(text: [u8]) -> u64 {
  var sum = u64(0)
  for byte in text { sum +%= u64(1) << (2 * Int(byte % 32)) }
  sum
}

// Whether two texts with these tallies could be within two slips, which add or take away four
// powers of two at most. `x ^ 3x` has a bit for each term of the shortest such sum that makes x.
inline fn may_be_near(a: u64, b: u64) -> Bool {
  difference = a -% b
  (difference ^ (difference *% 3)).count_ones() <= 4
}

// Returns the positions of the tallies whose texts could be within two slips of the typed one.
pub simd fn within_two_slips(typed: u64, tallies: [u64]) -> List<Size> {
  var near = List<Size>(), at: Size = 0
  while at + 32 <= tallies.size {
    var counts = [u64(0); 8]
    for row in 0..4 {
      for lane in 0..8 {
        counts[lane] += u64(may_be_near(typed, tallies[at + 8 * row + lane]))
      }
    }

    if counts.sum() > 0 { near.extend(near_among(typed, tallies, at, at + 32)) }
    at += 32
  }

  near + near_among(typed, tallies, at, tallies.size)
}

fn near_among(typed: u64, tallies: [u64], start: Size, end: Size) -> List<Size> {
  var near = List<Size>()
  for at in start..end {
    if may_be_near(typed, tallies[at]) { near.push(at) }
  }

  near
}
