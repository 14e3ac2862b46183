// Chance is 5,000 bits, and luck doesn't stray eight sigmas from it.
fn are_unrelated(a: Vector, b: Vector) -> Bool { 4600 < hypervector.distance(a, b) < 5400 }

test "a tiebreak is unlike any role or ingredient, and unlike that of a dish with one change" (
  seed: Int,
  ids: [u8?; 7],
  role: u8,
  other_id: u8?,
) {
  var cast: Cast = [none; role_count]
  for r, id in ids { cast[r] = id.map(n => Size(n)) }
  tiebreak = Vector.random(seed, tiebreak_index(cast))

  ingredients: List<cookbook.Name> = List.filled(8, "salt")
  codes = Codebook(Heading { seed, ingredients, shelves: [[]; role_count], stems: [] })
  expect (codes.roles + codes.ingredients).all(vector => are_unrelated(tiebreak, vector))

  var changed = copy cast
  changed[role % 7] = other_id.map(n => Size(n))
  expect are_unrelated(tiebreak, Vector.random(seed, tiebreak_index(changed))) == (changed != cast)
}
