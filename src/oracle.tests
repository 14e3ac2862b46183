import ./books { book_of_casts }
import ./cookbook { Cast, role_count }
import ./kitchen
import ./plain

// Makes a book of dishes whose roles are filled in order, from 200 ingredients.
fn oracle_of(seed: Int, dishes: [List<Size>]) -> Oracle {
  casts = dishes.map(ids => {
    var cast: Cast = [none; role_count]
    for role, id in ids { cast[role] = id }
    cast
  })

  Oracle(book_of_casts(seed, 200, casts))
}

test "each dish is the plain vote of its plainly bound pairs" {
  oracle = Oracle(kitchen.invent(1, 24))
  for dish in 0..oracle.book.size {
    var pairs = List<List<Bool>>()
    for role, part in oracle.book.cast(dish) {
      id = part else continue
      pairs.push(
        plain.bind(plain.bits(oracle.codes.roles[role]), plain.bits(oracle.codes.ingredients[id]))
      )
    }

    tiebreak = plain.bits(Vector.random(1, codebook.tiebreak_index(oracle.book.cast(dish))))
    expect plain.bits(oracle.vector(dish)) == plain.bundle(pairs, tiebreak)
  }
}

// Recall is statistical, but luck should fail a case here only about once in five million.
test "an analogy gives what the recipes say, and is doubtful just when they say nothing" (
  seed: Int,
  source: u8,
  target: u8,
) {
  oracle = Oracle(kitchen.invent(seed, 40))
  for role, part in oracle.book.cast(source % 40) {
    ingredient = part else continue
    analogy = oracle.analogy(ingredient, source % 40, target % 40, 1)
    best = analogy.stand_ins[0]
    answer: Size? = if analogy.weakest_step(best).is_doubtful() { none } else { best.index }
    expect analogy.role.index == role and answer == oracle.book.cast(target % 40)[role]
  }
}

test "a clear ingredient is still doubtful if its role was a guess" {
  oracle = oracle_of(1, [[0, 1, 2, 3], [10, 11, 12, 13, 14, 15, 16]])
  analogy = oracle.analogy(99, source: 0, target: 1, count: 1)
  expect not analogy.stand_ins[0].is_doubtful()
  expect analogy.weakest_step(analogy.stand_ins[0]).is_doubtful()
}

test "dishes that share more come first, and one that shares nothing is doubtful" (seed: Int) {
  oracle = oracle_of(seed, [
    [0, 1, 2, 3, 4],
    [20, 21, 22, 23, 24],
    [0, 31, 32, 33, 34],
    [0, 1, 2, 3, 44],
    [0, 1, 52, 53, 54],
  ])

  found = oracle.similar([0], 9)[0]
  expect found.map(other => other.index) == [3, 4, 2, 1]
  expect found.map(other => other.is_doubtful()) == [false, false, false, true]
}

// A vote also leans toward the XOR of all five pairs, which is the same whoever plays which role.
test "the same five ingredients in other roles still make dishes somewhat alike" (seed: Int) {
  oracle = oracle_of(seed, [[0, 1, 2, 3, 4], [1, 2, 3, 4, 0]])
  expect not oracle.similar([0], 1)[0][0].is_doubtful()
}

test "tied votes don't make unrelated dishes alike" (seed: Int) {
  oracle = oracle_of(seed, [[0, 1, 2, 3], [4, 5, 6, 7], [8, 9, 10, 11, 12, 13]])
  expect oracle.similar([each(0..3)], 1)[0][0].is_doubtful()
}

test "a dish is never offered as like itself, even among its twins" {
  oracle = oracle_of(1, List.filled(4, [0, 1, 2, 3]))
  expect oracle.similar([1], 2)[0]
    == [Match { index: 0, distance: 0 }, Match { index: 2, distance: 0 }]
  expect oracle.similar([3], 2)[0]
    == [Match { index: 0, distance: 0 }, Match { index: 1, distance: 0 }]
  expect oracle_of(1, [[0, 1, 2, 3]]).similar([0], 2)[0].is_empty()
}
