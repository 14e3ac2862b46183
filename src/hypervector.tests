import ./plain

test "binding and distance match the plain versions" (seed: Int, first: Int, second: Int) {
  a = Vector.random(seed, first)
  b = Vector.random(seed, second)
  expect plain.bits(bind(a, b)) == plain.bind(plain.bits(a), plain.bits(b))
  expect distance(a, b) == plain.distance(plain.bits(a), plain.bits(b))
}

test "binding twice gives the vector back" (seed: Int) {
  a = Vector.random(seed, 0)
  b = Vector.random(seed, 1)
  expect bind(bind(a, b), a) == b
}

test "a distance counts each of the ten thousand bits, and no more" {
  zeros = Vector.of_bits(_ => false)
  expect distance(zeros, zeros) == 0
  expect distance(zeros, Vector.of_bits(_ => true)) == 10_000
  for only in [0, 63, 64, 511, 512, 9983, 9984, 9999] {
    expect distance(zeros, Vector.of_bits(i => i == only)) == 1
  }
}

test "unrelated vectors are 5,000 apart, give or take 50" {
  distances = List.filled_by(1000, i => distance(Vector.random(1, i), Vector.random(1, -1 - i)))
  expect 4995 <= distances.sum() / 1000 <= 5005
  expect 45 * 45 <= distances.sum(d => (d - 5000) * (d - 5000)) / 1000 <= 55 * 55
}

fn expect_plain_vote(voters: [Vector], tiebreak: Vector) {
  expected = plain.bundle(voters.map(voter => plain.bits(voter)), plain.bits(tiebreak))

  // Comparing whole vectors checks the padding too.
  expect bundle(voters, tiebreak) == Vector.of_bits(i => expected[i])
}

test "the vote matches the plain one on every pattern of ballots and tiebreak" {
  // Bit i of these vectors spells i in binary, so all 256 patterns occur, all along the vector.
  digits = List.filled_by(8, digit => Vector.of_bits(i => (i >> digit) & 1 == 1))
  expect_plain_vote(digits[..each(0..=max_voters)], digits[7])
}

test "the vote matches the plain one on random voters, who may repeat" (
  seed: Int,
  picks: List<u8>,
) {
  voters = picks.first_items(max_voters).map(pick => Vector.random(seed, pick % 8))
  expect_plain_vote(voters, Vector.random(seed, -1))
}

test "the tiebreak decides a vote that's tied everywhere, and never overrules a majority" {
  zeros = Vector.of_bits(_ => false)
  ones = Vector.of_bits(_ => true)
  tiebreak = Vector.random(1, 1)
  expect bundle([zeros, ones, ones, zeros], tiebreak) == tiebreak
  expect bundle([ones, zeros, ones], tiebreak) == ones
  expect bundle([zeros, zeros, ones, zeros], tiebreak) == zeros
}
