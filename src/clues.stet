// An exact lower bound on the distance from a query to a dish, which starts high and only rises as
// more of their bits are compared. A search can drop a dish as soon as its bound is out of reach.
//
// A dish is the vote of its pairs. Fill the vote up to six seats if they're even in number, or
// seven if they're odd, with voters who cancel each other: all zeros and all ones. Let `scale` be 2
// for six seats and 3 for seven. Take one bit, at which `against` of the seats differ from the
// query, and `miss` is 1 if the dish does. However the vote splits,
//
//   scale * miss >= against - cost + 2 * hit
//
//   split       cost   hit is 1 if the query
//   3-3, 4-3    3      differs from the dish
//   4-2, 5-2    2      (never)
//   5-1, 6-1    3      agrees with the dish
//   6-0, 7-0    4      agrees with the dish
//
// Add that up over all the bits. The sum of `against` is the sum of the query's distances to the
// seats, and a book has few enough pairs to measure them all. The sum of `cost` doesn't depend on
// the query. Only the hits have to be counted bit by bit, and the bound holds if any are left out.
part clues_proofs, bound_proofs

import ./codebook { Codebook, filled, tiebreak_index }
import ./cookbook { Cast, Cookbook, Picks, Shelves, role_count }
import ./hypervector {
  Vector, bind, differing_bits, dimensions, generator, random_bit, random_word, full_words,
  last_word_mask, low_bits, one_more_bit, row_words, word_count,
}

pub const row_count = word_count / row_words
pub const tile_size = 8

pub type Words = [u64; word_count]

// Half a distance, rounded down. Everything in the bound is halved, so that it fits in 16 bits.
pub type Half = u16 where it <= dimensions / 2

// The vector of every pair of a role and an ingredient that's on its shelf. A pair's position is
// its pick plus its role's entry in `starts`. A role that's missing has a position too, for pick 0.
pub type Pairs {
  vectors: List<Vector>,
  pub readonly starts: [Size; role_count],
  pub readonly codes: ProofOnly<Codebook>,
  pub readonly shelves: ProofOnly<Shelves>,
}
  claim every role in 0..role_count {
    has_shelf(@vectors, @starts[role], @codes, role, @shelves[role])
  }
  claim every role in 0..role_count {
    every earlier in 0..role { @starts[earlier] + @shelves[earlier].size < @starts[role] }
  }

pub spec fn Pairs.is_for(self, book: Cookbook) -> Bool {
  identical(@shelves, book.heading.shelves) and @codes.seed == book.heading.seed
}

// The missing roles' positions hold the voters for spare seats: zeros for the first role, and ones
// for the second.
pub fn Pairs.new(book: Cookbook, codes: Codebook) -> Pairs {
  claim identical(result.codes, codes) and identical(result.shelves, book.heading.shelves)

  var vectors = List<Vector>(), starts: [Size; role_count] = [0; role_count]
  vectors.reserve(book.heading.shelves.sum(shelf => shelf.size + 1))
  for role, shelf in book.heading.shelves {
    invariant every done in 0..role {
      has_shelf(vectors, starts[done], codes, done, book.heading.shelves[done])
    }

    invariant every done in 0..role {
      every earlier in 0..done {
        starts[earlier] + book.heading.shelves[earlier].size < starts[done]
      }
    }

    starts[role] = vectors.size
    vectors.push(if role == 1 { Vector.ones() } else { Vector.zero() })
    for place, id in shelf {
      invariant vectors.size == starts[role] + 1 + place
        and is_uniform(vectors[starts[role]], role == 1)
      invariant every at in starts[role] + 1..vectors.size {
        is_pair(vectors[at], codes, role, shelf[at - starts[role] - 1])
      }

      vectors.push(bind(codes.roles[role], codes.ingredients[id]))
    }
  }

  Pairs { vectors, starts, codes: proof_only(codes), shelves: proof_only(book.heading.shelves) }
}

pub fn Pairs.count(self) -> Size { @vectors.size }

pub inline fn Pairs.positions(self, picks: Picks) -> [Size; role_count] {
  claim every role in 0..role_count { result[role] == @starts[role] + picks[role] }

  var positions = @starts
  for role in 0..role_count { positions[role] += picks[role] }
  positions
}

// Half of the query's distance to a pair. A missing role counts as a quarter of the bits, since two
// spare seats are all the bits away between them.
pub spec fn Pairs.half(self, query: Vector, at: Int) -> Int {
  opaque

  if at < 0 or at >= @vectors.size { return 0 }
  if @starts.has(at) { 2500 } else { differing_bits(query, @vectors[at], 10_000) / 2 }
}

pub simd fn Pairs.halves(self, query: Vector) -> List<Half> {
  claim result.size == @count() and every at, half in result { half == @half(query, at) }

  var halves = List<Half>.filled(@vectors.size, 0)
  for i, pair in @vectors { halves[i] = u16(hypervector.distance(query, pair) / 2) }

  for role, start in @starts {
    invariant every at in 0..halves.size {
      halves[at]
        == if @starts[..role].has(at) {
          2500
        } else {
          differing_bits(query, @vectors[at], 10_000) / 2
        }
    }

    halves[start] = dimensions / 4
  }

  halves
}

pub inline fn voter_count(picks: Picks) -> Size {
  claim result == picks.count(pick => pick > 0)

  var count = 0
  for pick in picks { count += Int(pick > 0) }
  count
}

// What a dish of this many pairs may reach, beyond its `allowance`, while it's within a distance.
pub fn reach(voters: Size, distance: hypervector.Distance) -> Int {
  ((2 + voters % 2) * distance).ceil_div(2)
}

// A query's hits are the bits of `(query ^ harmless) & telling`. The dish is further than a
// distance if its roles' halves and any of those hits come to more than `allowance + reach(…)`.
pub data Clues { harmless: Words, telling: Words }

// The table at the top of this file, for a vote whose ayes exceed its noes by `lead`.
spec fn is_telling(lead: Int) -> Bool { not (2 <= lead <= 3 or -3 <= lead <= -2) }
spec fn cost_of(lead: Int) -> Int { 2 + Int(is_telling(lead)) + Int(lead >= 6 or lead <= -6) }

spec fn is_harmless(lead: Int, tiebreak: Bool) -> Bool {
  if lead == 0 { tiebreak } else { lead == 1 or lead <= -4 }
}

// Whether bit i of the clues is right for such a vote.
spec fn Clues.fit(self, i: Int, lead: Int, tiebreak: Bool) -> Bool {
  require 0 <= i < 64 * word_count

  has_bit(@telling[i / 64], i % 64) == is_telling(lead)
    and (not is_telling(lead) or has_bit(@harmless[i / 64], i % 64) == is_harmless(lead, tiebreak))
}

// The clues to some dishes, and for each, the positions of its pairs and its allowance.
pub data Tile {
  size: Int where 0 <= it <= tile_size = 0,
  voters: Int where 0 <= it <= role_count = 0,
  clues: [Clues; tile_size] =
    [Clues { harmless: [0; word_count], telling: [0; word_count] }; tile_size],
  pairs: [[Size; role_count]; tile_size] = [[0; role_count]; tile_size],
  allowances: [u16; tile_size] = [0; tile_size],
}

// Counts a query's hits in the first `n` words.
pub spec fn Clues.hits(self, query: Vector, n: Int) -> Int {
  require 0 <= n <= word_count
  claim 0 <= result <= 64 * n

  if n == 0 { return 0 }
  @hits(query, n - 1) + ((query.words[n - 1] ^ @harmless[n - 1]) & @telling[n - 1]).count_ones()
}

// Adds up a query's halves for the first `n` roles of a dish.
pub spec fn Pairs.half_sum(self, query: Vector, positions: [Size; role_count], n: Int) -> Int {
  require 0 <= n <= role_count

  if n == 0 {
    0
  } else {
    @half_sum(query, positions, n - 1) + @half(query, positions[n - 1])
  }
}

// The bound never rules out a dish that's within the limit.
pub proof fn bound_holds(
  book: Cookbook,
  pairs: Pairs,
  tile: Tile,
  slot: Int,
  dish: Int,
  query: Vector,
  limit: hypervector.Distance,
) {
  require pairs.is_for(book), tile.describes(slot, book, pairs, dish)
  require pairs.codes.query_distance(query, book.written_cast(dish), 10_000) <= limit
  claim every at in tile.pairs[slot] { at < pairs.count() }
  claim pairs.half_sum(query, tile.pairs[slot], role_count)
      + tile.clues[slot].hits(query, full_words)
    <= tile.allowances[slot] + reach(tile.voters, limit)

  cast = book.written_cast(dish)
  positions_hold_pairs(tile.pairs[slot], book, pairs, dish)
  halves_are_no_more(pairs, query, tile.pairs[slot], cast, role_count)
  words_count_their_hits(tile.clues[slot], query, full_words)
  bits_add_up_to_bound(pairs.codes, cast, tile.clues[slot], query, 10_000)
}

// Whether a slot holds the clues to a dish.
pub spec fn Tile.describes(self, slot: Int, book: Cookbook, pairs: Pairs, dish: Int) -> Bool {
  0 <= slot < @size
    and @voters == filled(book.written_cast(dish), role_count)
    and are_positions(@pairs[slot], book, pairs, dish)
    and are_clues_to(@clues[slot], @allowances[slot], pairs.codes, book.written_cast(dish))
    and @allowances[slot] <= max_allowance
}

// No bit costs more than 4, and six seats add half the bits again. An allowance is half of that.
pub const max_allowance = 22_500

// Fills the first slots with the clues to these dishes, which each have `voters` pairs.
pub simd fn Tile.fill(edit self, book: Cookbook, pairs: Pairs, dishes: [Size], voters: Size) {
  require dishes.size <= tile_size
  proved require pairs.is_for(book)
  proved require every dish in dishes { filled(book.written_cast(dish), role_count) == voters }
  claim @size == dishes.size and every slot, dish in dishes { @describes(slot, book, pairs, dish) }

  (@size, @voters) = (dishes.size, voters)
  if voters % 2 == 0 {
    var indexes = [0; tile_size]
    for slot, dish in dishes { indexes[slot] = tiebreak_index(book.cast(dish)) }

    draw_tiebreaks(book.heading.seed, indexes, edit @clues)
  }

  for slot, dish in dishes {
    invariant every done in 0..slot { @describes(done, book, pairs, dishes[done]) }

    picks = book.recipe(dish).picks
    @pairs[slot] = pairs.positions(picks)
    spec cast = book.written_cast(dish)
    prove are_positions(@pairs[slot], book, pairs, dish)
    seats = pairs.seats(@pairs[slot], picks, voters, proof_only(cast))
    @allowances[slot] = pairs.find_clues(seats, voters, edit @clues[slot], proof_only(cast))
  }
}

// For each seat at a vote, the position of its voter. The last is only there to be written over.
type Seats = [Size; role_count + 1]

// Seats a dish's pairs first, and then zeros and ones in turn.
inline fn Pairs.seats(
  self,
  positions: [Size; role_count],
  picks: Picks,
  voters: Size,
  cast: ProofOnly<Cast>,
) -> Seats {
  proved require voters == filled(cast, role_count) and @stand_for(positions, cast)
  proved require every role in 0..role_count { (picks[role] > 0) == (cast[role] is not none) }
  claim @are_seated(result, cast)

  zeros = @starts[0]
  ones = @starts[1]
  var seats = [zeros; role_count + 1], taken = 0
  for role, pick in picks {
    invariant taken == filled(cast, role)
    invariant every earlier in 0..role {
      cast[earlier] is none
        or filled(cast, earlier) < taken and seats[filled(cast, earlier)] == positions[earlier]
    }

    seats[taken] = positions[role]
    taken += Int(pick > 0)
  }

  for seat in voters..role_count {
    seats[seat] = if seat % 2 == 0 { zeros } else { ones }
  }

  prove every i in 0..10_000 {
    seat_lead(@vectors, seats, voters % 2 == 1, i) == lead(@codes, cast, i)
  } by {
    pairs_are_counted(self, positions, seats, cast, role_count, i)
    spare_seats_cancel(self, seats, voters, 6 + voters % 2, i)
  }

  seats
}

// Works out a dish's clues, and returns its allowance.
inline fn Pairs.find_clues(
  self,
  seats: Seats,
  voters: Size,
  edit clues: Clues,
  cast: ProofOnly<Cast>,
) -> u16 {
  proved require voters == filled(cast, role_count) and @are_seated(seats, cast)
  proved require voters % 2 == 1 or has_tiebreak(clues.harmless, @codes, cast)
  claim are_clues_to(clues, result, @codes, cast) and result <= max_allowance

  // Six seats leave out one of the seven roles, whose stand-in the halves still include.
  cost = if voters % 2 == 0 {
    count_votes(@vectors, seats, false, edit clues) + dimensions / 2
  } else {
    count_votes(@vectors, seats, true, edit clues)
  }

  proof seats_cost_the_same(self, seats, cast, 10_000)
  prove every i in 0..64 * full_words {
    clues.fit(i, lead(@codes, cast, i), random_bit(@codes.seed, tiebreak_index(cast), i))
  }

  u16(cost.ceil_div(2))
}

// Works out a dish's clues, and returns the sum of its bits' costs. With six seats,
// `clues.harmless` must start as the tiebreak.
inline fn count_votes(vectors: [Vector], seats: Seats, has_seven: Bool, edit clues: Clues) -> Int {
  spec tiebreak = old clues.harmless
  claim result == seat_costs(vectors, seats, has_seven, 10_000)
  claim every i in 0..64 * full_words {
    clues.fit(i, seat_lead(vectors, seats, has_seven, i), has_bit(tiebreak[i / 64], i % 64))
  }

  a = vectors[seats[0]].words
  b = vectors[seats[1]].words
  c = vectors[seats[2]].words
  d = vectors[seats[3]].words
  e = vectors[seats[4]].words
  f = vectors[seats[5]].words
  g = vectors[seats[6]].words

  // A lane counts at most 128 in each row, so it never wraps.
  var lanes = [u64(0); row_words]
  for row in 0..row_count {
    invariant lanes.sum() == extra_costs(vectors, seats, has_seven, tiebreak, row * row_words)
    invariant every w in row * row_words..word_count { clues.harmless[w] == tiebreak[w] }
    invariant every w in 0..row * row_words {
      votes = weighed(vectors, seats, has_seven, tiebreak, w)
      clues.harmless[w] == votes.harmless and clues.telling[w] == votes.telling
    }

    var harmless = [u64(0); row_words], telling = [u64(0); row_words]
    for lane in 0..row_words {
      invariant lanes.sum()
        == extra_costs(vectors, seats, has_seven, tiebreak, row * row_words + lane)
      invariant every done in 0..lane {
        votes = weighed(vectors, seats, has_seven, tiebreak, row * row_words + done)
        harmless[done] == votes.harmless and telling[done] == votes.telling
      }

      w = row * row_words + lane
      votes = weigh([a[w], b[w], c[w], d[w], e[w], f[w], g[w]], clues.harmless[w], has_seven)
      prove votes == weighed(vectors, seats, has_seven, tiebreak, w)
      harmless[lane] = votes.harmless
      telling[lane] = votes.telling
      lanes[lane] +%= u64(votes.telling.count_ones()) +% u64(votes.unanimous.count_ones())
    }

    for lane in 0..row_words { clues.harmless[row * row_words + lane] = harmless[lane] }
    for lane in 0..row_words { clues.telling[row * row_words + lane] = telling[lane] }
  }

  // The padding looked like unanimous votes, so it's taken out again.
  clues.telling[full_words] &= last_word_mask
  for w in full_words + 1..word_count { clues.telling[w] = 0 }

  var total = u64(0)
  for lane, count in lanes {
    invariant total == lanes[..lane].sum()

    total +%= count
  }

  proof words_add_up_costs(vectors, seats, has_seven, tiebreak, word_count)
  proof padding_is_unanimous(vectors, seats, has_seven, 64 * word_count)
  prove every i in 0..64 * full_words {
    clues.fit(i, seat_lead(vectors, seats, has_seven, i), has_bit(tiebreak[i / 64], i % 64))
  } by {
    weighs_each_bit(vectors, seats, has_seven, tiebreak, i / 64, i % 64)
  }

  2 * dimensions + Int(total) - 2 * (64 * word_count - dimensions)
}

// What's known of 64 votes, with a bit for each.
data Votes { harmless: u64, telling: u64, unanimous: u64 }

// With six seats, the last ballots are ignored, and with seven the tiebreak is.
inline fn weigh(ballots: [u64; role_count], tiebreak: u64, has_seven: Bool) -> Votes {
  [a, b, c, d, e, f, g] = ballots
  (first_sum, first_carry) = add_bits(a, b, c)
  (second_sum, second_carry) = add_bits(d, e, f)
  (ones, third_carry) = add_bits(first_sum, second_sum, if has_seven { g } else { 0 })
  (twos, fours) = add_bits(first_carry, second_carry, third_carry)
  if has_seven {
    Votes {
      harmless: ~twos,
      telling: ~((ones ^ twos) & (fours ^ twos)),
      unanimous: ~(twos ^ fours) & ~(ones ^ twos),
    }
  } else {
    Votes {
      harmless: ~fours & (~twos | tiebreak),
      telling: ones | ~(twos ^ fours),
      unanimous: ~(twos ^ fours) & ~ones,
    }
  }
}

// Returns the sum and the carry of 64 additions.
inline fn add_bits(a: u64, b: u64, c: u64) -> (u64, u64) { (a ^ b ^ c, (a & b) | (c & (a ^ b))) }

// Puts the words of `Vector.random(seed, index)` in each slot's `harmless`, by running the same
// generator, xoshiro256**, in eight lanes at once.
inline fn draw_tiebreaks(seed: Int, indexes: [Int; tile_size], edit clues: [Clues; tile_size]) {
  claim every slot in 0..tile_size {
    is_drawn_up_to(clues[slot].harmless, seed, indexes[slot], word_count)
  }

  var a = [u64(0); tile_size], b = [u64(0); tile_size]
  var c = [u64(0); tile_size], d = [u64(0); tile_size]
  for slot in 0..tile_size {
    invariant every s in 0..slot { (a[s], b[s], c[s], d[s]) == generator(seed, indexes[s], 0) }

    first = 4 *% u64.wrap(indexes[slot])
    a[slot] = split_mix(seed, first +% 1)
    b[slot] = split_mix(seed, first +% 2)
    c[slot] = split_mix(seed, first +% 3)
    d[slot] = split_mix(seed, first +% 4)
  }

  for row in 0..row_count {
    invariant every s in 0..tile_size {
      (a[s], b[s], c[s], d[s]) == generator(seed, indexes[s], row * row_words)
    }

    var drawn = [[u64(0); tile_size]; row_words]
    for w in 0..row_words {
      invariant every s in 0..tile_size {
        (a[s], b[s], c[s], d[s]) == generator(seed, indexes[s], row * row_words + w)
      }

      for slot in 0..tile_size {
        invariant every s in 0..slot {
          (a[s], b[s], c[s], d[s]) == generator(seed, indexes[s], row * row_words + w + 1)
        }

        invariant every s in slot..tile_size {
          (a[s], b[s], c[s], d[s]) == generator(seed, indexes[s], row * row_words + w)
        }

        invariant every v in 0..w {
          every s in 0..tile_size {
            drawn[v][s] == random_word(seed, indexes[s], row * row_words + v)
          }
        }

        invariant every s in 0..slot {
          drawn[w][s] == random_word(seed, indexes[s], row * row_words + w)
        }

        drawn[w][slot] = (b[slot] *% 5).rotate_left(7) *% 9
        shifted = b[slot] <<% 17
        c[slot] ^= a[slot]
        d[slot] ^= b[slot]
        b[slot] ^= c[slot]
        a[slot] ^= d[slot]
        c[slot] ^= shifted
        d[slot] = d[slot].rotate_left(45)
      }
    }

    var turned = [[u64(0); row_words]; tile_size]
    for slot in 0..tile_size {
      invariant every s in 0..slot {
        every v in 0..row_words { turned[s][v] == drawn[v][s] }
      }

      for w in 0..row_words { turned[slot][w] = drawn[w][slot] }
    }

    for slot in 0..tile_size {
      invariant every s in 0..slot {
        is_drawn_up_to(clues[s].harmless, seed, indexes[s], row * row_words + row_words)
      }

      invariant every s in slot..tile_size {
        is_drawn_up_to(clues[s].harmless, seed, indexes[s], row * row_words)
      }

      for w in 0..row_words {
        invariant is_drawn_up_to(clues[slot].harmless, seed, indexes[slot], row * row_words + w)

        clues[slot].harmless[row * row_words + w] = turned[slot][w]
      }
    }
  }
}

// Returns the nth number of SplitMix64, which seeds the generator.
inline fn split_mix(seed: Int, n: u64) -> u64 {
  claim result == hypervector.mixed(seed, n)

  var x = u64.wrap(seed) +% n *% 0x9e37_79b9_7f4a_7c15
  x = (x ^ (x >> 30)) *% 0xbf58_476d_1ce4_e5b9
  x = (x ^ (x >> 27)) *% 0x94d0_49bb_1331_11eb
  x ^ (x >> 31)
}
