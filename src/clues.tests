import random
import ./books { book_of_casts, random_cast }

const all_ones = Vector.of_bits(_ => true)

// Returns a book of `tile_size` dishes, each with `voters` roles chosen at random.
fn book_with(seed: Int, voters: Size) -> Cookbook {
  var rng = random.new(seed)
  book_of_casts(seed, 3, List.filled_by(tile_size, _ => random_cast(voters, 3, edit rng)))
}

// Returns the halves plus all of the hits, less the allowance.
fn full_bound(tile: Tile, slot: Size, pairs: Pairs, query: Vector) -> Int {
  halves = pairs.halves(query)
  clues = tile.clues[slot]
  hits = List.filled_by(word_count, w => (query.words[w] ^ clues.harmless[w]) & clues.telling[w])
  tile.pairs[slot].sum(pair => Int(halves[pair]))
    + hits.sum(word => word.count_ones())
    - tile.allowances[slot]
}

// The bound falls short only by its rounding, and by one for each unanimous vote that's a hit.
test "a dish's bound is never above its true distance, and is as close as it should be" (
  seed: Int,
  voters: u8,
) {
  book = book_with(seed, voters % 8)
  codes = Codebook(book.heading)
  pairs = Pairs(book, codes)
  var tile = Tile {}
  tile.fill(book, pairs, [0, 1, 2, 3, 4, 5, 6, 7], voters % 8)

  for slot in 0..tile_size {
    cast = book.cast(slot)
    dish = codes.encode(cast)
    seats = List
      .filled_by(role_count, role => role)
      .filter_map(role => { bind(codes.roles[role], codes.ingredients[try cast[role]]) })

    for query in [
      dish,
      bind(dish, all_ones),
      codes.encode(book.cast(0)),
      all_ones,
      codes.roles[0],
    ] {
      var unanimous_hits = 0
      for w in 0..word_count {
        var agreeing = if seats.size >= 6 { all_ones.words[w] } else { 0 }
        for seat in seats { agreeing &= ~(seat.words[w] ^ query.words[w]) }
        unanimous_hits += agreeing.count_ones()
      }

      truth = reach(voters % 8, hypervector.distance(query, dish))
      expect truth - 5 <= full_bound(tile, slot, pairs, query) + unanimous_hits <= truth
    }
  }
}

test "eight tiebreaks at once are the ones that are drawn singly" (seed: Int, indexes: [Int; 8]) {
  var tile = Tile {}
  draw_tiebreaks(seed, indexes, edit tile.clues)
  for slot, index in indexes {
    expected = Vector.random(seed, index).words
    expect tile.clues[slot].harmless[..full_words] == expected[..full_words]
    expect tile.clues[slot].harmless[full_words] & last_word_mask == expected[full_words]
  }
}
