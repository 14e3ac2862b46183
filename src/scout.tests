import ./kitchen

// Returns how far each of the first dishes' limits is beyond its `count`th nearest dish.
fn overshoots(book: Cookbook, queries: Size, count: Size) -> List<Int> {
  codes = Codebook(book.heading)
  pairs = Pairs(book, codes)
  vectors = List.filled_by(book.size, dish => codes.encode(book.cast(dish)))
  found = limits(book, codes, pairs, List.filled_by(min(queries, book.size), dish => dish), count)
  List.filled_by(found.size, dish => {
    distances = vectors.map(other => hypervector.distance(vectors[dish], other)).sorted()
    found[dish] - (distances.get(count - 1) else dimensions)
  })
}

test "a limit has enough dishes within it" (seed: Int, size: u8, count: u8) {
  book = kitchen.invent(seed, 1 + size % 40)
  expect overshoots(book, 3, 1 + count % 8).all(overshoot => overshoot >= 0)
}

test "limits are close, so a search stays fast" {
  found = overshoots(kitchen.invent(1, 500), panel_size, 6)
  expect found.all(overshoot => overshoot >= 0) and found.sum() <= 20 * panel_size
}
