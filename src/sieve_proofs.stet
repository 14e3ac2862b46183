// What each stage of the sieve has done, and why no query is lost on the way.
part of sieve

// Whether a lane of the columns has a query's last whole words.
spec fn has_column(columns: [[u64; panel_size]], lane: Int, query: Vector) -> Bool {
  0 <= lane < panel_size and columns.size <= full_words and every i in 0..columns.size {
    columns[i][lane] == query.words[full_words - columns.size + i]
  }
}

spec fn Mesh.holds(self, lane: Int, query: Vector, limit: Distance) -> Bool {
  opaque

  has_column(@columns, lane, query) and every voters in 0..role_count + 1 {
    @plans[voters].reaches[lane] == clues.reach(voters, limit)
  }
}

proof fn panels_add_up_halves(
  sieve: Sieve,
  pairs: Pairs,
  q: Int,
  positions: [Size; role_count],
  n: Int,
) {
  require sieve.is_for(pairs), 0 <= q < sieve.queries.size, 0 <= n <= role_count
  require every at in positions { at < pairs.count() }
  claim sieve.panels.half_sum(q, positions, n) == pairs.half_sum(sieve.queries[q], positions, n)

  if n > 0 { panels_add_up_halves(sieve, pairs, q, positions, n - 1) }
}

// Whether the levels from panel `k` on are still the sums of their halves.
spec fn Sieve.is_unsifted(self, tile: Tile, slot: Int, levels: [u16; max_queries], k: Int) -> Bool {
  require 0 <= slot < tile_size, k >= 0

  every q in k * panel_size..@panels.count * panel_size {
    levels[q] == @panels.half_sum(q, tile.pairs[slot], role_count)
  }
}

// Whether query q is a runner, with room for its hits in the first `words` words.
spec fn Sieve.is_runner(
  self,
  tile: Tile,
  slot: Int,
  levels: [u16; max_queries],
  running: [u32; max_panels],
  q: Int,
  words: Int,
) -> Bool {
  require 0 <= slot < tile_size, 0 <= q < @queries.size, 0 <= words <= full_words

  has_bit(running[q / panel_size], q % panel_size)
    and levels[q] >= tile.clues[slot].hits(@queries[q], words)
}

// Whether that's so of each query in the first `k` panels that has the dish in reach.
spec fn Sieve.has_runners(
  self,
  tile: Tile,
  slot: Int,
  levels: [u16; max_queries],
  running: [u32; max_panels],
  k: Int,
  words: Int,
) -> Bool {
  require 0 <= slot < tile_size, 0 <= words <= full_words

  every q in 0..min(k * panel_size, @queries.size) {
    if @is_in_reach(tile, slot, q) { @is_runner(tile, slot, levels, running, q, words) }
  }
}

// Counts a lane's hits in the first `n` columns.
spec fn column_hits(columns: [[u64; panel_size]], dish: Clues, lane: Int, n: Int) -> Int {
  require 0 <= lane < panel_size, 0 <= n <= columns.size <= full_words
  claim 0 <= result <= 64 * n

  if n == 0 { return 0 }
  w = full_words - columns.size + n - 1
  column_hits(columns, dish, lane, n - 1)
    + ((columns[n - 1][lane] ^ dish.harmless[w]) & dish.telling[w]).count_ones()
}

// Whether `n` columns have been counted, and one more in the first `lanes` lanes.
spec fn has_counted(
  counts: [[u64; row_words]; panel_size / row_words],
  columns: [[u64; panel_size]],
  dish: Clues,
  n: Int,
  lanes: Int,
) -> Bool {
  require n >= 0, n + Int(lanes > 0) <= columns.size <= full_words

  every part in 0..panel_size / row_words {
    every i in 0..row_words {
      lane = part * row_words + i
      counts[part][i] == column_hits(columns, dish, lane, if lane < lanes { n + 1 } else { n })
    }
  }
}

proof fn columns_are_last_words(
  columns: [[u64; panel_size]],
  dish: Clues,
  lane: Int,
  query: Vector,
  n: Int,
) {
  require has_column(columns, lane, query), 0 <= n <= columns.size

  spec start = full_words - columns.size
  claim column_hits(columns, dish, lane, n) == dish.hits(query, start + n) - dish.hits(query, start)

  if n > 0 { columns_are_last_words(columns, dish, lane, query, n - 1) }
}

// No hit in the shared words is also among the words that are left for the runners.
proof fn mesh_counts_last_hits(
  mesh: Mesh,
  lane: Int,
  query: Vector,
  limit: Distance,
  voters: Int,
  dish: Clues,
  words_left: Int,
) {
  require 0 <= lane < panel_size, 0 <= voters <= role_count, mesh.holds(lane, query, limit)
  require 0 <= words_left <= full_words - mesh.plans[voters].shared_words

  spec columns = mesh.columns.last_items(mesh.plans[voters].shared_words)
  spec counted = columns.size / words_per_step * words_per_step
  claim mesh.plans[voters].reaches[lane] == clues.reach(voters, limit) <= 15_000
  claim column_hits(columns, dish, lane, counted) + dish.hits(query, words_left)
    <= dish.hits(query, full_words)

  columns_are_last_words(columns, dish, lane, query, counted)
  hits_only_rise(dish, query, words_left, full_words - columns.size)
}

// Query q's hits in the rows from `start` up to `end`.
spec fn hits_in(queries: [Vector], q: Int, dish: Clues, start: Int, end: Int) -> Int {
  require 0 <= start <= end <= clues.row_count
  claim 0 <= result <= 10_240 by {
    if 0 <= q < queries.size {
      hits_only_rise(dish, queries[q], start * row_words, end * row_words)
    }
  }

  if q < 0 or q >= queries.size { return 0 }
  dish.hits(queries[q], end * row_words) - dish.hits(queries[q], start * row_words)
}

proof fn hits_only_rise(dish: Clues, query: Vector, start: Int, end: Int) {
  require 0 <= start <= end <= hypervector.word_count
  claim dish.hits(query, start) <= dish.hits(query, end)

  if end > start { hits_only_rise(dish, query, start, end - 1) }
}

spec fn is_running(running: [u32], q: Int) -> Bool {
  0 <= q < running.size * panel_size and has_bit(running[q / panel_size], q % panel_size)
}

// Whether query q is among the first `count` runners, with at least this much room.
spec fn Runners.lists(self, count: Int, q: Int, room: Int) -> Bool {
  opaque

  any j in 0..min(count, max_queries + panel_size) { @queries[j] == q and @rooms[j] >= room }
}

spec fn Runners.has(self, q: Int, room: Int) -> Bool { @lists(@count, q, room) }

proof fn one_more_runner(before: Runners, after: Runners, count: Int) {
  require 0 <= count < max_queries + panel_size
  require every j in 0..count {
    after.queries[j] == before.queries[j] and after.rooms[j] == before.rooms[j]
  }

  claim after.lists(count + 1, after.queries[count], after.rooms[count])
  claim every q: Int {
    every room: Int {
      if before.lists(count, q, room) { after.lists(count + 1, q, room) }
    }
  }
}

// Whether each runner that started with room for all of its hits has room for those that are left.
spec fn Runners.keeps_up(
  self,
  start: Runners,
  queries: [Vector],
  dish: Clues,
  row: Int,
  end_row: Int,
) -> Bool {
  require 0 <= row <= end_row <= clues.row_count

  every q in 0..queries.size {
    if start.has(q, hits_in(queries, q, dish, 0, end_row)) {
      @has(q, hits_in(queries, q, dish, row, end_row))
    }
  }
}

spec fn are_rows_of(
  harmless: [[u64; row_words]],
  telling: [[u64; row_words]],
  dish: Clues,
  start: Size,
) -> Bool {
  harmless.size == telling.size
    and start + harmless.size <= clues.row_count
    and every row in 0..harmless.size {
      every lane in 0..row_words {
        harmless[row][lane] == dish.harmless[(start + row) * row_words + lane]
          and telling[row][lane] == dish.telling[(start + row) * row_words + lane]
      }
    }
}

spec fn in_quarter(n: Int, i: Int) -> Int {
  match i {
    0 => n
    1 => n * 0x1_0000
    2 => n * 0x1_0000_0000
    3 => n * 0x1_0000_0000_0000
    else => n * 0x1_0000_0000_0000 * 0x1_0000
  }
}

spec fn quarter_weight(i: Int) -> Int { in_quarter(1, i) }

// The word whose quarters are the first `n` of the numbers.
spec fn in_quarters(numbers: [Int; group_size], n: Int) -> Int {
  (if n > 0 { numbers[0] } else { 0 })
    + (if n > 1 { in_quarter(numbers[1], 1) } else { 0 })
    + (if n > 2 { in_quarter(numbers[2], 2) } else { 0 })
    + if n > 3 { in_quarter(numbers[3], 3) } else { 0 }
}

proof fn or_is_addition(word: u64, count: u64, i: Int) {
  require 0 <= i < group_size, word < quarter_weight(i), count < 65_536
  claim word | count <<% (16 * i) == word + in_quarter(count, i)
}

spec fn Runners.hit_count(self, j: Int) -> Int {
  if 0 <= j < max_queries + panel_size {
    Int(@hits[2 * j]) + 256 * Int(@hits[2 * j + 1])
  } else {
    0
  }
}

spec fn Runners.has_room(self, j: Int) -> Bool {
  0 <= j < max_queries + panel_size and @hit_count(j) <= @rooms[j]
}

// Whether runner j of `before`, if it had room for its hits, is among the first `count` runners
// with the rest of that room.
spec fn Runners.carries_on(self, count: Int, before: Runners, j: Int) -> Bool {
  not before.has_room(j) or @lists(count, before.queries[j], before.rooms[j] - before.hit_count(j))
}

spec fn Runners.is_unchanged_from(self, start: Int, before: Runners) -> Bool {
  every j in max(start, 0)..max_queries + panel_size {
    @queries[j] == before.queries[j] and @rooms[j] == before.rooms[j]
  }
}

proof fn room_is_left(
  before: Runners,
  counted: Runners,
  after: Runners,
  queries: [Vector],
  q: Int,
  dish: Clues,
  start: Int,
  middle: Int,
  end: Int,
) {
  require 0 <= start <= middle <= end <= clues.row_count
  require counted.count == before.count,
    counted.queries == before.queries,
    counted.rooms == before.rooms
  require every j in 0..counted.count {
    counted.hit_count(j) == hits_in(queries, counted.queries[j], dish, start, middle)
  }

  require every j in 0..counted.count { after.carries_on(after.count, counted, j) }
  claim if before.has(q, hits_in(queries, q, dish, start, end)) {
    after.has(q, hits_in(queries, q, dish, middle, end))
  }
}
