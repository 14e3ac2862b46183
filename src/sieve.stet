// Rules out dishes for many queries at once, by comparing as few of their words as it can.
//
// First, a whole panel is compared with a dish on its last few words, which should rule it out for
// the queries that it's unlike. The rest, the *runners*, go on one by one from the first row, in
// rounds, until their bounds (see clues.stet) are past their limits or the rows run out.
part sieve_proofs

import masks
import parallel
import ./clues { Clues, Pairs, Tile, tile_size }
import ./cookbook { Cookbook, role_count }
import ./hypervector { Distance, Vector, dimensions, full_words, row_words }
import ./panel { Panels, panel_size }
import ./scout

// This many queries, with their panels, fit in a core's second cache.
const max_panels = 24
pub const max_queries = max_panels * panel_size

pub type Sieve {
  pub readonly queries: List<Vector>,
  pub readonly limits: List<Distance>,
  panels: Panels,
  meshes: List<Mesh>,
} where meshes.size == panels.count and panels.count <= max_panels
  claim @limits.size == @queries.size and @queries.size <= @meshes.size * panel_size
  claim every q in 0..@queries.size {
    @meshes[q / panel_size].holds(q % panel_size, @queries[q], @limits[q])
  }

// Whether the panels hold the queries' distances to these pairs.
pub spec fn Sieve.is_for(self, pairs: Pairs) -> Bool {
  every q, query in @queries {
    every at in 0..pairs.count() { @panels.half(at, q) == pairs.half(query, at) }
  }
}

// What's needed to rule dishes out for one panel. `plans` is by a dish's number of pairs, and
// `columns` has the queries' last whole words side by side.
type Mesh { plans: [Plan; role_count + 1], columns: List<[u64; panel_size]> }

// Only the speed depends on `shared_words`, which is how many of the columns are compared.
data Plan { reaches: [u16; panel_size], shared_words: Int where 0 <= it <= full_words }

const words_per_step = 4

// Queries should come in order of their limits, since a panel's are compared on the same words.
pub fn Sieve.new(pairs: Pairs, take queries: List<Vector>, take limits: List<Distance>) -> Sieve {
  require queries.size == limits.size, queries.size <= max_queries
  claim result.queries == queries and result.limits == limits and result.is_for(pairs)

  panels = Panels(pairs, parallel.map(queries, query => pairs.halves(query)))
  meshes = parallel.filled_by(panels.count, k => {
    Mesh(queries.chunk_up_to(k, panel_size), limits.chunk_up_to(k, panel_size))
  })

  Sieve { queries, limits, panels, meshes }
}

fn Mesh.new(queries: [Vector], limits: [Distance]) -> Mesh {
  require queries.size == limits.size, limits.size <= panel_size
  claim every lane in 0..queries.size { result.holds(lane, queries[lane], limits[lane]) }

  var plans = [Plan(limits, 0); role_count + 1]
  for voters in 1..role_count + 1 {
    invariant every v in 0..voters {
      every lane, limit in limits { plans[v].reaches[lane] == clues.reach(v, limit) }
    }

    plans[voters] = Plan(limits, voters)
  }

  column_count = plans.map(plan => plan.shared_words).max() else 0
  var columns = List.filled(column_count, [u64(0); panel_size])
  for lane, query in queries {
    invariant every done in 0..lane { has_column(columns, done, queries[done]) }

    for i, word in query.words[full_words - column_count..full_words] { columns[i][lane] = word }
  }

  Mesh { plans, columns }
}

// For each number of pairs, the share of a dish's bits that are telling, and of those that are
// unanimous, in 128ths.
const telling_shares = [128, 128, 64, 96, 64, 88, 68, 86]
const unanimous_shares = [0, 0, 0, 0, 0, 0, 4, 2]

// Luck seldom lowers a bound by more than this.
const luck = 150

fn Plan.new(limits: [Distance], voters: Size) -> Plan {
  require limits.size <= panel_size
  claim every lane, limit in limits { result.reaches[lane] == clues.reach(voters, limit) }

  var reaches = [u16(0); panel_size]
  for lane, limit in limits { reaches[lane] = u16(clues.reach(voters, limit)) }

  allowance = dimensions
    + dimensions / 4 * (1 - voters % 2)
    + dimensions * (telling_shares[voters] + unanimous_shares[voters]) / 256
  hits_needed = allowance + reaches[limits.size * 3 / 4] + luck - scout.unrelated_halves

  // Half of a word's telling bits are hits. A few queries are quicker to run one by one.
  words = (4 * hits_needed / telling_shares[voters]).clamp(0, full_words)
  is_worthwhile = limits.size > panel_size / 4
  Plan { reaches, shared_words: if is_worthwhile { words.round_up(words_per_step) } else { 0 } }
}

// Runners' hits are added up four at a time, in the quarters of a word.
const group_size = 4

// The rows in the first round, by whether the dish has an even or an odd number of pairs, are
// enough for most dishes that share one pair with the query.
const first_even_rows = 7
const first_odd_rows = 5
const later_rows = 4

// Space for one sieve to work in. For each slot of a tile, `survivors` has the queries that are
// left at the end. Before that, `running` has a bit for each query that's a runner, and `levels`
// has each query's bound, and then its room: how many more hits it can take.
pub type Track {
  pub readonly survivors: [List<u16>; tile_size] = [[]; tile_size],
  levels: [[u16; max_queries]; tile_size] = [[0; max_queries]; tile_size],
  running: [[u32; max_panels]; tile_size] = [[0; max_panels]; tile_size],
  runners: Runners = Runners {},
}

// One dish's runners. The lists have space to be read a whole panel at a time. `hits` has two bytes
// for each runner.
data Runners {
  count: Int where 0 <= it <= max_queries = 0,
  queries: [u16; max_queries + panel_size] = [0; max_queries + panel_size],
  rooms: [u16; max_queries + panel_size] = [0; max_queries + panel_size],
  hits: [u8; 2 * (max_queries + panel_size)] = [0; 2 * (max_queries + panel_size)],
}

pub fn Track.new() -> Track { Track {} }

// Whether query q's bound for a slot's dish, with the hits of every whole word, is within its
// limit.
pub spec fn Sieve.is_in_reach(self, tile: Tile, slot: Int, q: Int) -> Bool {
  0 <= slot < tile.size
    and 0 <= q < @queries.size
    and tile.allowances[slot] <= clues.max_allowance
    and @panels.half_sum(q, tile.pairs[slot], role_count)
        + tile.clues[slot].hits(@queries[q], full_words)
      <= tile.allowances[slot] + clues.reach(tile.voters, @limits[q])
}

pub proof fn near_dish_is_in_reach(
  sieve: Sieve,
  book: Cookbook,
  pairs: Pairs,
  tile: Tile,
  slot: Int,
  dish: Int,
  q: Int,
) {
  require pairs.is_for(book),
    sieve.is_for(pairs),
    tile.describes(slot, book, pairs, dish),
    0 <= q < sieve.queries.size
  claim if pairs.codes.query_distance(sieve.queries[q], book.written_cast(dish), 10_000)
      <= sieve.limits[q] {
    sieve.is_in_reach(tile, slot, q)
  } by {
    clues.bound_holds(book, pairs, tile, slot, dish, sieve.queries[q], sieve.limits[q])
    panels_add_up_halves(sieve, pairs, q, tile.pairs[slot], role_count)
  }
}

// Finds the survivors for each of the tile's dishes. Every query that has the dish within its limit
// is among them.
pub simd fn Sieve.sift(self, tile: Tile, edit track: Track) {
  claim every slot in 0..tile.size {
    every q in 0..@queries.size {
      if @is_in_reach(tile, slot, q) { track.survivors[slot].has(u16(q)) }
    }
  }

  for slot in 0..tile.size { @add_up_halves(tile.pairs[slot], edit track.levels[slot]) }

  var shared_words = 0
  for k, mesh in @meshes {
    @find_runners(tile, k, edit track, proof_only(shared_words))
    shared_words = max(shared_words, mesh.plans[tile.voters].shared_words)
  }

  // No word may be counted twice.
  end_row = (full_words - shared_words) / row_words
  for slot in 0..tile.size {
    invariant every done in 0..slot {
      every q in 0..@queries.size {
        if @is_in_reach(tile, done, q) { track.survivors[done].has(u16(q)) }
      }
    }

    edit runners = track.runners
    runners.line_up(track.running[slot][..@panels.count.round_up(2)], track.levels[slot])
    prove every q in 0..@queries.size {
      if @is_in_reach(tile, slot, q) {
        runners.has(q, hits_in(@queries, q, tile.clues[slot], 0, end_row))
      }
    } by {
      hits_only_rise(tile.clues[slot], @queries[q], end_row * row_words, full_words - shared_words)
    }

    runners.race(@queries, tile.clues[slot], tile.voters, end_row)
    track.survivors[slot].clear()
    if runners.count > 0 {
      track.survivors[slot].extend(runners.queries[..runners.count])
    }
  }
}

// Starts each query's bound at the sum of its halves for a dish's pairs.
inline fn Sieve.add_up_halves(self, pairs: [Size; role_count], edit levels: [u16; max_queries]) {
  claim every q in 0..@panels.count * panel_size {
    levels[q] == @panels.half_sum(q, pairs, role_count)
  }

  @panels.each_sum(pairs, (k, sums) => {
    for lane in 0..panel_size { levels[k * panel_size + lane] = sums[lane] }
  })
}

// Compares panel `k` with each of the tile's dishes.
inline fn Sieve.find_runners(
  self,
  tile: Tile,
  k: Size,
  edit track: Track,
  shared_words: ProofOnly<Int>,
) {
  require k < @meshes.size
  proved require 0 <= shared_words <= full_words
  proved require every slot in 0..tile.size {
    @is_unsifted(tile, slot, track.levels[slot], k)
      and @has_runners(
        tile,
        slot,
        track.levels[slot],
        track.running[slot],
        k,
        full_words - shared_words,
      )
  }

  spec words_left = full_words - max(shared_words, @meshes[k].plans[tile.voters].shared_words)
  claim every slot in 0..tile.size {
    @is_unsifted(tile, slot, track.levels[slot], k + 1)
      and @has_runners(tile, slot, track.levels[slot], track.running[slot], k + 1, words_left)
  }

  plan = @meshes[k].plans[tile.voters]
  columns = @meshes[k].columns.last_items(plan.shared_words)
  for slot in 0..tile.size {
    hits = shared_hits(columns, tile.clues[slot])
    spec levels = track.levels[slot]
    spec running = track.running[slot]
    track.running[slot][k] = plan.make_room(hits, tile.allowances[slot], k, edit track.levels[slot])
    prove every q in 0..min(k * panel_size, @queries.size) {
      if @is_in_reach(tile, slot, q) {
        @is_runner(tile, slot, track.levels[slot], track.running[slot], q, words_left)
      }
    } by {
      prove @is_runner(tile, slot, levels, running, q, full_words - shared_words)
    }

    prove every q in k * panel_size..min((k + 1) * panel_size, @queries.size) {
      if @is_in_reach(tile, slot, q) {
        @is_runner(tile, slot, track.levels[slot], track.running[slot], q, words_left)
      }
    } by {
      lane = q - k * panel_size
      mesh_counts_last_hits(
        @meshes[k],
        lane,
        @queries[q],
        @limits[q],
        tile.voters,
        tile.clues[slot],
        words_left,
      )
    }
  }
}

// Adds the hits to panel `k`'s bounds, and turns those into rooms. Returns a bit for each runner.
inline fn Plan.make_room(
  self,
  hits: [u16; panel_size],
  allowance: u16,
  k: Size,
  edit levels: [u16; max_queries],
) -> u32 {
  require k < max_panels
  claim every q in 0..max_queries {
    k * panel_size <= q < (k + 1) * panel_size or levels[q] == (old levels)[q]
  }

  claim every lane in 0..panel_size {
    bound = Int((old levels)[k * panel_size + lane]) + hits[lane]
    cap = Int(allowance) + @reaches[lane]
    if bound <= cap <= 65_535 {
      has_bit(result, lane) and levels[k * panel_size + lane] == cap - bound
    }
  }

  // A bound stays below 45,000 and a cap below 37,500, and only a runner's room is used.
  var bounds = [u16(0); panel_size], caps = [u16(0); panel_size]
  for lane in 0..panel_size {
    bounds[lane] = levels[k * panel_size + lane] +% hits[lane]
    caps[lane] = allowance +% @reaches[lane]
  }

  for lane in 0..panel_size { levels[k * panel_size + lane] = caps[lane] -% bounds[lane] }
  masks.bitmask_x32(lane => bounds[lane] <= caps[lane])
}

// Counts every query's hits in the columns, which are a whole number of steps.
inline fn shared_hits(columns: [[u64; panel_size]], dish: Clues) -> [u16; panel_size] {
  require columns.size <= full_words
  claim every lane in 0..panel_size {
    result[lane] == column_hits(columns, dish, lane, columns.size / words_per_step * words_per_step)
  }

  harmless = dish.harmless[full_words - columns.size..full_words]
  telling = dish.telling[full_words - columns.size..full_words]

  // There are only ten thousand bits, so no count wraps.
  var counts = [[u64(0); row_words]; panel_size / row_words]
  for step in 0..columns.size / words_per_step {
    invariant has_counted(counts, columns, dish, step * words_per_step, 0)

    for offset in 0..words_per_step {
      invariant has_counted(counts, columns, dish, step * words_per_step + offset, 0)

      i = step * words_per_step + offset
      for part in 0..panel_size / row_words {
        for lane in 0..row_words {
          invariant has_counted(counts, columns, dish, i, part * row_words + lane)

          word = columns[i][part * row_words + lane]
          counts[part][lane] +%= u64(((word ^ harmless[i]) & telling[i]).count_ones())
        }
      }
    }
  }

  var hits = [u16(0); panel_size]
  for part in 0..panel_size / row_words {
    for lane in 0..row_words { hits[part * row_words + lane] = u16.wrap(counts[part][lane]) }
  }

  hits
}

// Takes two panels at a time, since the end of each list of bits is hard to predict.
inline fn Runners.line_up(edit self, running: [u32], rooms: [u16; max_queries]) {
  require running.size <= max_panels
  claim every q in 0..running.size / 2 * 64 {
    if is_running(running, q) { @has(q, rooms[q]) }
  }

  var count = 0
  for k in 0..running.size / 2 {
    var left = u64(running[2 * k]) | u64(running[2 * k + 1]) << 32
    while left != 0 {
      invariant every q in 0..64 * k + 64 {
        if is_running(running, q) { has_bit(left, q - 64 * k) or @lists(count, q, rooms[q]) }
      }

      query = 64 * k + masks.first_set_bit(left)
      spec earlier = self
      @queries[count] = u16(query)
      @rooms[count] = rooms[query]
      proof one_more_runner(earlier, self, count)
      count += 1
      left &= left - 1
    }
  }

  @count = count
}

inline fn Runners.race(edit self, queries: [Vector], dish: Clues, voters: Size, end_row: Size) {
  require end_row <= clues.row_count

  // A runner only drops out if it has too little room for its hits in the rows before `end_row`.
  claim every q in 0..queries.size {
    if (old self).has(q, hits_in(queries, q, dish, 0, end_row)) { @has(q, 0) }
  }

  var row: Size = 0
  if voters % 2 == 0 and end_row >= first_even_rows {
    @run<first_even_rows>(queries, dish, 0, proof_only(end_row))
    row = first_even_rows
  } else if end_row >= first_odd_rows {
    @run<first_odd_rows>(queries, dish, 0, proof_only(end_row))
    row = first_odd_rows
  }

  while @count > 0 and row + later_rows <= end_row {
    @run<later_rows>(queries, dish, row, proof_only(end_row))
    row += later_rows
  }

  while @count > 0 and row < end_row {
    invariant row <= end_row and @keeps_up(old self, queries, dish, row, end_row)

    @run<1>(queries, dish, row, proof_only(end_row))
    row += 1
  }
}

// Counts each runner's hits in `rows` rows from `start`, and drops those that have too many.
inline fn Runners.run<rows>(
  edit self,
  queries: [Vector],
  dish: Clues,
  start: Size,
  end_row: ProofOnly<Size>,
) {
  require start + rows <= clues.row_count
  proved require start + rows <= end_row <= clues.row_count
  claim every q in 0..queries.size {
    if (old self).has(q, hits_in(queries, q, dish, start, end_row)) {
      @has(q, hits_in(queries, q, dish, start + rows, end_row))
    }
  }

  var harmless = [[u64(0); row_words]; rows], telling = [[u64(0); row_words]; rows]
  for row in 0..rows {
    for lane in 0..row_words {
      harmless[row][lane] = dish.harmless[(start + row) * row_words + lane]
      telling[row][lane] = dish.telling[(start + row) * row_words + lane]
    }
  }

  // The last group is filled out by earlier runners, whose hits are ignored.
  for group in 0..@count.ceil_div(group_size) {
    spec first = group * group_size
    spec gains = [
      hits_in(queries, @queries[first], dish, start, start + rows),
      hits_in(queries, @queries[first + 1], dish, start, start + rows),
      hits_in(queries, @queries[first + 2], dish, start, start + rows),
      hits_in(queries, @queries[first + 3], dish, start, start + rows),
    ]

    var packed = [u64(0); row_words]
    for i in 0..group_size {
      invariant packed.sum() == in_quarters(gains, i)
        and every word in packed { word < quarter_weight(i) }

      query = queries[@queries[group * group_size + i]]
      counts = row_hits(query, harmless, telling, start, proof_only(dish))
      pack(edit packed, counts, i)
    }

    var hits = u64(0)
    for lane, quarters in packed {
      invariant hits == packed[..lane].sum()

      hits +%= quarters
    }

    @store_hits(group, hits, proof_only(gains))
  }

  spec counted = self
  @drop_the_beaten()
  prove every q in 0..queries.size {
    if (old self).has(q, hits_in(queries, q, dish, start, end_row)) {
      @has(q, hits_in(queries, q, dish, start + rows, end_row))
    }
  } by {
    room_is_left(old self, counted, self, queries, q, dish, start, start + rows, end_row)
  }
}

// Counts a query's hits in the rows from `start`, lane by lane.
inline fn row_hits<rows>(
  query: Vector,
  harmless: [[u64; row_words]; rows],
  telling: [[u64; row_words]; rows],
  start: Size,
  dish: ProofOnly<Clues>,
) -> [u64; row_words] {
  proved require start + rows <= clues.row_count and are_rows_of(harmless, telling, dish, start)
  claim result.sum()
    == dish.hits(query, (start + rows) * row_words) - dish.hits(query, start * row_words)

  var counts = [u64(0); row_words]
  for row in 0..rows {
    invariant counts.sum()
      == dish.hits(query, (start + row) * row_words) - dish.hits(query, start * row_words)

    for lane in 0..row_words {
      invariant counts.sum()
        == dish.hits(query, (start + row) * row_words + lane) - dish.hits(query, start * row_words)

      word = query.words[(start + row) * row_words + lane]
      counts[lane] +%= u64(((word ^ harmless[row][lane]) & telling[row][lane]).count_ones())
    }
  }

  counts
}

// Puts each lane's count in quarter `i` of its word.
inline fn pack(edit packed: [u64; row_words], counts: [u64; row_words], i: Int) {
  proved require 0 <= i < group_size and counts.sum() < 65_536
  proved require every word in packed { word < quarter_weight(i) }
  claim packed.sum() == (old packed).sum() + in_quarter(counts.sum(), i)
  claim every word in packed { word < quarter_weight(i + 1) }

  for lane in 0..row_words {
    invariant packed.sum() == (old packed).sum() + in_quarter(counts[..lane].sum(), i)

    proof or_is_addition(packed[lane], counts[lane], i)
    packed[lane] |= counts[lane] <<% (16 * i)
  }
}

// Stores a group's hits, which are the four quarters of a word.
inline fn Runners.store_hits(
  edit self,
  group: Size,
  hits: u64,
  gains: ProofOnly<[Int; group_size]>,
) {
  proved require hits == in_quarters(gains, group_size)
    and every gain in gains { 0 <= gain < 65_536 }
  claim every j in 0..group * group_size { @hit_count(j) == (old self).hit_count(j) }
  claim every i in 0..group_size { @hit_count(group * group_size + i) == gains[i] }

  @hits.store_le64(8 * group, hits)
}

inline fn Runners.drop_the_beaten(edit self) {
  claim every j in 0..old @count { @carries_on(@count, old self, j) }

  var kept = 0
  for k in 0..@count.ceil_div(panel_size) {
    invariant every j in 0..min(k * panel_size, @count) { @carries_on(kept, old self, j) }

    first = k * panel_size
    has_room = masks.bitmask_x32(i => @hits.load_le16(2 * (first + i)) <= @rooms[first + i])
    var left = u64(has_room) & ((u64(1) << min(@count - first, panel_size)) - 1)

    spec var next = first
    while left != 0 {
      invariant 0 <= kept <= next
        and first <= next <= first + panel_size
        and @is_unchanged_from(next, old self)
      invariant every i in 0..64 {
        if has_bit(left, i) { next <= first + i and i < panel_size }
      }

      invariant every j in 0..min(first + panel_size, @count) {
        has_bit(left, j - first) or @carries_on(kept, old self, j)
      }

      at = first + masks.first_set_bit(left)
      spec earlier = self
      @queries[kept] = @queries[at]
      @rooms[kept] = @rooms[at] - @hits.load_le16(2 * at)
      proof one_more_runner(earlier, self, kept)
      spec next = at + 1
      kept += 1
      left &= left - 1
    }
  }

  @count = kept
}
