// Finds the dishes nearest to many queries in one pass over the book, with no dish's vector kept.
//
// Each query first gets a limit from the scout. Dishes are then taken a tile at a time, and each is
// compared with each query only until its bound (see clues.stet) is beyond that limit. The few that
// are left are measured in full. So the answers are just those of measuring every dish.
import parallel
import ./clues { Clues, Pairs, Tile, tile_size, voter_count }
import ./codebook { Codebook }
import ./cookbook { Cookbook, role_count }
import ./hypervector { Distance, Vector, dimensions, full_words, row_words }
import ./panel { Panel, panel_size }
import ./ranking { Match }
import ./scout

// This many panels fit in a core's second cache.
const panels_per_pass = 24
const max_jobs = 64
const min_dishes_per_job = 256

// Returns, for each of the dishes, the `count` that are nearest to it, including itself. They're
// nearest first, and the earlier one wins a tie.
pub fn nearest_to_each(
  book: Cookbook,
  codes: Codebook,
  dishes: [Size],
  count: Size,
) -> List<List<Match>> {
  require count > 0

  if dishes.is_empty() { return [] }
  pairs = Pairs(book, codes)
  limits = parallel
    .map(dishes.chunks(panel_size).list(), some_dishes => {
      scout.limits(book, codes, pairs, Panel(book, codes, pairs, some_dishes), count)
    })
    .flatten()

  // A panel's queries are compared on the same words, so they should have like limits.
  order = List<Size>.filled_by(dishes.size, i => i).sorted_by(i => limits[i])
  panel_count = order.size.ceil_div(panel_size)
  pass_size = panel_size * panel_count.ceil_div(panel_count.ceil_div(panels_per_pass))

  var nearest = List.filled(dishes.size, List<Match>())
  for pass in order.chunks(pass_size) {
    sieves = parallel.map(pass.chunks(panel_size).list(), queries => {
      Sieve(Panel(book, codes, pairs, queries.map(i => dishes[i])), queries.map(i => limits[i]))
    })

    job_size = max(book.size.ceil_div(max_jobs), min_dishes_per_job)
    results = parallel.filled_by(book.size.ceil_div(job_size), job => {
      first = job * job_size
      sift(book, codes, pairs, sieves, first, min(first + job_size, book.size), count)
    })

    for result in results {
      for (query, found) in result { keep(edit nearest[pass[query]], found, count) }
    }
  }

  nearest
}

fn keep(edit best: List<Match>, found: Match, count: Size) {
  place =
    best.partition_point(other => (other.distance, other.index) < (found.distance, found.index))
  if place < count {
    best.insert(place, found)
    best.truncate(count)
  }
}

// Returns the nearest of the dishes from `first` up to `end` that are within each query's limit,
// with the query's position among all the sieves' lanes.
fn sift(
  book: Cookbook,
  codes: Codebook,
  pairs: Pairs,
  sieves: [Sieve],
  first: Size,
  end: Size,
  count: Size,
) -> List<(Size, Match)> {
  var by_voters = List.filled(role_count + 1, List<Size>())
  for dish in first..end { by_voters[voter_count(book.recipe(dish).picks)].push(dish) }

  var best = List.filled(sieves.size * panel_size, List<Match>())
  var tile = Tile {}, survivors = List<Survivor>()
  for voters, alike in by_voters {
    for dishes in alike.chunks(tile_size) {
      tile.fill(book, pairs, dishes, voters)
      survivors.clear()
      sift_tile(sieves, tile, dishes.size, voters, edit survivors)
      if survivors.is_empty() { continue }

      for slot, dish in dishes {
        if not survivors.any(survivor => survivor.slot == slot) { continue }
        vector = codes.encode(book.cast(dish))
        for survivor in survivors {
          if survivor.slot != slot { continue }
          sieve = sieves[survivor.query / panel_size]
          lane = survivor.query % panel_size
          distance = hypervector.distance(sieve.panel.queries[lane], vector)
          if distance <= sieve.limits[lane] {
            keep(edit best[survivor.query], Match { index: dish, distance }, count)
          }
        }
      }
    }
  }

  var found = List<(Size, Match)>()
  for query, matches in best {
    for near in matches { found.push((query, near)) }
  }

  found
}

// A dish in a tile that no bound could rule out for a query.
data Survivor { query: Size, slot: Size }

// A panel, with what's needed to rule dishes out for it. `plans` is by a dish's number of pairs.
// `columns` has the queries' last whole words side by side, from the end backward.
type Sieve {
  panel: Panel,
  limits: List<Distance>,
  plans: [Plan; role_count + 1],
  columns: List<[u64; panel_size]>,
}

// All the queries are compared with a dish on `shared_words`, which should rule it out for those
// that it's unlike. The rest are then compared one by one from the first row, and looked at again
// after `first_rows`, and each `later_rows` from there. Only the speed depends on those numbers.
data Plan { reaches: [u16; panel_size], shared_words: Size, first_rows: Size }

const later_rows = 5

// For each number of pairs, the share of a dish's bits that are telling, and of those that are
// unanimous, in 128ths.
const telling_shares = [128, 128, 64, 96, 64, 88, 68, 86]
const unanimous_shares = [0, 0, 0, 0, 0, 0, 4, 2]

// A pair that a dish shares with the query lowers its bound by about this much, and luck seldom
// lowers it by more than `luck`.
const shared_pair = 860
const luck = 100

fn Plan.new(limits: [Distance], voters: Size) -> Plan {
  var reaches = [u16(0); panel_size]
  for lane, limit in limits { reaches[lane] = u16(clues.reach(voters, limit)) }

  allowance = dimensions
    + dimensions / 4 * (1 - voters % 2)
    + dimensions * (telling_shares[voters] + unanimous_shares[voters]) / 256
  hits_needed = allowance + reaches[limits.size / 2] + luck - scout.unrelated_halves

  // Half of a word's telling bits are hits.
  words_for_unlike = (4 * hits_needed / telling_shares[voters]).clamp(0, full_words)
  words_for_related = 4 * (hits_needed + shared_pair) / telling_shares[voters]
  shared_words = words_for_unlike.round_up(2)
  Plan {
    reaches,
    shared_words,
    first_rows: max(words_for_related - shared_words, 1).ceil_div(row_words),
  }
}

fn Sieve.new(take panel: Panel, take limits: List<Distance>) -> Sieve {
  var plans = [Plan(limits, 0); role_count + 1]
  for voters in 1..=role_count { plans[voters] = Plan(limits, voters) }

  column_count = plans.map(plan => plan.shared_words).max() else 0
  var columns = List.filled(column_count, [u64(0); panel_size])
  for lane, query in panel.queries {
    for i in 0..column_count { columns[i][lane] = query.words[full_words - 1 - i] }
  }

  Sieve { panel, limits, plans, columns }
}

// A dish and a query that are still in the running, packed as `room << 8 | slot << 5 | lane`.
// `room` is how many more hits the dish can take before it's ruled out.
type Runner = i32

const max_runners = tile_size * panel_size

simd fn sift_tile(
  sieves: [Sieve],
  tile: Tile,
  dish_count: Size,
  voters: Size,
  edit survivors: List<Survivor>,
) {
  require dish_count <= tile_size, voters <= role_count

  var runners = [Runner(0); max_runners]
  for which, sieve in sieves {
    plan = sieve.plans[voters]
    var count = 0
    for slot in 0..dish_count {
      sums = sieve.panel.sum_halves(tile.pairs[slot])
      hits = shared_hits(sieve.columns[..plan.shared_words], tile.clues[slot])

      // These stay below 45,000 and 35,000.
      allowance = u16(tile.allowances[slot])
      var bounds = [u16(0); panel_size], caps = [u16(0); panel_size], rooms = [u16(0); panel_size]
      for lane in 0..panel_size {
        bounds[lane] = sums[lane] +% hits[lane]
        caps[lane] = allowance +% plan.reaches[lane]
        rooms[lane] = caps[lane] -% bounds[lane]
      }

      var lanes = sieve.panel.lanes_where(lane => bounds[lane] <= caps[lane])
      while lanes != 0 {
        lane = lanes.trailing_zeros()
        lanes &= lanes - 1
        runners[count] = i32(Int(rooms[lane]) << 8 | slot << 5 | lane)
        count += 1
      }
    }

    // No word may be counted twice.
    last_row = (full_words - plan.shared_words) / row_words
    var row = 0, rows = plan.first_rows
    while count > 0 and row < last_row {
      end = min(row + rows, last_row)
      count = run_on(edit runners[..count], sieve.panel.queries, tile, row, end)
      (row, rows) = (end, later_rows)
    }

    for runner in runners[..count] {
      survivors.push(Survivor {
        query: which * panel_size + (runner & 31),
        slot: (runner >> 5) & 7,
      })
    }
  }
}

// Counts every query's hits in the columns, which must be even in number.
inline fn shared_hits(columns: [[u64; panel_size]], dish: Clues) -> [u16; panel_size] {
  require columns.size <= full_words

  // There are only ten thousand bits, so no count wraps.
  var counts = [[u64(0); row_words]; panel_size / row_words]
  for step in 0..columns.size / 2 {
    for half in 0..2 {
      i = 2 * step + half
      harmless = dish.harmless[full_words - 1 - i]
      telling = dish.telling[full_words - 1 - i]
      for part in 0..panel_size / row_words {
        for lane in 0..row_words {
          counts[part][lane] +%= u64(
            ((columns[i][part * row_words + lane] ^ harmless) & telling).count_ones()
          )
        }
      }
    }
  }

  var hits = [u16(0); panel_size]
  for part in 0..panel_size / row_words {
    for lane in 0..row_words { hits[part * row_words + lane] = u16.wrap(counts[part][lane]) }
  }

  hits
}

// Counts each runner's hits in the rows from `start` up to `end`. Moves those that still have room
// to the front, and returns how many they are.
inline fn run_on(
  edit runners: [Runner],
  queries: [Vector],
  tile: Tile,
  start: Size,
  end: Size,
) -> Size {
  require start <= end <= clues.row_count

  var kept = 0
  for i in 0..runners.size {
    runner = runners[i]
    query = queries[runner & 31].words
    dish = tile.clues[(runner >> 5) & 7]
    var counts = [u64(0); row_words]
    for row in start..end {
      for lane in 0..row_words {
        w = row * row_words + lane
        counts[lane] +%= u64(((query[w] ^ dish.harmless[w]) & dish.telling[w]).count_ones())
      }
    }

    var hits = u64(0)
    for count in counts { hits +%= count }
    left = runner -% i32.wrap(hits <<% 8)
    runners[kept] = left
    kept += Int(left >= 0)
  }

  kept
}
