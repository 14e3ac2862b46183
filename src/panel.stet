// Queries are put to each dish a panel at a time, with one in each lane.
import ./clues { Half, Pairs }
import ./cookbook { role_count }
import ./hypervector { dimensions }

pub const panel_size = 32

// Half of each query's distance to each pair. A pair has a row for each panel. A lane with no query
// is as far as can be from every pair, so it's never near a dish.
pub type Panels { pub readonly count: Size, rows: List<[Half; panel_size]> }

spec fn half_in(rows: [[Half; panel_size]], count: Int, pair: Int, query: Int) -> Int {
  require query >= 0

  at = pair * count + query / panel_size
  if 0 <= at < rows.size { rows[at][query % panel_size] } else { 0 }
}

pub spec fn Panels.half(self, pair: Int, query: Int) -> Int {
  opaque

  require query >= 0

  half_in(@rows, @count, pair, query)
}

// Adds up a query's halves for the first `n` of a dish's pairs.
pub spec fn Panels.half_sum(self, query: Int, pairs: [Size; role_count], n: Int) -> Int {
  require query >= 0, 0 <= n <= role_count

  if n == 0 { 0 } else { @half_sum(query, pairs, n - 1) + @half(pairs[n - 1], query) }
}

// Takes each query's `pairs.halves`.
pub fn Panels.new(pairs: Pairs, halves: [List<Half>]) -> Panels {
  claim result.count == halves.size.ceil_div(panel_size)
  claim every query, distances in halves {
    every pair, half in distances { result.half(pair, query) == half }
  }

  count = halves.size.ceil_div(panel_size)
  var rows = List<[Half; panel_size]>.filled(pairs.count() * count, [dimensions / 2; panel_size])
  for query, distances in halves {
    for pair, half in distances {
      invariant every q in 0..query {
        every p in 0..halves[q].size { half_in(rows, count, p, q) == halves[q][p] }
      }

      invariant every p in 0..pair { half_in(rows, count, p, query) == distances[p] }

      rows[pair * count + query / panel_size][query % panel_size] = half
    }
  }

  Panels { count, rows }
}

// For each panel, adds up its queries' halves for one dish's pairs, and passes the sums to `f`.
pub inline fn Panels.each_sum(self, pairs: [Size; role_count], f: fn(Int, [u16; panel_size])) {
  a = @rows.chunk(pairs[0], @count)
  b = @rows.chunk(pairs[1], @count)
  c = @rows.chunk(pairs[2], @count)
  d = @rows.chunk(pairs[3], @count)
  e = @rows.chunk(pairs[4], @count)
  g = @rows.chunk(pairs[5], @count)
  h = @rows.chunk(pairs[6], @count)
  for k in 0..@count {
    // Seven halves come to 35,000 at most, so a sum never wraps.
    var sums = [u16(0); panel_size]
    for lane in 0..panel_size {
      sums[lane] = a[k][lane]
        +% b[k][lane]
        +% c[k][lane]
        +% d[k][lane]
        +% e[k][lane]
        +% g[k][lane]
        +% h[k][lane]
    }

    prove every lane in 0..panel_size {
      sums[lane] == @half_sum(k * panel_size + lane, pairs, role_count)
    } by {
      sums_seven_rows(self, pairs, k, lane)
    }

    f(k, sums)
  }
}

proof fn sums_seven_rows(panels: Panels, pairs: [Size; role_count], k: Int, lane: Int) {
  require k >= 0, 0 <= lane < panel_size
  require every pair in pairs { pair * panels.count + k < panels.rows.size }

  spec rows = panels.rows
  spec n = panels.count
  claim panels.half_sum(k * panel_size + lane, pairs, role_count)
    == Int(rows[pairs[0] * n + k][lane])
      + rows[pairs[1] * n + k][lane]
      + rows[pairs[2] * n + k][lane]
      + rows[pairs[3] * n + k][lane]
      + rows[pairs[4] * n + k][lane]
      + rows[pairs[5] * n + k][lane]
      + rows[pairs[6] * n + k][lane]
}
