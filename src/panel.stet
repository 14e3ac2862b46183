// Queries are put to each dish a panel at a time, with one in each lane.
import ./clues { Half, Pairs }
import ./cookbook { role_count }
import ./hypervector { dimensions }

pub const panel_size = 32

// Half of each query's distance to each pair. A pair has a row for each panel. A lane with no query
// is as far as can be from every pair, so it's never near a dish.
pub type Panels { pub readonly count: Size, rows: List<[Half; panel_size]> }

// Takes each query's `pairs.halves`.
pub fn Panels.new(pairs: Pairs, halves: [List<Half>]) -> Panels {
  count = halves.size.ceil_div(panel_size)
  var rows = List<[Half; panel_size]>.filled(pairs.count() * count, [dimensions / 2; panel_size])
  for query, distances in halves {
    for pair, half in distances {
      rows[pair * count + query / panel_size][query % panel_size] = half
    }
  }

  Panels { count, rows }
}

// For each panel, adds up its queries' halves for one dish's pairs, and passes the sums to `f`.
pub inline fn Panels.each_sum(self, pairs: [Size; role_count], f: fn(Size, [u16; panel_size])) {
  a = @rows.chunk(pairs[0], @count)
  b = @rows.chunk(pairs[1], @count)
  c = @rows.chunk(pairs[2], @count)
  d = @rows.chunk(pairs[3], @count)
  e = @rows.chunk(pairs[4], @count)
  g = @rows.chunk(pairs[5], @count)
  h = @rows.chunk(pairs[6], @count)
  for k in 0..@count {
    // Seven halves come to 35,000 at most, so a sum never wraps.
    var sums = [u16(0); panel_size]
    for lane in 0..panel_size {
      sums[lane] = a[k][lane]
        +% b[k][lane]
        +% c[k][lane]
        +% d[k][lane]
        +% e[k][lane]
        +% g[k][lane]
        +% h[k][lane]
    }

    f(k, sums)
  }
}
