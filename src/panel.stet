// Queries that are put to each dish together, one in each lane.
import masks
import ./clues { Half, Pairs }
import ./codebook { Codebook }
import ./cookbook { Cookbook, role_count }
import ./hypervector { Vector }

pub const panel_size = 32

// `halves` has a row for each pair, which holds half of each query's distance to it.
pub type Panel { pub readonly queries: List<Vector>, halves: List<[Half; panel_size]> }

// The queries are these dishes' vectors.
pub fn Panel.new(book: Cookbook, codes: Codebook, pairs: Pairs, dishes: [Size]) -> Panel {
  require dishes.size <= panel_size

  queries = dishes.map(dish => codes.encode(book.cast(dish)))
  var halves = List<[Half; panel_size]>.filled(pairs.count(), [0; panel_size])
  for lane, query in queries {
    for pair, half in pairs.halves(query) { halves[pair][lane] = half }
  }

  Panel { queries, halves }
}

// Adds up each query's halves for one dish's pairs.
pub inline fn Panel.sum_halves(self, pairs: [Size; role_count]) -> [u16; panel_size] {
  // Seven halves come to 35,000 at most, so a sum never wraps.
  var sums = [u16(0); panel_size]
  for role in 0..role_count {
    row = @halves[pairs[role]]
    for lane in 0..panel_size { sums[lane] +%= row[lane] }
  }

  sums
}

// Returns a bit for each lane that has a query and passes the test.
pub inline fn Panel.lanes_where(self, passes: fn(masks.Lane32) -> Bool) -> u32 {
  masks.bitmask_x32(passes) & u32.wrap((u64(1) << @queries.size) - 1)
}
