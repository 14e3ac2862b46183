// What each stage of the sieve has done, and why no query is lost on the way.
part of sieve

// Whether a lane of the columns has a query's last whole words.
spec fn has_column(columns: [[u64; panel_size]], lane: Int, query: Vector) -> Bool {
  0 <= lane < panel_size and columns.size <= full_words and every i in 0..columns.size {
    columns[i][lane] == query.words[full_words - columns.size + i]
  }
}

spec fn Mesh.holds(self, lane: Int, query: Vector, limit: Distance) -> Bool {
  opaque

  has_column(@columns, lane, query) and every voters in 0..role_count + 1 {
    @plans[voters].reaches[lane] == clues.reach(voters, limit)
  }
}
