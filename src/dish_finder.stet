// Finds dishes by name, many at a time, and guesses at the names that are misspelt.
//
// Spelling out every dish's name would be slow, so most are ruled out by their tallies. A name's
// tally is the sum of its parts' tallies, so it follows from a recipe in a few additions.
import parallel
import ./cookbook { Cookbook, Recipe, mentioned_roles, roles_before_stem }
import ./lookup { Lookup }
import ./typos { Typed, tally }

const dishes_per_job = 4096

// The tallies of the parts of a cookbook's names. For each of `mentioned_roles`, `mentions` has
// what each pick adds to a name, if it's joined on by "and".
pub type DishFinder { stems: List<u64>, mentions: [List<u64>; mentioned_roles.size] }

pub fn DishFinder.new(book: Cookbook) -> DishFinder {
  var mentions: [List<u64>; mentioned_roles.size] = [[0]; mentioned_roles.size]
  for place, role in mentioned_roles {
    joiner = if place == 0 { tally(" ") } else { tally(" and ") }
    for id in book.heading.shelves[Int(role)] {
      mentions[place].push(joiner +% tally(book.ingredient(id)))
    }
  }

  DishFinder { stems: book.heading.stems.map(stem => tally(stem)), mentions }
}

const with_for_and = tally("with") -% tally("and")

inline fn DishFinder.tally_of(self, recipe: Recipe) -> u64 {
  var sum = @stems[recipe.stem], picks_after_stem = 0
  for place, role in mentioned_roles {
    pick = recipe.picks[Int(role)] * Int(place < recipe.mentions)
    sum +%= @mentions[place][pick]
    if place >= roles_before_stem { picks_after_stem |= pick }
  }

  sum +%= with_for_and * u64(picks_after_stem != 0)
  if recipe.number > 1 { sum +% tally(" no. {recipe.number}") } else { sum }
}

// Calls `f` with each job's first dish and its dishes' tallies, and joins the results in order.
fn DishFinder.scan<T: Owned + Copy>(
  self,
  book: Cookbook,
  f: pure fn(Size, [u64]) -> List<T>,
) -> List<T> {
  parallel
    .filled_by(book.size.ceil_div(dishes_per_job), job => {
      first = job * dishes_per_job
      count = min(dishes_per_job, book.size - first)
      f(first, List.filled_by(count, i => @tally_of(book.recipe(first + i))))
    })
    .flatten()
}

// Returns the first dish with each of the names that some dish has.
pub fn DishFinder.find_each(self, book: Cookbook, names: [Str]) -> Map<Text, Size> {
  claim every name, dish in result { dish < book.size and book.name(dish) == name }

  var dishes = Map<Text, Size>()
  if names.is_empty() { return dishes }

  wanted = Set<Str>.of(names)
  wanted_tallies = TallySet.of(names)
  found = @scan(book, (first, tallies) => {
    var exact = List<Size>()
    for i, dish_tally in tallies {
      if wanted_tallies.has(dish_tally) and wanted.has(book.name(first + i)) {
        exact.push(first + i)
      }
    }

    exact
  })

  for dish in reverse found { dishes[book.name(dish)] = dish }
  dishes
}

// Returns what's known of each of the names.
pub fn DishFinder.look_up(self, book: Cookbook, names: [Str]) -> Map<Text, Lookup> {
  var lookups = Map<Text, Lookup>()
  for name, dish in take @find_each(book, names) { lookups[name] = :found(dish) }

  missing = Set<Str>.of(names.filter(name => not lookups.has(name))).keys()
  guesses = @guess_at(book, missing.map(name => Typed(name)))
  for i, meant in guesses { lookups[missing[i]] = :missing(meant) }
  lookups
}

// The best of the jobs' guesses is the best of all the names.
fn DishFinder.guess_at(self, book: Cookbook, typed: [Typed]) -> List<Text?> {
  if typed.is_empty() { return [] }

  typed_tallies = typed.map(name => name.tally())
  guesses = @scan(book, (first, tallies) => {
    var best = List<(Size, Text)>()
    for which, name in typed {
      near = typos.within_two_slips(typed_tallies[which], tallies).map(i => book.name(first + i))
      if best_of(name, near) is some(guess) { best.push((which, guess)) }
    }

    best
  })

  var finalists = List.filled(typed.size, List<Text>())
  for (which, guess) in take guesses { finalists[which].push(guess) }
  parallel.filled_by(typed.size, which => best_of(typed[which], finalists[which]))
}

fn best_of(typed: Typed, names: [Text]) -> Text? {
  typos.likely_meant(typed, names.map(name => name[..]))
}

// A set of tallies, behind a filter that turns nearly every other tally away with one bit.
type TallySet { filter: [u64; 4096], tallies: Set<u64> }

// Returns a word of the filter, and a bit in it.
inline fn filter_place(name_tally: u64) -> (Size, u64) {
  hash = (name_tally ^ (name_tally >> 32)) *% 0x9e37_79b9_7f4a_7c15
  (Int(hash >> 52), u64(1) << Int((hash >> 46) & 63))
}

fn TallySet.of(names: [Str]) -> TallySet {
  var set = TallySet { filter: [0; 4096], tallies: Set.of(names.map(name => tally(name))) }
  for name_tally in set.tallies {
    (word, bit) = filter_place(name_tally)
    set.filter[word] |= bit
  }

  set
}

inline fn TallySet.has(self, name_tally: u64) -> Bool {
  (word, bit) = filter_place(name_tally)
  @filter[word] & bit != 0 and @tallies.has(name_tally)
}
