// Invents cookbooks. Each opens with the classics, so that there are dishes a cook knows to ask
// about.
import parallel
import random
import ./cookbook { Cookbook, Heading, Name, Role, Shelves, cells_per_recipe, role_count }
import ./naming
import ./pantry { Kind }

// After a heading, each line has a dish's name and a column for each role.
const classics: Str = embed "classics.txt"

// Every ingredient that a dish could use, after "", which stands for a role that a dish lacks.
const stock: List<Text> = list_stock()

// A position in `stock`.
type Item = u8

// For each role in order, the item that plays it.
type Items = [Item; role_count]

fn classic_rows() -> List<List<Str>> {
  classics.lines()[1..].map(line => line.split('|').map(cell => cell.trim()))
}

fn list_stock() -> List<Text> {
  var names = Set<Text>.of([""])
  for row in classic_rows() {
    for name in row[1..] { names.add(name) }
  }

  for kind in Kind.all {
    for role in Role.all {
      for name in kind.choices(role) { names.add(name) }
    }
  }

  names.keys()
}

fn item_called(name: Str) -> Item {
  Item(stock.find_where(known => known == name) else panic("the stock has every ingredient"))
}

data Classic { name: Name, items: Items }

const classic_dishes: List<Classic> = classic_rows().map(row => {
  var items: Items = [0; role_count]
  for role, name in row[1..] { items[role] = item_called(name) }
  Classic { name: row[0], items }
})

// For each role, a bit for each of its choices that's been used. The eighth fills out a vector.
type Used = [u32; 8]

// What could play one role in one kind of dish.
data Choices { items: [Item; 32], size: Int where 0 <= it <= 32 }

// `course` is a position in `Course.all`.
data Menu { choices: [Choices; role_count], course: Size }

// These are in the order of `Kind.all`.
const menus: List<Menu> = Kind.all.map(kind => {
  var choices = [Choices { items: [0; 32], size: 0 }; role_count]
  for role in Role.all {
    names = kind.choices(role)
    choices[Int(role)].size = names.size
    for place, name in names { choices[Int(role)].items[place] = item_called(name) }
  }

  Menu { choices, course: Int(kind.course) }
})

// For each course, the choices that using an item takes away. Apart from the base, which is drawn
// first, all the kinds of a course have the same choices.
const uses: List<[Used; 256]> = pantry.Course.all.map(course => {
  menu = menus.first_where(menu => menu.course == Int(course)) else panic("it has some kind")
  var by_item = [[u32(0); 8]; 256]
  for role in 1..role_count {
    choices = menu.choices[role]
    for place, item in choices.items[..choices.size] { by_item[item][role] = u32(1) << place }
  }

  by_item
})

// Draws from among the choices that aren't `used`.
inline fn Choices.draw(self, used: u32, edit rng: random.Rng) -> Item {
  if used == 0 { return @items[rng.below(@size)] }

  var place = rng.below(@size - used.count_ones()), ahead = used
  while ahead != 0 and ahead.trailing_zeros() <= place {
    place += 1
    ahead &= ahead - 1
  }

  @items[place]
}

const extra_roles = [Role.sauce, :seasoning, :tang, :crunch, :garnish]

// Every dish has a base and a star, and at least two of the other roles. No ingredient is used
// twice in it.
inline fn draw_items(menu: Menu, edit rng: random.Rng) -> Items {
  // This draws just what `rng.sample` would, without allocating.
  extra_count = rng.between(2, extra_roles.size)
  var extras = extra_roles
  for i in 0..extra_count { extras.swap(i, i + rng.below(extras.size - i)) }

  var items: Items = [0; role_count], used: Used = [0; 8]
  for role in [Role.base, :star] { draw_item(menu, Int(role), edit items, edit used, edit rng) }
  for role in extras[..extra_count] { draw_item(menu, Int(role), edit items, edit used, edit rng) }
  items
}

inline fn draw_item(
  menu: Menu,
  role: Size,
  edit items: Items,
  edit used: Used,
  edit rng: random.Rng,
) {
  item = menu.choices[role].draw(used[role], edit rng)
  items[role] = item
  taken = uses[menu.course][item]
  for i in 0..8 { used[i] |= taken[i] }
}

// Leaves the generator where drawing a dish would, unless one of the dish's draws is rejected as
// biased and made again. That happens less than once in 10^16 dishes.
inline fn skip_dish(edit rng: random.Rng) {
  _ = rng.next()
  for _ in 0..1 + rng.between(2, extra_roles.size) {
    _ = rng.next()
    _ = rng.next()
  }
}

// Ingredients are numbered, and put on a role's shelf, as they're first used. `picks` has each
// item's place on each shelf, or 0 until it has one.
type Larder {
  ingredients: List<Name> = [],
  shelves: Shelves = [[]; role_count],
  picks: [[u8; 256]; role_count] = [[0; 256]; role_count],
}

fn Larder.shelve(edit self, items: Items) {
  for role, item in items {
    if item == 0 or @picks[role][item] > 0 { continue }
    name: Name = stock[item]
    @ingredients.push_unique(name)
    @shelves[role].push(@ingredients.find(name) else panic("it was just added"))
    @picks[role][item] = u8(@shelves[role].size)
  }
}

// Whether every choice is on its shelf, so that no later dish can change the larder.
fn Larder.is_full(self) -> Bool {
  menus.all(menu => Role.all.all(role => {
    choices = menu.choices[Int(role)]
    choices.items[..choices.size].all(item => @picks[Int(role)][item] > 0)
  }))
}

// Writes the cells of a dish that hasn't been named yet, whose items are all on their shelves.
inline fn Larder.write(self, stem: Size, items: Items, edit row: [u8]) {
  require row.size == cells_per_recipe

  for role, item in items { row[role] = @picks[role][item] }
  row[cookbook.stem_cell] = u8(stem)
}

// A kind's stem is its position in `Kind.all`.
inline fn draw_dish(edit rng: random.Rng) -> (Size, Items) {
  kind = rng.below(Kind.all.size)
  (kind, draw_items(menus[kind], edit rng))
}

// Fills the rows with dishes from a full larder, and returns the generator as that leaves it.
fn Larder.draw_rows(self, start: random.Rng, edit rows: [u8]) -> random.Rng {
  var rng = start
  for dish in 0..rows.size / cells_per_recipe {
    (kind, items) = draw_dish(edit rng)
    @write(kind, items, edit rows.chunk(dish, cells_per_recipe))
  }

  rng
}

// Does the same on all cores, `job_size` dishes at a time. `skip` predicts where each job starts,
// and if it turns out to be wrong, the dishes are drawn again in order.
fn Larder.draw_rows_in_jobs(
  self,
  start: random.Rng,
  job_size: Size,
  skip: fn(edit random.Rng),
  edit rows: [u8],
) {
  require job_size > 0

  var starts: List<random.Rng> = [start], bounds: List<Int> = [0], rng = start
  for at in job_size * cells_per_recipe..rows.size by job_size * cells_per_recipe {
    for _ in 0..job_size { skip(edit rng) }
    starts.push(rng)
    bounds.push(at)
  }

  bounds.push(rows.size)
  ends =
    parallel.map_parts(edit rows, bounds, (job, edit part) => @draw_rows(starts[job], edit part))
  for job in 1..starts.size {
    if ends[job - 1].stand_in() != starts[job].stand_in() {
      _ = @draw_rows(start, edit rows)
      return
    }
  }
}

const dishes_per_job = 4096

// No list can hold the cells of more than this, however much memory there is.
const max_recipes_in_memory = Size.max_items() / cells_per_recipe

// The same seed always gives the same dishes, in the same order.
pub fn invent(seed: Int, recipe_count: Size) -> Cookbook {
  require recipe_count <= max_recipes_in_memory

  var rows = List.filled(recipe_count * cells_per_recipe, u8(0)), larder = Larder {}
  var stems: List<Name> = Kind.all.map(kind => kind.name), done = 0
  for classic in classic_dishes.first_items(recipe_count) {
    larder.shelve(classic.items)
    larder.write(stems.size, classic.items, edit rows.chunk(done, cells_per_recipe))
    stems.push(classic.name)
    done += 1
  }

  // The larder is full after a few hundred dishes.
  var rng = random.new(seed)
  while done < recipe_count and not (done % 64 == 0 and larder.is_full()) {
    (kind, items) = draw_dish(edit rng)
    larder.shelve(items)
    larder.write(kind, items, edit rows.chunk(done, cells_per_recipe))
    done += 1
  }

  larder.draw_rows_in_jobs(rng, dishes_per_job, skip_dish, edit rows[done * cells_per_recipe..])

  heading = Heading { seed, ingredients: larder.ingredients, shelves: larder.shelves, stems }
  named = naming.name_dishes(heading, rows, Kind.all.size)
  Cookbook.of(heading, named) else panic("every pick was put on its shelf")
}

// Whether a book's dishes are just those that are invented for its seed and size.
pub fn is_invented(book: Cookbook) -> Bool {
  book.has_same_dishes(invent(book.heading.seed, book.size))
}
