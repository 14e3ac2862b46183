// Invents cookbooks. Each opens with the classics, so that there are dishes a cook knows to ask
// about.
import hint
import random
import ./cookbook { Cookbook, Heading, Name, Picks, Recipe, Role, Shelves, role_count }
import ./naming
import ./numbers { Numbers }
import ./pantry { Kind }

// After a heading, each line has a dish's name and a column for each role.
const classics: Str = embed "classics.txt"

// Every ingredient that a dish could use, after "", which stands for a role that a dish lacks.
const stock: List<Text> = list_stock()

// A position in `stock`.
type Item = u8

// For each role in order, the item that plays it.
type Items = [Item; role_count]

fn classic_rows() -> List<List<Str>> {
  classics.lines()[1..].map(line => line.split('|').map(cell => cell.trim()))
}

fn list_stock() -> List<Text> {
  var names = Set<Text>.of([""])
  for row in classic_rows() {
    for name in row[1..] { names.add(name) }
  }

  for kind in Kind.all {
    for role in Role.all {
      for name in kind.choices(role) { names.add(name) }
    }
  }

  names.keys()
}

fn item_called(name: Str) -> Item {
  Item(stock.find_where(known => known == name) else panic("the stock has every ingredient"))
}

data Classic { name: Name, items: Items }

const classic_dishes: List<Classic> = classic_rows().map(row => {
  var items: Items = [0; role_count]
  for role, name in row[1..] { items[role] = item_called(name) }
  Classic { name: row[0], items }
})

// What could play one role in one kind of dish. `places` has, for each item, a bit for its position
// among the first `size` of `items`, or no bit if it isn't there.
data Choices { items: [Item; 32], size: Int where 0 <= it <= 32, places: [u32; 256] }

// These are in the order of `Kind.all`, and then of `Role.all`.
const all_choices: List<Choices> = Kind.all.flat_map(kind => Role.all.map(role => {
  names = kind.choices(role)
  var choices = Choices { items: [0; 32], size: names.size, places: [0; 256] }
  for place, name in names {
    choices.items[place] = item_called(name)
    choices.places[item_called(name)] = u32(1) << place
  }

  choices
}))

// Draws from among the choices that `items` doesn't have yet.
inline fn Choices.draw_unused(self, items: Items, edit rng: random.Rng) -> Item {
  var used = u32(0)
  for item in items { used |= @places[item] }
  if used == 0 { return @items[rng.below(@size)] }

  var place = rng.below(@size - used.count_ones())
  while used != 0 and used.trailing_zeros() <= place {
    place += 1
    used &= used - 1
  }

  @items[place]
}

const extra_roles = [Role.sauce, :seasoning, :tang, :crunch, :garnish]

// Every dish has a base and a star, and at least two of the other roles. No ingredient is used
// twice in it.
inline fn draw_items(choices: [Choices], edit rng: random.Rng) -> Items {
  // This draws just what `rng.sample` would, without allocating.
  extra_count = rng.between(2, extra_roles.size)
  var extras = extra_roles
  for i in 0..extra_count { extras.swap(i, i + rng.below(extras.size - i)) }

  var items: Items = [0; role_count]
  for role in [Role.base, :star] {
    items[Int(role)] = choices[Int(role)].draw_unused(items, edit rng)
  }

  for role in extras[..extra_count] {
    items[Int(role)] = choices[Int(role)].draw_unused(items, edit rng)
  }

  items
}

// A cookbook that's being written. Ingredients are numbered, and put on a role's shelf, as they're
// first used. `picks` has each item's place on each shelf, or 0 until it has one.
type Draft {
  ingredients: List<Name> = [],
  shelves: Shelves = [[]; role_count],
  picks: [[u8; 256]; role_count] = [[0; 256]; role_count],
  cells: Numbers = Numbers.new(),
}

inline fn Draft.add(edit self, stem: Size, items: Items) {
  var picks: Picks = [0; role_count]
  for role, item in items {
    if @picks[role][item] < min(item, 1) { @shelve(role, item) }
    picks[role] = @picks[role][item]
  }

  @cells.extend(Recipe { picks, stem, mentions: 0, number: 1 }.cells())
}

fn Draft.shelve(edit self, role: Size, item: Item) {
  hint.no_inline()
  name: Name = stock[item]
  @ingredients.push_unique(name)
  @shelves[role].push(@ingredients.find(name) else panic("it was just added"))
  @picks[role][item] = u8(@shelves[role].size)
}

// The same seed always gives the same dishes, in the same order.
pub fn invent(seed: Int, recipe_count: Int) -> Cookbook {
  // A kind's stem is its position in `Kind.all`.
  var stems: List<Name> = Kind.all.map(kind => kind.name), draft = Draft {}
  for classic in classic_dishes.first_items(recipe_count) {
    draft.add(stems.size, classic.items)
    stems.push(classic.name)
  }

  var rng = random.new(seed)
  for _ in classic_dishes.size..recipe_count {
    kind = rng.below(Kind.all.size)
    draft.add(kind, draw_items(all_choices.chunk(kind, role_count), edit rng))
  }

  Draft { ingredients, shelves, cells, .. } = take draft
  heading = Heading { seed, ingredients, shelves, stems }
  named = naming.name_dishes(heading, cells, Kind.all.size)
  Cookbook.of(heading, named) else panic("every pick was put on its shelf")
}
