// A cookbook: which ingredient plays which role in each dish, and what the dish is called. A recipe
// is ten small numbers, so it usually takes ten bytes.
part cookbook_proofs

import ./numbers { Numbers }

// A saved cookbook depends on the order of these.
pub type Role = base | star | sauce | seasoning | tang | crunch | garnish

pub const role_count = Role.all.size

// Names are printed as they are, so they can't hold anything that a terminal would act on.
pub type Name = Text where not it.is_empty() and it.bytes.all(byte => ' ' <= byte <= '~')

// For each role in order, the ingredient that plays it, as a position in `Heading.ingredients`.
pub type Cast = [Size?; role_count]

// For each role in order, the ingredients that ever play it.
pub type Shelves = [List<Size>; role_count]

// For each role in order, a place on its shelf, counting from 1, or 0 if the dish lacks the role.
pub type Picks = [Size; role_count]

// What the recipes refer to. `seed` chooses the vectors that stand for the roles and ingredients.
pub data Heading { seed: Int, ingredients: List<Name>, shelves: Shelves, stems: List<Name> }

fn Heading.extends(self, earlier: Heading) -> Bool {
  claim if result { @grew_from(earlier) }

  @seed == earlier.seed
    and @ingredients.first_items(earlier.ingredients.size) == earlier.ingredients
    and @stems.first_items(earlier.stems.size) == earlier.stems
    and Role.all.all(role => {
      shelf = earlier.shelves[Int(role)]
      @shelves[Int(role)].first_items(shelf.size) == shelf
    })
}

// The name "plum and ginger crumble with mint no. 2" has the stem "crumble" and the number 2. It
// mentions the ingredients in the first three of `mentioned_roles`. A number under 2 isn't shown.
pub data Recipe { picks: Picks, stem: Size, mentions: Size, number: Size }

pub const mentioned_roles = [Role.star, :seasoning, :garnish, :crunch, :sauce, :tang]
pub const roles_before_stem = 2

// A saved cookbook depends on the order of a recipe's cells.
pub const stem_cell = role_count
pub const mentions_cell = role_count + 1
pub const number_cell = role_count + 2
pub const cells_per_recipe = role_count + 3

pub inline fn Recipe.cells(self) -> [Size; cells_per_recipe] {
  var cells: [Size; cells_per_recipe] = [0; cells_per_recipe]
  for role in 0..role_count { cells[role] = @picks[role] }
  cells[stem_cell] = @stem
  cells[mentions_cell] = @mentions
  cells[number_cell] = @number
  cells
}

pub inline fn Recipe.at(cells: Numbers, dish: Size) -> Recipe {
  claim dish < cells.count() / cells_per_recipe
  claim every role in 0..role_count {
    result.picks[role] == cells.item(dish * cells_per_recipe + role)
  }

  claim result.stem == cell_of(cells, dish, stem_cell)
    and result.mentions == cell_of(cells, dish, mentions_cell)
    and result.number == cell_of(cells, dish, number_cell)

  row = cells.run<cells_per_recipe>(dish * cells_per_recipe)
  var picks: Picks = [0; role_count]
  for role in 0..role_count { picks[role] = row[role] }
  Recipe { picks, stem: row[stem_cell], mentions: row[mentions_cell], number: row[number_cell] }
}

// `size` is the number of recipes.
pub type Cookbook {
  pub readonly heading: Heading,
  pub readonly cells: Numbers,
  pub readonly size: Size,
}
  claim @size == @cells.count() / cells_per_recipe and is_well_formed(@heading, @cells)

// Whether the cells make whole recipes, and nothing refers to what isn't there.
pub spec fn is_well_formed(heading: Heading, cells: Numbers) -> Bool {
  cells.count() % cells_per_recipe == 0
    and (every shelf in heading.shelves {
      every id in shelf { id < heading.ingredients.size }
    })
    and every at in 0..cells.count() { fits_cell(heading, at % cells_per_recipe, cells.item(at)) }
}

pub spec fn fits_cell(heading: Heading, cell: Int, number: Int) -> Bool {
  if 0 <= cell < role_count { return number <= heading.shelves[cell].size }
  if cell == stem_cell { return number < heading.stems.size }
  cell != mentions_cell or number <= mentioned_roles.size
}

pub fn Cookbook.of(take heading: Heading, take cells: Numbers) -> Cookbook? {
  claim (result is not none) == is_well_formed(heading, cells)
  claim if result is some(book) { book.heading == heading and book.cells == cells }

  if not is_consistent(heading, cells) { return none }
  size = cells.count() / cells_per_recipe
  Cookbook { heading, cells, size }
}

pub fn Cookbook.blank(seed: Int) -> Cookbook {
  heading = Heading { seed, ingredients: [], shelves: [[]; role_count], stems: [] }
  Cookbook { heading, cells: Numbers.new(), size: 0 }
}

fn is_consistent(heading: Heading, cells: Numbers) -> Bool {
  claim result == is_well_formed(heading, cells)

  if heading.shelves.any(shelf => shelf.any(id => id >= heading.ingredients.size)) { return false }
  if cells.count() % cells_per_recipe != 0 { return false }

  largest = cells.column_maxima(cells_per_recipe)
  prove if is_well_formed(heading, cells) and cells.count() > 0 {
    every cell in 0..cells_per_recipe { fits_cell(heading, cell, largest[cell]) }
  }

  (cells.count() == 0 or largest[stem_cell] < heading.stems.size)
    and largest[mentions_cell] <= mentioned_roles.size
    and Role.all.all(role => largest[Int(role)] <= heading.shelves[Int(role)].size)
}

pub spec fn Cookbook.pick(self, dish: Int, role: Int) -> Int {
  @cells.item(dish * cells_per_recipe + role)
}

// The ingredient that the cells give for a role in a dish.
pub spec fn Cookbook.part(self, dish: Int, role: Int) -> Size? {
  require 0 <= role < role_count

  @heading.shelves[role].get(@pick(dish, role) - 1)
}

pub spec fn Cookbook.written_cast(self, dish: Int) -> Cast {
  opaque

  claim every role in 0..role_count { result[role] == @part(dish, role) }

  [
    @part(dish, 0),
    @part(dish, 1),
    @part(dish, 2),
    @part(dish, 3),
    @part(dish, 4),
    @part(dish, 5),
    @part(dish, 6),
  ]
}

pub inline fn Cookbook.recipe(self, dish: Size) -> Recipe {
  claim dish < @size
  claim every role in 0..role_count {
    result.picks[role] == @pick(dish, role) and result.picks[role] <= @heading.shelves[role].size
  }

  Recipe.at(@cells, dish)
}

// Reads one pick, without the rest of its recipe.
pub inline fn Cookbook.pick_for(self, dish: Size, role: Size) -> Size {
  require role < role_count
  claim result == @pick(dish, role)

  @cells.run<1>(dish * cells_per_recipe + role)[0]
}

pub fn Cookbook.ingredient(self, id: Size) -> Str { @heading.ingredients[id] }

// Finds an ingredient even if no dish uses it.
pub fn Cookbook.find_ingredient(self, name: Str) -> Size? {
  @heading.ingredients.find_where(known => known == name)
}

pub fn Cookbook.with_ingredient_called(self, id: Size, name: Name) -> Cookbook {
  claim result.renames(self, id, name)

  var heading = copy @heading
  for other, was in @heading.ingredients {
    if was == name { heading.ingredients[other] = @heading.ingredients[id] }
  }

  heading.ingredients[id] = name
  Cookbook { heading, cells: @cells, size: @size }
}

pub inline fn Cookbook.cast(self, dish: Size) -> Cast {
  claim dish < @size and result == @written_cast(dish)

  var cast: Cast = [none; role_count]
  for role, pick in @recipe(dish).picks {
    invariant every r in 0..role_count {
      cast[r] == if r < role { @part(dish, r) } else { none }
    }

    if pick > 0 { cast[role] = @heading.shelves[role][pick - 1] }
  }

  cast
}

pub fn Cookbook.dish_has(self, dish: Size, ingredient: Size) -> Bool {
  claim dish < @size and result == @dish_uses(dish, ingredient)

  @cast(dish).any(part => part == ingredient)
}

pub spec fn Cookbook.part_name(self, dish: Int, role: Int) -> Str? {
  require 0 <= role < role_count

  id = try @part(dish, role)
  if id < @heading.ingredients.size { @heading.ingredients[id] } else { none }
}

// For each role in order, the name of the ingredient that plays it.
pub fn Cookbook.parts(self, dish: Size) -> [Str?; role_count] {
  claim dish < @size and every role in 0..role_count { result[role] == @part_name(dish, role) }

  var parts: [Str?; role_count] = [none; role_count]
  for role, part in @cast(dish) {
    if part is some(id) { parts[role] = @ingredient(id) }
  }

  parts
}

pub fn Cookbook.name(self, dish: Size) -> Text {
  claim dish < @size

  recipe = @recipe(dish)
  spell_name(@heading.stems[recipe.stem], @parts(dish), recipe.mentions, recipe.number)
}

fn spell_name(stem: Str, parts: [Str?; role_count], mentions: Size, number: Size) -> Text {
  claim if mentions == 0 and number == 1 { result == stem }

  mentioned = mentioned_roles[..mentions]

  var name = ""
  for place, role in mentioned.first_items(roles_before_stem) {
    ingredient = parts[Int(role)] else continue
    name.add("{if place == 0 { "" } else { "and " }}{ingredient} ")
  }

  name.add(stem)

  var joiner: Str = "with"
  for place in roles_before_stem..mentioned.size {
    ingredient = parts[Int(mentioned[place])] else continue
    name.add(" {joiner} {ingredient}")
    joiner = "and"
  }

  if number > 1 { name.add(" no. {number}") }
  name
}

// Returns a line such as "pesto: basil (base), parmesan (star)".
pub fn Cookbook.describe(self, dish: Size) -> Text {
  var line = @name(dish), separator: Str = ""
  line.add(": ")
  for role, part in @cast(dish) {
    id = part else continue
    line.add("{separator}{@ingredient(id)} ({Role.all[role].name})")
    separator = ", "
  }

  line
}

// Whether the two books are listed alike, however each stores its dishes.
pub fn Cookbook.has_same_dishes(self, other: Cookbook) -> Bool {
  claim if result { @size == other.size }
  claim if result {
    every dish in 0..@size {
      every role in 0..role_count { @part_name(dish, role) == other.part_name(dish, role) }
    }
  }

  claim if result {
    every dish in 0..@size {
      if @name(dish) returns mine and other.name(dish) returns theirs { mine == theirs }
    }
  }

  if @size != other.size { return false }

  // Comparing cells is far quicker than spelling dishes out.
  can_compare_cells = @heading.extends(other.heading)
  for dish in 0..@size {
    if can_compare_cells and @recipe(dish) == other.recipe(dish) {
      proof kept_dish_has_its_name(self, other, dish)
      continue
    }

    if @name(dish) != other.name(dish) or @parts(dish) != other.parts(dish) { return false }
  }

  true
}
