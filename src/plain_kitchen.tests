// The first release's kitchen, which wrote out and compared every name. It must share nothing with
// the kitchen that it checks, apart from the pantry and the classics.
import random
import ./cookbook { Cast, Name, Role, role_count }
import ./longhand { Longhand, Recipe }
import ./pantry { Kind }

// After a heading, each line has a dish's name and a column for each role.
const classics: Str = embed "classics.txt"

// For each role in order, the name of the ingredient that plays it, or "" if none does.
type Columns = [Str; role_count]

// A cookbook that's being written. Ingredients are numbered as they're first used.
type Draft {
  ingredient_ids: Map<Name, Size> = Map(),
  name_uses: Map<Text, Int> = Map(),
  recipes: List<Recipe> = [],
}

fn Draft.add(edit self, name: Str, columns: Columns) {
  var cast: Cast = [none; role_count]
  for role, ingredient in columns {
    next_id = @ingredient_ids.size
    if ingredient != "" {
      cast[role] = @ingredient_ids.get_or_insert(ingredient, next_id)
    }
  }

  @recipes.push(Recipe { name, cast })
}

// Reserves a name that no other dish has. It mentions as few ingredients as it can, and is only
// numbered once they've run out.
fn Draft.choose_name(edit self, kind: Kind, columns: Columns) -> Text {
  star = columns[Int(Role.star)]
  seasoning = columns[Int(Role.seasoning)]

  var name = "{star} {kind.name}"
  if @name_uses.has(name) and seasoning != "" { name = "{star} and {seasoning} {kind.name}" }

  var joiner = "with"
  for role in [Role.garnish, :crunch, :sauce, :tang] {
    if not @name_uses.has(name) { break }
    if columns[Int(role)] == "" { continue }
    name.add(" {joiner} {columns[Int(role)]}")
    joiner = "and"
  }

  edit uses = @name_uses.get_or_insert(name, 0)
  uses += 1
  if uses == 1 { name } else { "{name} no. {uses}" }
}

// Every dish has a base and a star, and at least two of the other roles. No ingredient is used
// twice in it. `choices` has the ingredients that could play each role.
fn draw_columns(choices: [List<Str>], edit rng: random.Rng) -> Columns {
  extras = Role.all.filter(role => role is not (:base | :star))
  roles = [Role.base, Role.star] + rng.sample(extras, rng.between(2, extras.size))

  var columns: Columns = [""; role_count]
  for role in roles {
    unused = choices[Int(role)].filter(ingredient => not columns.has(ingredient))
    columns[Int(role)] = rng.choice(unused) else panic("a shelf has more than a dish can use")
  }

  columns
}

// The same seed always gives the same dishes, in the same order.
pub fn invent(seed: Int, recipe_count: Int) -> Longhand {
  var draft = Draft {}
  for line in classics.lines()[1..] {
    if draft.recipes.size >= recipe_count { break }
    cells = line.split('|').map(cell => cell.trim())
    var columns: Columns = [""; role_count]
    for role, cell in cells[1..] { columns[role] = cell }
    draft.name_uses[cells[0]] = 1
    draft.add(cells[0], columns)
  }

  choices = Kind.all.map(kind => Role.all.map(role => kind.choices(role)))
  var rng = random.new(seed)
  while draft.recipes.size < recipe_count {
    kind = Kind.all[rng.below(Kind.all.size)]
    columns = draw_columns(choices[Int(kind)], edit rng)
    draft.add(draft.choose_name(kind, columns), columns)
  }

  Longhand { seed, ingredients: draft.ingredient_ids.keys(), recipes: take draft.recipes }
}

test "a name grows until it's new, and then is numbered" {
  var draft = Draft {}
  columns: Columns = ["oats", "plum", "custard", "ginger", "", "", "mint"]
  expect List.filled_by(6, _ => draft.choose_name(:crumble, columns)) == [
    "plum crumble",
    "plum and ginger crumble",
    "plum and ginger crumble with mint",
    "plum and ginger crumble with mint and custard",
    "plum and ginger crumble with mint and custard no. 2",
    "plum and ginger crumble with mint and custard no. 3",
  ]
}
