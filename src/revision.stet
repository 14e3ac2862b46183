// Writes a cook's recipes into a cookbook. Ingredients, shelves and stems are only ever added to,
// so the cells of every other dish keep their meaning, and every ingredient keeps its vector.
import ./card { Card }
import ./cookbook { Cookbook, Heading, Name, Picks, Recipe, cells_per_recipe, role_count }
import ./numbers { Numbers }

// `dish` is the place of the dish to replace, or else the next place at the end of the book.
pub data Change { dish: Size, card: Card }

// A heading that's being added to. `ids` and `stems` have the position of each ingredient and stem.
// `picks` has an ingredient's place on a shelf, by the role and the ingredient's position.
type Index {
  heading: Heading,
  ids: Map<Text, Size>,
  stems: Map<Text, Size>,
  picks: Map<(Size, Size), Size>,
}

fn Index.new(take heading: Heading) -> Index {
  var picks = Map<(Size, Size), Size>()
  for role, shelf in heading.shelves {
    for place, id in shelf { picks[(role, id)] = place + 1 }
  }

  ids = first_positions(heading.ingredients)
  stems = first_positions(heading.stems)
  Index { heading, ids, stems, picks }
}

fn first_positions(names: [Name]) -> Map<Text, Size> {
  var positions = Map<Text, Size>()
  for at, name in reverse names { positions[name] = at }
  positions
}

// Returns a name's position, adding it at the end if it's new.
fn find_or_add(edit names: List<Name>, edit positions: Map<Text, Size>, name: Name) -> Size {
  if positions.get(name) is some(known) { return known }
  at = names.size
  names.push(name)
  positions[name] = at
  at
}

// Returns an ingredient's place on a role's shelf, adding it if it's new there.
fn Index.shelve(edit self, role: Size, id: Size) -> Size {
  require role < role_count

  if @picks.get((role, id)) is some(known) { return known }
  @heading.shelves[role].push(id)
  pick = @heading.shelves[role].size
  @picks[(role, id)] = pick
  pick
}

// The dish's whole name becomes a stem. An invented name mentions ingredients, and would otherwise
// change with the recipe.
fn Index.recipe_for(edit self, card: Card) -> Recipe {
  var picks: Picks = [0; role_count]
  for role, part in card.parts {
    name = part else continue
    id = find_or_add(edit @heading.ingredients, edit @ids, name)
    picks[role] = @shelve(role, id)
  }

  stem = find_or_add(edit @heading.stems, edit @stems, card.name)
  Recipe { picks, stem, mentions: 0, number: 1 }
}

// Makes the changes in order, which is the order in which new ingredients get their vectors.
pub fn revise(take book: Cookbook, changes: [Change]) -> Cookbook {
  var index = Index(book.heading), cells = book.cells
  for change in changes {
    write_row(edit cells, change.dish, index.recipe_for(change.card).cells())
  }

  Cookbook.of(index.heading, cells) else panic("every pick was put on its shelf")
}

fn write_row(edit cells: Numbers, dish: Size, row: [Size; cells_per_recipe]) {
  start = dish * cells_per_recipe
  if start == cells.count() { return cells.extend(row) }
  for cell, number in row { cells.set(start + cell, number) }
}
