// Writes a cook's recipes into a cookbook. Ingredients, shelves and stems are only ever added to,
// so the cells of every other dish keep their meaning, and every ingredient keeps its vector.
import ./card { Card }
import ./cookbook {
  Cookbook, Heading, Name, Picks, Recipe, begins_with, cell_of, cells_per_recipe, is_same_row,
  role_count,
}
import ./numbers { Numbers }

// `dish` is the place of the dish to replace, or else the next place at the end of the book.
pub data Change { dish: Size, card: Card }

// Whether a pick stands for this ingredient, or for the lack of one.
spec fn is_pick_of(heading: Heading, role: Int, pick: Int, part: Name?) -> Bool {
  require 0 <= role < role_count

  name = part else return pick == 0
  heading.shelves[role].get(pick - 1) is some(id) and heading.ingredients.get(id) == name
}

// Whether a dish has the card's ingredients in their roles, and its name with nothing added.
pub spec fn has_card(heading: Heading, cells: Numbers, dish: Int, card: Card) -> Bool {
  heading.stems.get(cell_of(cells, dish, cookbook.stem_cell)) == card.name
    and cell_of(cells, dish, cookbook.mentions_cell) == 0
    and cell_of(cells, dish, cookbook.number_cell) == 1
    and every role in 0..role_count {
      is_pick_of(heading, role, cell_of(cells, dish, role), card.parts[role])
    }
}

pub proof fn card_reads_back(book: Cookbook, dish: Size, card: Card) {
  require has_card(book.heading, book.cells, dish, card)
  claim if book.name(dish) returns name { name == card.name }
  claim card.has_parts_of(book, dish)
}

// A heading that's being added to. `ids` and `stems` have the position of each ingredient and stem.
// `picks` has an ingredient's place on a shelf, by the role and the ingredient's position.
type Index {
  heading: Heading,
  ids: Map<Text, Size>,
  stems: Map<Text, Size>,
  picks: Map<(Size, Size), Size>,
}
  claim are_positions(@ids, @heading.ingredients) and are_positions(@stems, @heading.stems)
  claim are_picks(@picks, @heading)

spec fn are_positions(positions: Map<Text, Size>, names: [Name]) -> Bool {
  every name, at in positions { at < names.size and names[at] == name }
}

spec fn are_picks(picks: Map<(Size, Size), Size>, heading: Heading) -> Bool {
  every pair, pick in picks {
    pair.0 < role_count and heading.shelves[pair.0].get(pick - 1) == pair.1
  }
}

fn Index.new(take heading: Heading) -> Index {
  claim result.heading == heading

  var picks = Map<(Size, Size), Size>()
  for role, shelf in heading.shelves {
    for place, id in shelf { picks[(role, id)] = place + 1 }
  }

  ids = first_positions(heading.ingredients)
  stems = first_positions(heading.stems)
  Index { heading, ids, stems, picks }
}

fn first_positions(names: [Name]) -> Map<Text, Size> {
  claim are_positions(result, names)

  var positions = Map<Text, Size>()
  for at, name in reverse names { positions[name] = at }
  positions
}

// Returns a name's position, adding it at the end if it's new.
fn find_or_add(edit names: List<Name>, edit positions: Map<Text, Size>, name: Name) -> Size {
  if positions.get(name) is some(known) { return known }
  at = names.size
  names.push(name)
  positions[name] = at
  at
}

// Returns an ingredient's place on a role's shelf, adding it if it's new there.
fn Index.shelve(edit self, role: Size, id: Size) -> Size {
  require role < role_count

  if @picks.get((role, id)) is some(known) { return known }
  @heading.shelves[role].push(id)
  pick = @heading.shelves[role].size
  @picks[(role, id)] = pick
  pick
}

// The dish's whole name becomes a stem. An invented name mentions ingredients, and would otherwise
// change with the recipe.
fn Index.recipe_for(edit self, card: Card) -> Recipe {
  claim @heading.grew_from(old @heading)
  claim @heading.stems.get(result.stem) == card.name and result.mentions == 0 and result.number == 1
  claim every role in 0..role_count {
    is_pick_of(@heading, role, result.picks[role], card.parts[role])
  }

  var picks: Picks = [0; role_count]
  for role, part in card.parts {
    invariant every done in 0..role { is_pick_of(@heading, done, picks[done], card.parts[done]) }
    invariant every later in role..role_count { picks[later] == 0 }

    name = part else continue
    id = find_or_add(edit @heading.ingredients, edit @ids, name)
    picks[role] = @shelve(role, id)
  }

  stem = find_or_add(edit @heading.stems, edit @stems, card.name)
  Recipe { picks, stem, mentions: 0, number: 1 }
}

// Whether each of the first `n` changes has been made, unless a later one was to the same dish.
pub spec fn are_made(changes: [Change], n: Int, heading: Heading, cells: Numbers) -> Bool {
  require n <= changes.size

  every i in 0..n {
    has_card(heading, cells, changes[i].dish, changes[i].card)
      or any later in i + 1..n { changes[later].dish == changes[i].dish }
  }
}

// Makes the changes in order, which is the order in which new ingredients get their vectors.
pub fn revise(take book: Cookbook, changes: [Change]) -> Cookbook {
  claim result.heading.grew_from(book.heading)
  claim every dish in 0..book.size {
    result.keeps(book, dish) or any change in changes { change.dish == dish }
  }

  claim are_made(changes, changes.size, result.heading, result.cells)

  var index = Index(book.heading), cells = book.cells
  for i, change in changes {
    invariant are_made(changes, i, index.heading, cells)

    write_row(edit cells, change.dish, index.recipe_for(change.card).cells())
  }

  Cookbook.of(index.heading, cells) else panic("every pick was put on its shelf")
}

fn write_row(edit cells: Numbers, dish: Size, row: [Size; cells_per_recipe]) {
  claim cells.count() >= (old cells).count()
  claim every cell in 0..cells_per_recipe { cell_of(cells, dish, cell) == row[cell] }
  claim every other: Int { other == dish or is_same_row(cells, old cells, other) }

  start = dish * cells_per_recipe
  if start == cells.count() { return cells.extend(row) }
  for cell, number in row { cells.set(start + cell, number) }
}
