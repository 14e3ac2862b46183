// The terms in which other modules claim what a cookbook uses, and what adding or renaming leaves
// as it was, with the lemmas about them.
part of cookbook

// Whether one dish has an ingredient, in any role. `dish_has` works it out.
pub spec fn Cookbook.dish_uses(self, dish: Int, ingredient: Size) -> Bool {
  any role in 0..role_count { @part(dish, role) == ingredient }
}

// Whether some dish has an ingredient of this name. The heading also keeps those that none has now.
pub spec fn Cookbook.some_dish_uses(self, name: Str) -> Bool {
  any id, known in @heading.ingredients {
    known == name and any dish in 0..@size { @dish_uses(dish, id) }
  }
}

pub spec fn begins_with<T: Exact + Equal>(items: [T], start: [T]) -> Bool {
  start.size <= items.size and every at in 0..start.size { items[at] == start[at] }
}

// Whether this heading only adds to an earlier one, so that any recipe means what it did there.
pub spec fn Heading.grew_from(self, earlier: Heading) -> Bool {
  @seed == earlier.seed
    and begins_with(@ingredients, earlier.ingredients)
    and begins_with(@stems, earlier.stems)
    and every role in 0..role_count { begins_with(@shelves[role], earlier.shelves[role]) }
}

// Whether a dish is stored just as it was in an earlier book.
pub spec fn Cookbook.keeps(self, earlier: Cookbook, dish: Int) -> Bool {
  0 <= dish < earlier.size <= @size
    and @heading.grew_from(earlier.heading)
    and is_same_row(@cells, earlier.cells, dish)
}

pub spec fn cell_of(cells: Numbers, dish: Int, cell: Int) -> Int {
  cells.item(dish * cells_per_recipe + cell)
}

pub spec fn is_same_row(a: Numbers, b: Numbers, dish: Int) -> Bool {
  every cell in 0..cells_per_recipe { cell_of(a, dish, cell) == cell_of(b, dish, cell) }
}

// A dish's vector follows from its cast and the seed, so it keeps that too.
pub proof fn kept_dish_has_its_cast(book: Cookbook, earlier: Cookbook, dish: Size) {
  require book.keeps(earlier, dish)
  claim book.written_cast(dish) == earlier.written_cast(dish)
}

pub proof fn kept_dish_has_its_name(book: Cookbook, earlier: Cookbook, dish: Size) {
  require book.keeps(earlier, dish)
  claim every role in 0..role_count { book.part_name(dish, role) == earlier.part_name(dish, role) }
  claim if book.name(dish) returns now and earlier.name(dish) returns was { now == was }

  kept_dish_has_its_cast(book, earlier, dish)
}

// Whether this is an earlier book with a new name for one ingredient. Any that had that name has
// the old one, and there's no other change.
pub spec fn Cookbook.renames(self, earlier: Cookbook, id: Size, name: Name) -> Bool {
  id < earlier.heading.ingredients.size
    and @heading.ingredients.size == earlier.heading.ingredients.size
    and @heading.ingredients[id] == name
    and (every other, was in earlier.heading.ingredients {
      other == id
        or @heading.ingredients[other]
          == if was == name { earlier.heading.ingredients[id] } else { was }
    })
    and @heading.seed == earlier.heading.seed
    and @heading.shelves == earlier.heading.shelves
    and @heading.stems == earlier.heading.stems
    and @cells == earlier.cells
}

// A dish keeps its name unless it's invented and uses the ingredient. The classics, a cook's own
// dishes and those of the first release mention no ingredients.
pub proof fn other_dishes_keep_their_names(
  book: Cookbook,
  earlier: Cookbook,
  id: Size,
  name: Name,
  dish: Size,
) {
  require book.renames(earlier, id, name), not earlier.some_dish_uses(name)
  require not earlier.dish_uses(dish, id) or cell_of(earlier.cells, dish, mentions_cell) == 0
  claim if book.name(dish) returns now and earlier.name(dish) returns was { now == was }
}
