// Tells which ingredients a cookbook's dishes use, and guesses which of those a misspelt name was
// meant to be. That takes a census of the whole book, so it's put off until it's first needed.
import parallel
import ./census { Census }
import ./cookbook { Cookbook }
import ./lookup { Lookup }
import ./typos { Typed }

pub type IngredientFinder { pub readonly book: read Cookbook, taken: Census? }
  claim if @taken is some(census) { census.is_of(@book) }

pub fn IngredientFinder.new(book: Cookbook) -> IngredientFinder {
  claim result.book == book

  IngredientFinder { book, taken: none }
}

fn IngredientFinder.census(edit self) -> edit Census {
  if @taken is none { @taken = Census(@book) }
  @taken else panic("it was just taken")
}

// Returns the names of the ingredients that some dish uses, in the book's order.
pub fn IngredientFinder.names_in_use(edit self) -> List<Str> {
  claim every name: Text { result.has(name) == @book.some_dish_uses(name) }

  book = @book
  @census().ingredients_in_use(book)
}

pub fn IngredientFinder.is_in_use(edit self, name: Str) -> Bool {
  claim result == @book.some_dish_uses(name)

  // A name that isn't in the heading at all needs no census.
  @book.find_ingredient(name) is not none and @names_in_use().has(name)
}

// Returns the ingredient that each name was probably meant to be, if any is close.
pub fn IngredientFinder.guess_at(edit self, names: [Str]) -> List<Text?> {
  // No ingredient is offered as a correction unless a dish uses it.
  claim every guess in result { guess is not some(meant) or @book.some_dish_uses(meant) }

  if names.is_empty() { return [] }
  typos.likely_meant_by_each(parallel.map(names, name => Typed(name)), @names_in_use())
}

// Returns what's known of each of the names. An ingredient is found even if no dish uses it.
pub fn IngredientFinder.look_up(edit self, names: [Str]) -> Map<Text, Lookup> {
  claim every _, lookup in result {
    lookup is not :missing(some(meant)) or @book.some_dish_uses(meant)
  }

  book = @book
  distinct = Set<Str>.of(names).keys()
  var lookups = Map<Text, Lookup>(), missing = List<Str>()
  for i, position in parallel.map(distinct, name => book.find_ingredient(name)) {
    if position is some(id) { lookups[distinct[i]] = :found(id) } else { missing.push(distinct[i]) }
  }

  for i, meant in @guess_at(missing) { lookups[missing[i]] = :missing(meant) }
  lookups
}

// Returns the dish to start from when asking what plays an ingredient's part in `target`, or none
// if no dish uses the ingredient.
pub fn IngredientFinder.starting_dish(edit self, ingredient: Size, target: Size) -> Size? {
  book = @book
  @census().starting_dish(book, ingredient, target)
}
