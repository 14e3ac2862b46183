// Tells which ingredients a cookbook's dishes use, and guesses which of those a misspelt name was
// meant to be. That takes a census of the whole book, so it's put off until it's first needed.
import parallel
import ./census { Census }
import ./cookbook { Cookbook }
import ./lookup { Lookup }
import ./typos { Typed }

// The ingredients that some dish uses, in the book's order. Only these are offered as corrections.
pub type InUse { pub readonly names: List<Str> }

// Returns the ingredient that each name was probably meant to be, if any is close.
pub fn InUse.guess_at(self, typed: [Str]) -> List<Text?> {
  claim every guess in result { guess is not some(meant) or @names.has(meant) }

  typos.likely_meant_by_each(parallel.map(typed, name => Typed(name)), @names)
}

pub type IngredientFinder { pub readonly book: read Cookbook, taken: Census? }
  claim if @taken is some(census) { census.is_of(@book) }

pub fn IngredientFinder.new(book: Cookbook) -> IngredientFinder {
  claim result.book == book

  IngredientFinder { book, taken: none }
}

fn IngredientFinder.census(edit self) -> edit Census {
  if @taken is none { @taken = Census(@book) }
  @taken else panic("it was just taken")
}

pub fn IngredientFinder.in_use(edit self) -> InUse {
  claim every name: Text { result.names.has(name) == @book.some_dish_uses(name) }

  book = @book
  InUse { names: @census().ingredients_in_use(book) }
}

pub fn IngredientFinder.is_in_use(edit self, name: Str) -> Bool {
  claim result == @book.some_dish_uses(name)

  // A name that isn't in the heading at all needs no census.
  @book.find_ingredient(name) is not none and @in_use().names.has(name)
}

// Returns what's known of each of the names. An ingredient is found even if no dish uses it.
pub fn IngredientFinder.look_up(edit self, names: [Str]) -> Map<Text, Lookup> {
  claim every _, lookup in result {
    lookup is not :missing(some(meant)) or @book.some_dish_uses(meant)
  }

  book = @book
  distinct = Set<Str>.of(names).keys()
  var lookups = Map<Text, Lookup>(), missing = List<Str>()
  for i, position in parallel.map(distinct, name => book.find_ingredient(name)) {
    if position is some(id) { lookups[distinct[i]] = :found(id) } else { missing.push(distinct[i]) }
  }

  if missing.is_empty() { return lookups }
  for i, meant in @in_use().guess_at(missing) { lookups[missing[i]] = :missing(meant) }
  lookups
}

// For each ingredient and target, returns the dish to start from when asking what plays its part
// there, or none if no dish uses the ingredient.
pub fn IngredientFinder.starting_dishes(edit self, asked: [(Size, Size)]) -> List<Size?> {
  if asked.is_empty() { return [] }

  book = @book
  census = @census()
  parallel.map(asked, ((ingredient, target)) => census.starting_dish(book, ingredient, target))
}
