// Helpers that make cookbooks and their files for tests, and read them out.
import bytes
import crc
import random
import ./addition { Submission }
import ./cookbook { Cast, Cookbook, Heading, Name, Picks, Recipe, role_count }
import ./longhand { Longhand }
import ./numbers { Numbers }

// Returns the lines that `list` prints.
pub fn listing(book: Cookbook) -> List<Text> {
  List.filled_by(book.size, dish => book.describe(dish))
}

pub fn names_in(book: Cookbook) -> List<Text> { List.filled_by(book.size, dish => book.name(dish)) }

// Returns the book as `add --replace` would leave it.
pub fn with_lines(book: Cookbook, lines: [Text]) -> Cookbook {
  Submission(lines).add_to(book, true).0
}

// Returns a recipe that's named from the heading's first stem.
pub fn recipe_of(picks: Picks, mentions: Size = 0, number: Size = 1) -> Recipe {
  Recipe { picks, stem: 0, mentions, number }
}

pub fn cells_of(recipes: [Recipe]) -> Numbers {
  var cells = Numbers.new()
  for recipe in recipes { cells.extend(recipe.cells()) }
  cells
}

pub fn book_of(heading: Heading, recipes: [Recipe]) -> Cookbook {
  Cookbook.of(heading, cells_of(recipes)) else panic("the recipes fit the heading")
}

// The ingredients are called "ingredient 0" and so on.
pub fn longhand_of(
  seed: Int,
  ingredient_count: Size,
  casts: [Cast],
  name: fn(Size) -> Name,
) -> Longhand {
  ingredients: List<Name> = List.filled_by(ingredient_count, id => "ingredient {id}")
  recipes =
    List.filled_by(casts.size, dish => longhand.Recipe { name: name(dish), cast: casts[dish] })
  Longhand { seed, ingredients, recipes }
}

// Returns a book for a test that only looks at vectors, in which every dish is called "dish".
pub fn book_of_casts(seed: Int, ingredient_count: Size, casts: [Cast]) -> Cookbook {
  longhand_of(seed, ingredient_count, casts, _ => "dish").compact()
}

// Fills some roles at random. One ingredient may play several.
pub fn random_cast(filled_roles: Size, ingredient_count: Size, edit rng: random.Rng) -> Cast {
  var cast: Cast = [none; role_count]
  for role in rng.sample([0, 1, 2, 3, 4, 5, 6], filled_roles) {
    cast[role] = rng.below(ingredient_count)
  }

  cast
}

// Puts the signature and a right checksum before any bytes.
pub fn with_header(body: [u8]) -> List<u8> {
  concat(["COOKBOOK", crc.crc32(0, body).le_bytes(), body])
}

// Returns the file that the first release would have saved.
pub fn in_first_format(book: Longhand) -> List<u8> { with_header(bytes.encode(book)) }
