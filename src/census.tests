import ./books { book_of, recipe_of }
import ./cookbook { Cast, Heading }
import ./kitchen

// The steps in NOTES.md, one at a time.
fn plain_starting_dish(casts: [Cast], ingredient: Size, target: Size) -> Size? {
  if casts[target].has(ingredient) { return target }

  var users = List.filled(role_count, List<Size>())
  for dish, cast in casts {
    for role, part in cast {
      if part == ingredient { users[role].push(dish) }
    }
  }

  var considered = List<List<Size>>()
  for role, dishes in users {
    if dishes.size > 0 and casts[target][role] is not none { considered.push(dishes) }
  }

  if considered.is_empty() { considered = users.filter(dishes => dishes.size > 0) }
  highest = try considered.map(dishes => dishes.size).max()
  considered.filter(dishes => dishes.size == highest).map(dishes => dishes[0]).min()
}

fn expect_plain_choices(book: Cookbook) {
  census = Census(book)
  casts = List.filled_by(book.size, dish => book.cast(dish))
  for ingredient in 0..book.heading.ingredients.size {
    for target in 0..book.size {
      expect census.starting_dish(book, ingredient, target)
        == plain_starting_dish(casts, ingredient, target)
    }
  }
}

// In any role, a pick of 1 or 3 is egg and 2 is ham. Nothing uses rye.
fn pies(dishes: [cookbook.Picks], number: Size = 1) -> Cookbook {
  heading = Heading {
    seed: 1,
    ingredients: ["egg", "ham", "rye"],
    shelves: [[0, 1, 0]; role_count],
    stems: ["pie"],
  }

  book_of(heading, dishes.map(picks => recipe_of(picks, number: number)))
}

test "each step in choosing a dish to start from" {
  book = pies([
    [1, 0, 0, 0, 0, 0, 0],
    [0, 0, 1, 0, 0, 0, 0],
    [0, 1, 0, 0, 0, 0, 0],
    [0, 1, 1, 0, 0, 0, 0],
    [2, 0, 0, 2, 0, 0, 0],
    [2, 2, 0, 0, 0, 0, 0],
    [2, 2, 2, 0, 0, 0, 0],
    [0, 0, 0, 2, 0, 0, 0],
  ])

  (egg, rye) = (0, 2)
  census = Census(book)
  expect census.starting_dish(book, egg, target: 3) == 3  // It has egg itself.
  expect census.starting_dish(book, egg, target: 4) == 0  // It has only egg's rarest role.
  expect census.starting_dish(book, egg, target: 5) == 2  // Egg is more often a star than a base.
  expect census.starting_dish(book, egg, target: 6) == 1  // It's as often a sauce, and earlier.
  expect census.starting_dish(book, egg, target: 7) == 1  // It has none of egg's roles.
  expect census.starting_dish(book, rye, target: 0) is none
}

test "an invented book gets the plain choices" {
  expect_plain_choices(kitchen.invent(7, each(1, 18, 60)))
}

// These have many ties, dishes with few roles or one ingredient in several, and cells of any width.
test "a book of arbitrary cells gets the plain choices" (rows: List<[u8; 7]>, number: Size) {
  dishes = rows.map(row => {
    var picks: cookbook.Picks = [0; role_count]
    for role, drawn in row {
      picks[role] = if drawn % 12 <= 3 { drawn % 12 } else { 0 }
    }

    picks
  })

  expect_plain_choices(pies(dishes, number))
}
