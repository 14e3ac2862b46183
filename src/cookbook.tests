import ./books { book_of, cells_of }

const heading = Heading {
  seed: 1,
  ingredients: ["oats", "plum", "ginger", "mint", "custard"],
  shelves: [[0], [1], [4], [2], [], [], [3]],
  stems: ["crumble"],
}

const crumble = Recipe { picks: [1, 1, 1, 1, 0, 0, 1], stem: 0, mentions: 0, number: 1 }

fn name_of(recipe: Recipe) -> Text { book_of(heading, [recipe]).name(0) }

fn is_refused(recipe: Recipe) -> Bool { Cookbook.of(heading, cells_of([recipe])) is none }

test "a name is its stem, the ingredients that it mentions and its number" {
  expect List.filled_by(7, mentions => name_of(Recipe { ..crumble, mentions })) == [
    "crumble",
    "plum crumble",
    "plum and ginger crumble",
    "plum and ginger crumble with mint",
    "plum and ginger crumble with mint",
    "plum and ginger crumble with mint and custard",
    "plum and ginger crumble with mint and custard",
  ]

  expect name_of(Recipe { ..crumble, mentions: 1, number: 300 }) == "plum crumble no. 300"
}

test "a cookbook can't refer to what isn't there" {
  expect is_refused(Recipe { ..crumble, stem: 1 })
  expect is_refused(Recipe { ..crumble, mentions: 7 })
  for role in 0..role_count {
    var recipe = crumble
    recipe.picks[role] += 1
    expect is_refused(recipe)
  }

  expect Cookbook.of(Heading { ..heading, ingredients: ["oats"] }, Numbers.new()) is none

  var part_of_a_recipe = Numbers.new()
  part_of_a_recipe.extend([0])
  expect Cookbook.of(heading, part_of_a_recipe) is none
}
