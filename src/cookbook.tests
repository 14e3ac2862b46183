const heading = Heading {
  seed: 1,
  ingredients: ["oats", "plum", "ginger", "mint", "custard"],
  shelves: [[0], [1], [4], [2], [], [], [3]],
  stems: ["crumble"],
}

const crumble = Recipe { picks: [1, 1, 1, 1, 0, 0, 1], stem: 0, mentions: 0, number: 1 }

fn book_of(recipe: Recipe) -> Cookbook? {
  var cells = Numbers.new()
  cells.extend(recipe.cells())
  Cookbook.of(heading, cells)
}

test "a name is its stem, the ingredients that it mentions and its number" {
  expect List.filled_by(7, mentions => book_of(Recipe { ..crumble, mentions })?.name(0) else "")
    == [
      "crumble",
      "plum crumble",
      "plum and ginger crumble",
      "plum and ginger crumble with mint",
      "plum and ginger crumble with mint",
      "plum and ginger crumble with mint and custard",
      "plum and ginger crumble with mint and custard",
    ]

  expect book_of(Recipe { ..crumble, mentions: 1, number: 300 })?.name(0) == "plum crumble no. 300"
}

test "a cookbook can't refer to what isn't there" {
  expect book_of(Recipe { ..crumble, stem: 1 }) is none
  expect book_of(Recipe { ..crumble, mentions: 7 }) is none
  for role in 0..role_count {
    var recipe = crumble
    recipe.picks[role] += 1
    expect book_of(recipe) is none
  }

  expect Cookbook.of(Heading { ..heading, ingredients: ["oats"] }, Numbers.new()) is none

  var part_of_a_recipe = Numbers.new()
  part_of_a_recipe.extend([0])
  expect Cookbook.of(heading, part_of_a_recipe) is none
}
