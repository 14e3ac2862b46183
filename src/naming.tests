import ./books { cells_of, names_in, recipe_of }
import ./cookbook { Cookbook, Picks }

// Names crumbles of plums, in which almonds may be the crunch or the garnish.
fn names_for(dishes: [Picks]) -> List<Text> {
  heading = Heading {
    seed: 1,
    ingredients: ["plum", "custard", "ginger", "mint", "almonds"],
    shelves: [[], [0], [1], [2], [], [4], [3, 4]],
    stems: ["crumble"],
  }

  unnamed = cells_of(dishes.map(picks => recipe_of(picks)))
  named = name_dishes(heading, unnamed.bytes, 1)
  names_in(Cookbook.of(heading, named) else panic("the picks are in range"))
}

test "a name grows until it's new, and then is numbered" {
  names = names_for(List.filled(300, [0, 1, 1, 1, 0, 0, 1]))
  expect names[..6] == [
    "plum crumble",
    "plum and ginger crumble",
    "plum and ginger crumble with mint",
    "plum and ginger crumble with mint and custard",
    "plum and ginger crumble with mint and custard no. 2",
    "plum and ginger crumble with mint and custard no. 3",
  ]

  expect names[299] == "plum and ginger crumble with mint and custard no. 297"
}

test "a name is taken whichever role its ingredient played" {
  expect names_for([[0, 1, 0, 0, 0, 0, 2], [0, 1, 0, 0, 0, 0, 2], [0, 1, 0, 0, 0, 1, 0]])
    == ["plum crumble", "plum crumble with almonds", "plum crumble with almonds no. 2"]
}
