test "a cookbook opens with the classics" {
  book = invent(1, 2)
  expect book.recipes.map(recipe => book.describe(recipe)) == [
    "margherita pizza: pizza dough (base), mozzarella (star), tomato sauce (sauce), "
      + "oregano (seasoning), basil (garnish)",
    "trifle: sponge (base), raspberry (star), custard (sauce), vanilla (seasoning), "
      + "sherry (tang), almonds (garnish)",
  ]
}

test "the columns of the classics are the roles, in order" {
  heading = classics.lines()[0].split('|').map(cell => cell.trim())
  expect heading[1..] == cookbook.Role.all.map(role => role.name)
}
