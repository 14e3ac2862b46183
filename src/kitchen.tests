fn lines(book: Cookbook) -> List<Text> { List.filled_by(book.size, dish => book.describe(dish)) }

test "a cookbook opens with the classics" {
  book = invent(1, 2)
  expect lines(book) == [
    "margherita pizza: pizza dough (base), mozzarella (star), tomato sauce (sauce), "
      + "oregano (seasoning), basil (garnish)",
    "trifle: sponge (base), raspberry (star), custard (sauce), vanilla (seasoning), "
      + "sherry (tang), almonds (garnish)",
  ]
}

test "the columns of the classics are the roles, in order" {
  heading = classics.lines()[0].split('|').map(cell => cell.trim())
  expect heading[1..] == cookbook.Role.all.map(role => role.name)
}

test "a cookbook has as many recipes as were asked for" (seed: Int, count: u8) {
  expect invent(seed, count).size == count
}

test "every dish has its own name, and a handful of different ingredients" {
  book = invent(1, 3000)
  expect Set.of(List.filled_by(3000, dish => book.name(dish))).size == 3000
  for dish in 0..book.size {
    ingredients = book.cast(dish).filter_map(part => part)
    expect ingredients.size >= 4 and Set.of(ingredients).size == ingredients.size
  }
}

test "the seed chooses the dishes" {
  expect lines(invent(1, 40)) == lines(invent(1, 60))[..40]
  expect lines(invent(1, 40)) != lines(invent(2, 40))
}

test "a name grows until it's new, and then is numbered" {
  var draft = Draft {}
  columns: Columns = ["oats", "plum", "custard", "ginger", "", "", "mint"]
  expect List.filled_by(6, _ => draft.choose_name(:crumble, columns)) == [
    "plum crumble",
    "plum and ginger crumble",
    "plum and ginger crumble with mint",
    "plum and ginger crumble with mint and custard",
    "plum and ginger crumble with mint and custard no. 2",
    "plum and ginger crumble with mint and custard no. 3",
  ]
}
