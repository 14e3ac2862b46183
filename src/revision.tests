import ./books { listing }
import ./kitchen

fn two_parts(name: Name, base: Name, star: Name) -> Card {
  Card { name, parts: [base, star, none, none, none, none, none] }
}

test "an invented dish keeps its name and place with a new recipe, and no other dish changes" {
  book = kitchen.invent(7, 40)
  dish = each(0..40)
  revised = revise(book, [Change { dish, card: two_parts(book.name(dish), "tripe", "basil") }])
  expect revised.size == 40
  expect revised.describe(dish) == "{book.name(dish)}: tripe (base), basil (star)"
  expect revised.heading.ingredients == book.heading.ingredients + ["tripe"]
  for other in 0..40 {
    if other == dish { continue }
    expect revised.name(other) == book.name(other) and revised.cast(other) == book.cast(other)
  }
}

test "dishes are kept when their cells have to widen" {
  book = kitchen.invent(7, 40)
  revised = revise(book, List.filled_by(300, i => {
    Change { dish: 40 + i, card: two_parts("dish {i}", "food {i}", "food {i + 1}") }
  }))

  expect revised.cells.width == 2
  expect revised.heading.ingredients[book.heading.ingredients.size..]
    == List<Name>.filled_by(301, i => "food {i}")
  expect listing(revised)
    == listing(book) + List.filled_by(300, i => "dish {i}: food {i} (base), food {i + 1} (star)")
}

test "replacing a dish back and forth doesn't make the book grow" {
  changes = [two_parts("pie", "fig", "ham"), two_parts("pie", "ham", "fig")].map(card => Change {
    dish: 2,
    card,
  })

  once = revise(kitchen.invent(7, 2), changes)
  expect revise(once, changes) == once
}
