import ./books { listing, names_in }
import ./plain_kitchen

test "a cookbook opens with the classics" {
  book = invent(1, 2)
  expect listing(book) == [
    "margherita pizza: pizza dough (base), mozzarella (star), tomato sauce (sauce), "
      + "oregano (seasoning), basil (garnish)",
    "trifle: sponge (base), raspberry (star), custard (sauce), vanilla (seasoning), "
      + "sherry (tang), almonds (garnish)",
  ]
}

test "the columns of the classics are the roles, in order" {
  heading = classics.lines()[0].split('|').map(cell => cell.trim())
  expect heading[1..] == cookbook.Role.all.map(role => role.name)
}

test "a cookbook has as many recipes as were asked for" (seed: Int, count: u8) {
  expect invent(seed, count).size == count
}

test "every dish has its own name, and a handful of different ingredients" {
  book = invent(1, 3000)
  expect Set.of(names_in(book)).size == 3000
  for dish in 0..book.size {
    ingredients = book.cast(dish).filter_map(part => part)
    expect ingredients.size >= 4 and Set.of(ingredients).size == ingredients.size
  }
}

test "the seed chooses the dishes" {
  expect listing(invent(1, 40)) == listing(invent(1, 60))[..40]
  expect listing(invent(1, 40)) != listing(invent(2, 40))
}

fn expect_plain_book(seed: Int, count: Int) {
  book = invent(seed, count)
  expected = plain_kitchen.invent(seed, count)
  expect book.heading.ingredients == expected.ingredients and book.size == expected.recipes.size
  for dish, recipe in expected.recipes {
    expect book.name(dish) == recipe.name and book.cast(dish) == recipe.cast
  }
}

test "a small cookbook is the plain kitchen's" (seed: Int, count: u8) {
  expect_plain_book(seed, count)
}

test "a cookbook with long and numbered names is the plain kitchen's" {
  set_time_limit(120s)
  expect_plain_book(2, 12_000)
}

// Names are compared by what they mention, which is only the same as by their text if this holds.
test "no two ways of making a name can spell the same one" {
  for name in stock {
    expect not name.words().any(word => word is "and" | "with" | "no.")
  }

  for kind in Kind.all {
    expect not kind.name.contains(" ")
    for star in kind.choices(:star) {
      expect not star.contains(" ")
      expect not classic_dishes.any(
        classic => classic.name.starts_with("{star} ") and classic.name.contains(kind.name)
      )
    }
  }
}

test "skipping a dish leaves the generator where drawing it does" (seed: Int) {
  var drawn = random.new(seed), skipped = random.new(seed)
  for _ in 0..20 {
    _ = draw_dish(edit drawn)
    skip_dish(edit skipped)
    expect drawn.stand_in() == skipped.stand_in()
  }
}

test "jobs draw the dishes that one loop does, even if their starts were mispredicted" (
  seed: Int,
  count: u8,
  job_size: u8,
) {
  var larder = Larder {}, rng = random.new(seed)
  for _ in 0..count { larder.shelve(draw_dish(edit rng).1) }

  var expected = List.filled(Int(count) * cells_per_recipe, u8(0))
  var predicted = copy expected, mispredicted = copy expected
  start = random.new(seed)
  _ = larder.draw_rows(start, edit expected)
  larder.draw_rows_in_jobs(start, 1 + Int(job_size), skip_dish, edit predicted)
  larder.draw_rows_in_jobs(start, 1 + Int(job_size), (edit _) => {}, edit mispredicted)
  expect predicted == expected and mispredicted == expected
}
