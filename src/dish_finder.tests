import sim
import ./books { book_of, longhand_of, names_in }
import ./kitchen
import ./plain_typos
import ./typing { mistype }

// Compares each typed name with every dish's, as the first release did.
fn expect_plain_lookups(book: Cookbook, typed: [Text]) {
  names = names_in(book)
  lookups = DishFinder(book).look_up(book, typed.map(name => name[..]))
  for name in typed {
    expected: Lookup = match names.find(name) {
      some(dish) => :found(dish)
      none => :missing(plain_typos.likely_meant(name, names))
    }

    expect lookups.get(name) == expected
  }
}

test "names and near misses are found as by comparing every name" (seed: Int, count: u8) {
  book = kitchen.invent(seed, 1 + Int(count))
  printable = List.filled_by(95, i => Char(u8(32 + i)))
  expect_plain_lookups(
    book,
    List.filled_by(8, i => mistype(book.name(Sim.below(book.size)), i % 4, printable)),
  )
}

test "the first of equally good names wins, even from another job" {
  var names: List<cookbook.Name> = List.filled(dishes_per_job + 3, "filler")
  for (dish, name) in [(1, "fig tart"), (2, "plum pies"), (3, "dal"), (4, "lad")] {
    names[dish] = name
  }

  for i, name in ["fig tart", "fig cart", "plum pie"] { names[dishes_per_job + i] = name }
  book = longhand_of(1, 0, List.filled(names.size, [none; 7]), dish => names[dish]).compact()
  expect_plain_lookups(book, ["fig tart", "fig part", "plum pi", "lad", "ald", "", "fig tart", "é"])
}

test "a recipe's tally is its name's, whatever it has and mentions" (
  roles: [Bool; 7],
  mentions: u8,
  number: u16,
) {
  heading = kitchen.invent(1, 18).heading
  var picks: cookbook.Picks = [0; 7]
  for role, is_present in roles { picks[role] = 2 * Int(is_present) }
  recipe = Recipe { picks, stem: 3, mentions: mentions % 7, number }
  book = book_of(heading, [recipe])
  expect DishFinder(book).tally_of(recipe) == tally(book.name(0))
}
