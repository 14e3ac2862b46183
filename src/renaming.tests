import ./addition { Submission }
import ./book_file
import ./books { book_of, listing, names_in, recipe_of, with_lines }
import ./cookbook { Heading, Picks }
import ./kitchen
import ./oracle { Oracle }
import ./plain_kitchen
import ./question
import ./typing { awkward_words }

// Returns the report, or the reason that there's none.
fn outcome(book: Cookbook, old_name: Str, new_name: Str) -> Text {
  rename(book, old_name, new_name).1.text() catch objection { objection.text() }
}

test "both names in a rename are tidied as in a recipe" {
  expect outcome(kitchen.invent(7, 2), " The\u{a0}Pizza  DOUGH ", "A  Nan’s Pâte")
    == "Renamed pizza dough to nan's pate in 1 recipe."
}

test "a rename counts the dishes that use the ingredient" {
  book = with_lines(kitchen.invent(7, 2), ["trifle: sponge (base), basil (star)"])
  expect outcome(book, "sherry", "port") == "Renamed sherry to port in 0 recipes."
  expect outcome(book, "basil", "herb") == "Renamed basil to herb in 2 recipes."
  expect Report { old_name: "ham", new_name: "gammon", uses: 1204 }.text()
    == "Renamed ham to gammon in 1,204 recipes."
}

test "a rename that can't be made gets the first reason that applies" {
  book = with_lines(kitchen.invent(7, 2), ["trifle: sponge (base), basil (star)"])
  (old_name, new_name, reason) = each<(Text, Text, Text)>([
    ("Basel", "what", "The cookbook has no ingredient called \"basel\". Did you mean basil?"),
    ("basil?", "herb", "The cookbook has no ingredient called \"basil?\". Did you mean basil?"),
    ("tomato", "herb", "The cookbook has no ingredient called \"tomato\"."),
    ("", "herb", "The cookbook has no ingredient called \"\"."),
    ("basil", " ", "A name is missing."),
    ("basil", "herb.", "The name \"herb.\" must begin and end with a letter or digit."),
    ("basil", "the a herb", "The name \"a herb\" can't begin with another article."),
    ("basil", "x, y", "The name \"x, y\" can only have a-z, digits, spaces and ' - . &."),
    ("basil", "The Sponge", "The cookbook already has an ingredient called sponge."),
    ("sherry", "basil", "The cookbook already has an ingredient called basil."),
    ("sherry", "sherry", "The cookbook already has an ingredient called sherry."),
    ("basil", "basil", "The cookbook already has an ingredient called basil."),
  ])

  expect outcome(book, old_name, new_name) == reason
}

test "a new name may have 200 characters, and no more" {
  book = kitchen.invent(7, 60)
  longest = "x".repeat(200)
  expect rename(book, "sponge", longest).0.describe(1).contains(" {longest} (base)")
  expect rename(book, "prawn", "{longest}x") fails :miswritten(:bad_name(_, :too_long))
}

test "a dish that follows a rename may have a name of 200 characters, and no more" {
  book = kitchen.invent(7, 60)
  expect names_in(rename(book, "prawn", "x".repeat(191)).0).has("{"x".repeat(191)} omelette")
  expect rename(book, "prawn", "x".repeat(each(192, 200))) fails :too_long("prawn omelette")
}

// Returns a book in which an earlier release has let the omelette's name grow to 204 characters.
fn with_long_omelette() -> Cookbook {
  book = kitchen.invent(7, 60)
  prawn = book.find_ingredient("prawn") else panic("pad thai has it")
  book.with_ingredient_called(prawn, "x".repeat(195))
}

test "a name that's too long already may shrink or stay as long, and blocks no other rename" {
  book = book_file.decode(book_file.encode(with_long_omelette()))
  new_name = "y".repeat(each(5, 194, 195))
  expect names_in(rename(book, "x".repeat(195), new_name).0).has("{new_name} omelette")
  expect rename(book, "x".repeat(195), "y".repeat(196)) fails :too_long(_)
  expect rename(book, "egg", "hen's egg") succeeds
}

test "a clash is reported before a name that's too long" {
  long = "x".repeat(92)
  twins = crumbles([[0, 1, 0, 0, 0, 2, 3], [0, 1, 0, 0, 0, 3, 2]], [4, 4])
  (book, _) = rename(twins, "mint", long)
  expect rename(book, "fig", "{long} and {long}") fails :clash(_)
  expect rename(book, "fig", "{long} and y{long}") fails :too_long(_)
}

test "other ingredients stay, even if their names have the old one" {
  (book, _) = rename(kitchen.invent(7, 18), "tomato", "love apple")
  expect book.describe(0).contains("tomato sauce (sauce)")
  expect book.describe(10).contains("love apple (star)")
}

test "a dish that I added or replaced keeps its name, and one that was unchanged follows" {
  invented = kitchen.invent(7, 60)
  omelette = names_in(invented).find("prawn omelette") else panic("this seed has one")
  (line, name) = each<(Text, Text)>([
    (invented.describe(omelette), "shrimp omelette"),
    ("prawn omelette: egg (base), prawn (star)", "prawn omelette"),
  ])

  (book, _) =
    rename(with_lines(invented, [line, "prawn pie: egg (base), prawn (star)"]), "prawn", "shrimp")
  expect book.describe(omelette).starts_with("{name}: egg (base), shrimp (star)")
  expect book.describe(60) == "prawn pie: egg (base), shrimp (star)"
}

test "dishes from a file of the first release keep their names" {
  book = plain_kitchen.invent(7, 60).compact()
  expect names_in(rename(book, "prawn", "shrimp").0) == names_in(book)
}

// The model works on the text of an invented name, such as "plum and ginger pie with mint no. 2".
fn followed(name: Str, old_name: Str, new_name: Str) -> Text {
  (words, number) = name.cut_text(" no. ")
  (start, after_kind) = words.cut_text(" with ")
  (before_kind, some(kind)) = start.cut_last(' ') else panic("it has a star and a kind")

  var text = "{swapped(before_kind, old_name, new_name)} {kind}"
  if after_kind is some(foods) { text.add(" with {swapped(foods, old_name, new_name)}") }
  if number is some(digits) { text.add(" no. {digits}") }
  text
}

fn swapped(foods: Str, old_name: Str, new_name: Str) -> Text {
  foods.split_text(" and ")
    .map(food => if food == old_name { new_name } else { food })
    .join(" and ")
}

test "a rename does what it would to the lines that list prints" (seed: Int, which: u8) {
  book = kitchen.invent(seed, 400)
  old_name = book.ingredient(which % book.heading.ingredients.size)
  (renamed, report) = rename(book, old_name, "my word")

  var uses = 0
  for dish in 0..book.size {
    (name, some(parts)) = book.describe(dish).cut(':') else panic("it has a colon")
    new_name: Text = if dish < 18 { name } else { followed(name, old_name, "my word") }
    new_parts = ",{parts}".replace(", {old_name} (", ", my word (")[1..]
    expect renamed.describe(dish) == "{new_name}:{new_parts}"
    uses += Int(new_parts != parts)
  }

  expect renamed.size == book.size and report.uses == uses
}

test "after a rename, every distance and ranking is as it was" (
  seed: Int,
  which: u8,
  source: u8,
  target: u8,
) {
  book = kitchen.invent(seed, 40)
  id: Size = which % book.heading.ingredients.size
  before = Oracle(book)
  after = Oracle(rename(book, book.ingredient(id), "aaa").0)
  expect after.analogy(id, source % 40, target % 40, 20)
    == before.analogy(id, source % 40, target % 40, 20)
  expect after.similar([target % 40], 5) == before.similar([target % 40], 5)
}

const larder: List<Text> = ["fig", "figs", "ham", "jam", "rye", "tripe"]

// Each step gives one of two dishes a new recipe, which may leave foods unused.
fn book_after(steps: [(Bool, u8, u8)]) -> Cookbook {
  var book = with_lines(Cookbook.blank(1), ["pie: fig (base), ham (star)"])
  for (is_pie, base, gap) in steps.first_items(6) {
    parts = "{larder[base % 6]} (base), {larder[(base % 6 + 1 + gap % 5) % 6]} (star)"
    book = with_lines(book, ["{if is_pie { "pie" } else { "tart" }}: {parts}"])
  }

  book
}

test "what a book used to have makes no difference to a rename" (steps: List<(Bool, u8, u8)>) {
  book = book_after(steps)
  fresh = with_lines(Cookbook.blank(1), listing(book))
  for old_name in fresh.heading.ingredients {
    for new_name in larder {
      expect outcome(book, old_name, new_name) == outcome(fresh, old_name, new_name)
      (expected, _) = rename(fresh, old_name, new_name) catch _ { continue }
      expect listing(rename(book, old_name, new_name).0) == listing(expected)
    }
  }
}

test "an unused ingredient trades names, and every distance and ranking is as it was" {
  book = with_lines(kitchen.invent(7, 2), ["trifle: sponge (base), basil (star)"])
  old_name = each("basil", "custard")
  (renamed, _) = rename(book, old_name, "sherry")
  expect renamed.find_ingredient("sherry") == book.find_ingredient(old_name)
  expect renamed.find_ingredient(old_name) == book.find_ingredient("sherry")

  count = book.heading.ingredients.size
  for id in 0..count {
    expect Oracle(renamed).analogy(id, 0, 1, count) == Oracle(book).analogy(id, 0, 1, count)
  }

  expect rename(renamed, "sherry", old_name).0 == book
}

test "an invented dish can't take the name of one of mine, whichever comes first" {
  invented = kitchen.invent(7, 60)
  later = with_lines(invented, ["shrimp omelette: egg (base), ham (star)"])
  expect outcome(later, "prawn", "shrimp") == "That would leave two dishes called shrimp omelette."

  // This one only has its name because it was replaced while its star was called shrimp.
  book = crumbles([[0, 2, 0, 0, 0, 0, 0], [0, 1, 0, 0, 0, 0, 0]], [1, 1])
  earlier = with_lines(rename(book, "fig", "shrimp").0, ["shrimp crumble: oats (base), ham (star)"])
  expect rename(rename(earlier, "shrimp", "fig").0, "plum", "shrimp") fails :clash("shrimp crumble")
}

test "a clash is found at either end of a job, and at the end of the book" {
  set_time_limit(120s)
  invented = kitchen.invent(7, dishes_per_job + each(-1, 0, 1))
  book = with_lines(invented, ["shrimp omelette: egg (base), ham (star)"])
  expect rename(book, "prawn", "shrimp") fails :clash("shrimp omelette")
}

test "an invented dish can't take a classic's name" {
  book = kitchen.invent(7, 60)
  expect rename(book, "mushroom", "caesar") fails :clash("caesar salad")
}

const stock: List<Name> = ["plum", "fig", "mint"]

// Returns a book of invented crumbles, in which any of the foods can play any role.
fn crumbles(dishes: [Picks], mentions: [Size]) -> Cookbook {
  heading = Heading { seed: 1, ingredients: stock, shelves: [[0, 1, 2]; 7], stems: ["crumble"] }
  book_of(heading, List.filled_by(dishes.size, dish => recipe_of(dishes[dish], mentions[dish])))
}

test "an invented dish can't take another's name, unless that one's name moves on too" {
  book = crumbles([[0, 1, 0, 0, 0, 0, 0], [0, 1, 0, 3, 0, 0, 0], [0, 2, 0, 0, 0, 0, 0]], [1, 2, 1])
  expect rename(book, "fig", "plum and mint") fails :clash("plum and mint crumble")
  expect names_in(rename(book, "plum", "plum and mint").0)
    == ["plum and mint crumble", "plum and mint and mint crumble", "fig crumble"]
}

test "two dishes that both follow can't come to one name" {
  book = crumbles([[0, 1, 0, 0, 0, 2, 3], [0, 1, 0, 0, 0, 3, 2]], [4, 4])
  expect rename(book, "fig", "mint and mint") fails :clash(
    "plum crumble with mint and mint and mint"
  )
}

test "a rename is refused just when there would be fewer different names" (
  dishes: List<([u8; 2], Bool)>,
  first: u8,
  second: u8,
) {
  picks: List<Picks> = dishes.map(((drawn, _)) => [0, 1 + drawn[0] % 3, 0, drawn[1] % 4, 0, 0, 0])
  book = crumbles(picks, dishes.map(((_, is_long)) => Size(1 + Int(is_long))))
  new_name = "{stock[first % 3]} and {stock[second % 3]}"
  names = names_in(book)
  expected = names.map(name => followed(name, "fig", new_name))

  // Some of these books begin with twins, which no rename is blamed for.
  if Set.of(expected).size < Set.of(names).size {
    expect rename(book, "fig", new_name) fails :clash(_)
  } else {
    expect names_in(rename(book, "fig", new_name).0) == expected
  }
}

test "every form of question can name a dish that has followed" {
  book = crumbles([[0, 2, 0, 0, 0, 0, 0], [0, 1, 0, 2, 0, 0, 0], [0, 1, 0, 0, 0, 0, 2]], [1, 2, 3])
  pairs = awkward_words.flat_map(first => awkward_words.map(second => "{first} {second}"))
  for new_name in awkward_words + pairs {
    (renamed, _) = rename(book, "fig", new_name) catch :miswritten(_) { continue }
    for dish in names_in(renamed) {
      expect question.parse("What plays fig's part in {dish}?") == :analogy("fig", none, dish)
      expect question.parse("Fig is to {dish} as what is to {dish}?") == :analogy("fig", dish, dish)
      expect question.parse("What is like {dish}?") == :similar(dish)
      expect question.parse("What is in {dish}?") == :recipe(dish)
    }
  }
}

fn can_be_copied(book: Cookbook) -> Bool {
  (copied, _) = Submission(listing(book)).add_to(Cookbook.blank(1), false) catch _ { return false }
  listing(copied) == listing(book)
}

// The new names begin and end with awkward words, and two of them may meet in one dish's name.
test "a good new name is accepted just when the cookbook could still be copied" (
  renames: List<(u8, u8, u8, u8)>,
) {
  var book =
    crumbles([[1, 2, 0, 0, 0, 0, 0], [3, 1, 0, 2, 0, 0, 0], [2, 1, 0, 0, 0, 0, 3]], [1, 2, 3])

  // No good name begins or ends with either of these.
  ends = awkward_words.filter(word => word is not ("what" | "."))
  for (which, first, padding, last) in renames.first_items(6) {
    id: Size = which % stock.size
    written = "{ends[first % ends.size]} {"x".repeat(1 + padding % 200)} {ends[last % ends.size]}"
    new_name = card.parse_name(written) catch _ { continue }
    if book.heading.ingredients.has(new_name) { continue }

    unchecked = book.with_ingredient_called(id, new_name)
    if can_be_copied(unchecked) {
      expect rename(book, book.ingredient(id), written).0 == unchecked
      book = unchecked
    } else {
      expect rename(book, book.ingredient(id), written) fails
    }
  }
}
