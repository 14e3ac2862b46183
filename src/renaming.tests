import ./addition { Submission }
import ./kitchen
import ./oracle { Oracle }
import ./plain_kitchen

fn names_in(book: Cookbook) -> List<Text> { List.filled_by(book.size, dish => book.name(dish)) }

fn with_lines(book: Cookbook, lines: [Text]) -> Cookbook { Submission(lines).add_to(book, true).0 }

// Returns the report, or the reason that there's none.
fn outcome(book: Cookbook, old_name: Str, new_name: Str) -> Text {
  rename(book, old_name, new_name).1.text() catch objection { objection.text() }
}

test "both names are tidied as in a recipe" {
  expect outcome(kitchen.invent(7, 2), " The\u{a0}Pizza  DOUGH ", "A  Nan’s Pâte")
    == "Renamed pizza dough to nan's pate in 1 recipe."
}

test "the count is of the dishes that use the ingredient" {
  book = with_lines(kitchen.invent(7, 2), ["trifle: sponge (base), basil (star)"])
  expect outcome(book, "sherry", "port") == "Renamed sherry to port in 0 recipes."
  expect outcome(book, "basil", "herb") == "Renamed basil to herb in 2 recipes."
  expect Report { old_name: "ham", new_name: "gammon", uses: 1204 }.text()
    == "Renamed ham to gammon in 1,204 recipes."
}

test "a rename that can't be made gets the first reason that applies" {
  book = with_lines(kitchen.invent(7, 2), ["trifle: sponge (base), basil (star)"])
  (old_name, new_name, reason) = each<(Text, Text, Text)>([
    ("Basel", "what", "The cookbook has no ingredient called \"basel\". Did you mean basil?"),
    ("basil?", "herb", "The cookbook has no ingredient called \"basil?\". Did you mean basil?"),
    ("tomato", "herb", "The cookbook has no ingredient called \"tomato\"."),
    ("", "herb", "The cookbook has no ingredient called \"\"."),
    ("basil", " ", "A name is missing."),
    ("basil", "herb.", "The name \"herb.\" must begin and end with a letter or digit."),
    ("basil", "the a herb", "The name \"a herb\" can't begin with another article."),
    ("basil", "x, y", "The name \"x, y\" can only have a-z, digits, spaces and ' - . &."),
    ("basil", "The Sponge", "The cookbook already has an ingredient called sponge."),
    ("basil", "sherry", "The cookbook already has an ingredient called sherry."),
    ("basil", "basil", "The cookbook already has an ingredient called basil."),
  ])

  expect outcome(book, old_name, new_name) == reason
}

test "a new name may have 200 characters, and no more" {
  book = kitchen.invent(7, 60)
  longest = "x".repeat(200)
  expect names_in(rename(book, "prawn", longest).0).has("{longest} omelette")
  expect rename(book, "prawn", "{longest}x") fails :miswritten(:bad_name(_, :too_long))
}

test "other ingredients stay, even if their names have the old one" {
  (book, _) = rename(kitchen.invent(7, 18), "tomato", "love apple")
  expect book.describe(0).contains("tomato sauce (sauce)")
  expect book.describe(10).contains("love apple (star)")
}

test "a dish that I added or replaced keeps its name, and one that was unchanged follows" {
  invented = kitchen.invent(7, 60)
  omelette = names_in(invented).find("prawn omelette") else panic("this seed has one")
  (line, name) = each<(Text, Text)>([
    (invented.describe(omelette), "shrimp omelette"),
    ("prawn omelette: egg (base), prawn (star)", "prawn omelette"),
  ])

  (book, _) =
    rename(with_lines(invented, [line, "prawn pie: egg (base), prawn (star)"]), "prawn", "shrimp")
  expect book.describe(omelette).starts_with("{name}: egg (base), shrimp (star)")
  expect book.describe(60) == "prawn pie: egg (base), shrimp (star)"
}

test "dishes from a file of the first release keep their names" {
  book = plain_kitchen.invent(7, 60).compact()
  expect names_in(rename(book, "prawn", "shrimp").0) == names_in(book)
}

// The model works on the text of an invented name, such as "plum and ginger pie with mint no. 2".
fn followed(name: Str, old_name: Str, new_name: Str) -> Text {
  (words, number) = name.cut_text(" no. ")
  (start, after_kind) = words.cut_text(" with ")
  (before_kind, some(kind)) = start.cut_last(' ') else panic("it has a star and a kind")

  var text = "{swapped(before_kind, old_name, new_name)} {kind}"
  if after_kind is some(foods) { text.add(" with {swapped(foods, old_name, new_name)}") }
  if number is some(digits) { text.add(" no. {digits}") }
  text
}

fn swapped(foods: Str, old_name: Str, new_name: Str) -> Text {
  foods.split_text(" and ")
    .map(food => if food == old_name { new_name } else { food })
    .join(" and ")
}

test "a rename does what it would to the lines that list prints" (seed: Int, which: u8) {
  book = kitchen.invent(seed, 400)
  old_name = book.ingredient(which % book.heading.ingredients.size)
  (renamed, report) = rename(book, old_name, "my word")

  var uses = 0
  for dish in 0..book.size {
    (name, some(parts)) = book.describe(dish).cut(':') else panic("it has a colon")
    new_name: Text = if dish < 18 { name } else { followed(name, old_name, "my word") }
    new_parts = ",{parts}".replace(", {old_name} (", ", my word (")[1..]
    expect renamed.describe(dish) == "{new_name}:{new_parts}"
    uses += Int(new_parts != parts)
  }

  expect renamed.size == book.size and report.uses == uses
}

test "every distance and ranking is as it was" (seed: Int, which: u8, source: u8, target: u8) {
  book = kitchen.invent(seed, 40)
  id: Size = which % book.heading.ingredients.size
  before = Oracle(book)
  after = Oracle(rename(book, book.ingredient(id), "aaa").0)
  expect after.analogy(id, source % 40, target % 40, 20)
    == before.analogy(id, source % 40, target % 40, 20)
  expect after.similar([target % 40], 5) == before.similar([target % 40], 5)
}
