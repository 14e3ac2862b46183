import ./question
import ./typing { awkward_words }

fn read_line(line: Str) -> Card fails Flaw {
  tidied = wording.tidy(line)
  (name, rest) = parse_dish(tidied)
  Card { name, parts: parse_parts(rest) }
}

test "a recipe may be written loosely, and in any order" {
  line = each(
    "nan's creme brulee: double cream (base), egg (star), mint (garnish)",
    " The  Nan’s Crème\u{a0}Brûlée :mint(GARNISH),an egg ( star ) ,\tDouble Cream (base) ",
  )

  expect read_line(line) == Card {
    name: "nan's creme brulee",
    parts: ["double cream", "egg", none, none, none, none, "mint"],
  }
}

test "a recipe has two to seven parts, with no role or ingredient twice" {
  seven = Role.all.map(role => "{role.name} stuff ({role.name})").join(", ")
  expect read_line("pie: {seven}").parts.all(part => part is not none)
  expect read_line("pie: {seven}, fig (tang)") fails :role_twice(:tang)
  expect read_line("pie: fig (base), The Fíg (star)") fails :ingredient_twice("fig")
  expect read_line(each("pie:", "pie: fig (base)")) fails :too_few_parts
}

test "a line must have the form that list prints" {
  expect read_line("pie fig (base), ham (star)") fails :no_colon
  expect read_line("pie: fig (base), ham") fails :bad_part("ham")
  expect read_line("pie: fig (base), ham (star") fails :bad_part("ham (star")
  expect read_line("pie: fig (base), ham (star).") fails :bad_part("ham (star).")
  expect read_line("pie: fig (base), ham (star),") fails :bad_part("")
  expect read_line("pie: fig (base) ham (star)") fails :bad_part("fig (base) ham (star)")
  expect read_line("pie: fig (base), ham (topping)") fails :unknown_role("topping")
  expect read_line(each(": fig (base), ham (star)", "pie: (base), ham (star)")) fails :no_name
}

// Puts a name in a recipe, as the dish and then as an ingredient, and returns what's left of it.
fn read_name(name: Str) -> Text? fails Flaw {
  if each(true, false) { return read_line("{name}: fig (base), ham (star)").name }
  read_line("pie: {name} (base), ham (star)").parts[0]
}

test "names that are just allowed" {
  name = each(
    "7",
    "x".repeat(200),
    "st. john's mac-&-cheese",
    "somewhat",
    "what's up",
    "this tofu",
    "andes",
  )
  expect read_name(each("", "the ") + name) == name
}

test "a name's length is counted once it's tidied" {
  expect read_name("An   {"É".repeat(200)}") == "e".repeat(200)
}

test "names that aren't allowed" {
  (name, flaw) = each<(Text, NameFlaw)>([
    ("x".repeat(201), NameFlaw.too_long),
    ("smørrebrød", :odd_character),
    ("fig\u{1b}x", :odd_character),
    ("fig!", :odd_character),
    ("fig.", :odd_end),
    ("'nduja", :odd_end),
    ("the fig", :article),
    ("a", :article),
    ("what", :question_word),
    ("so what pie", :question_word),
    ("it is to", :question_word),
    ("part in pie", :question_word),
  ])

  expect read_name("the {name}") fails :bad_name(name, flaw)
}

expect Flaw.bad_name("x", :too_long).text() == "The name \"x\" has more than 200 characters."
expect Flaw.bad_name("\u{1b}[2j", :odd_character).text().starts_with("The name \"\u{fffd}[2j\"")

test "every form of question can name whatever is accepted" {
  set_time_limit(120s)
  first = each(awkward_words)
  pairs = awkward_words.map(second => "{first} {second}")
  triples = pairs.flat_map(pair => awkward_words.map(third => "{pair} {third}"))
  for written in [first] + pairs + triples {
    name = parse_name(written) catch _ { continue }
    for asked in [name, "the {name}"] {
      expect question.parse("What plays {asked}'s part in {asked}?") == :analogy(name, none, name)
      expect question.parse("{asked} is to {asked} as what is to {asked}?")
        == :analogy(name, name, name)
      expect question.parse("What is like {asked}?") == :similar(name)
      expect question.parse("What is in {asked}?") == :recipe(name)
    }
  }
}
