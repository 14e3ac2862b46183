import ./books { listing }
import ./cookbook { Role }
import ./kitchen
import ./plain_typos

// Returns the numbers of the lines that are refused.
fn refused_lines(book: Cookbook, lines: [Text], may_replace: Bool) -> List<Size> {
  _ = Submission(lines).add_to(book, may_replace) catch refusal {
    :bad_lines(bad_lines) = refusal else panic("there are recipes")
    return bad_lines.map(bad => bad.line_number)
  }

  []
}

test "every bad line is reported in order, counting those that are skipped" {
  lines: List<Text> = [
    "# Sunday",
    "trifle: fig (base), ham (star)",
    " \u{a0}",
    "pie: fig (base)",
    "toast: bread (base), ham (star)",
    "The Pie: fig (base), ham (star)",
    "  # Monday",
    "toast: bread (base), ham (star)",
  ]

  expect refused_lines(kitchen.invent(1, 2), lines, false) == [2, 4, 6, 8]
  expect refused_lines(kitchen.invent(1, 2), lines, true) == [4, 6, 8]
}

test "input with no recipes is refused" {
  lines: List<Text> = ["", "# nothing"]
  expect Submission(lines[..each(0..=2)]).add_to(kitchen.invent(1, 2), false) fails :no_recipes
}

test "a new ingredient is only close to one that a dish was using" {
  lines: List<Text> = ["pie: basel (garnish), plums (base)", "tart: plum (base), basel (star)"]
  expect Submission(lines).add_to(kitchen.invent(1, 2), false).1.text() == """
    New ingredient: plums
    New ingredient: basel (close to basil)
    New ingredient: plum
    Added 2, replaced 0, unchanged 0. The cookbook has 4 recipes.

    """
}

test "the report's counts have commas" {
  report = Report {
    new_ingredients: [],
    added: 50_000,
    replaced: 1204,
    unchanged: 1000,
    size: 52_204,
  }

  expect report.text()
    == "Added 50,000, replaced 1,204, unchanged 1,000. The cookbook has 52,204 recipes.\n"
}

test "a cookbook's listing makes a copy of it, with the same vectors" (count: u8) {
  book = kitchen.invent(1, 1 + count % 60)
  (copied, _) = Submission(listing(book)).add_to(Cookbook.blank(1), false)
  expect listing(copied) == listing(book) and copied.heading.ingredients == book.heading.ingredients
}

// A line, which chooses among few dishes and recipes, so that they often meet.
data Drawn { dish: u8, recipe: u8 }

const foods: List<Name> = ["basil", "basel", "fig", "figs", "ham", "sponge", "tripe", "rye"]

fn Drawn.parts(self) -> List<(Name, Role)> {
  k = Int(@recipe % 6)
  List.filled_by(2 + k, i => (foods[(3 * k + i) % foods.size], Role.all[5 - k + i]))
}

// The model applies NOTES.md's rules for adding to the lines that `list` prints.
test "any runs do what they would to a plain list of lines" (
  runs: List<(Drawn, Drawn?, Drawn?, Bool)>,
) {
  var book = kitchen.invent(7, 20)
  dishes: List<Text> = ["trifle", book.name(18), book.name(19), "pie", "omelette", "dal 2", "lad"]
  var model = listing(book), known = copy book.heading.ingredients
  for (first, second, third, may_replace) in runs.first_items(8) {
    var next = copy model, stocked = copy known, lines = List<Text>(), bad = List<Size>()
    var printed = "", told = List<Name>(), replaced = 0, unchanged = 0
    in_use = known.filter(food => model.any(line => line.replace(":", ",").contains(", {food} (")))
    for i, drawn in [some(first), second, third].filter_map(line => line) {
      start = "{dishes[drawn.dish % dishes.size]}: "
      line = start + drawn.parts().map(((food, role)) => "{food} ({role.name})").join(", ")
      is_repeated = lines.any(earlier => earlier.starts_with(start))
      lines.push(line)
      match model.find_where(listed => listed.starts_with(start)) {
        _ if is_repeated => bad.push(i + 1)
        none => next.push(line)
        some(at) if model[at] == line => unchanged += 1
        some(at) if may_replace => {
          next[at] = line
          replaced += 1
        }
        some(_) => bad.push(i + 1)
      }

      for (food, _) in drawn.parts() {
        stocked.push_unique(food)
        if in_use.has(food) or told.has(food) { continue }
        told.push(food)
        meant = plain_typos.likely_meant(food, in_use)
        printed.add("New ingredient: {food}{meant.map(name => " (close to {name})") else ""}\n")
      }
    }

    expect refused_lines(book, lines, may_replace) == bad
    if not bad.is_empty() { continue }

    (revised, report) = Submission(lines).add_to(book, may_replace)
    expect report.text()
      == printed
        + "Added {next.size - model.size}, replaced {replaced}, "
        + "unchanged {unchanged}. The cookbook has {next.size} recipes.\n"
    expect report.has_changes() == (next != model)
    expect listing(revised) == next and revised.heading.ingredients == stocked
    book = revised
    model = next
    known = stocked
  }
}
