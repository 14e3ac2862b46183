// Adds a cook's lines to a cookbook, all of them or none, and words the report.
import ./card { Card, Flaw }
import ./cookbook { Cookbook, Name }
import ./dish_finder { DishFinder }
import ./ingredient_finder { IngredientFinder }
import ./revision { Change }
import ./wording

pub type Fault = miswritten(Flaw) | repeated(dish: Name) | different(dish: Name)

pub data BadLine { line_number: Size, fault: Fault }

pub BadLine is Shown {
  fn text(self) -> Text {
    reason = match @fault {
      :miswritten(flaw) => flaw.text()
      :repeated(dish) => "You've already given a recipe for {dish}."
      :different(dish) =>
        "The cookbook has a different recipe for {dish}. --replace would change it."
    }

    "line {@line_number}: {reason}"
  }
}

pub type Refusal = no_recipes | bad_lines(List<BadLine>)

data Entry { line_number: Size, card: Card }

// What a cook has written, as far as it can be judged without the cookbook.
pub type Submission { entries: List<Entry>, bad_lines: List<BadLine> }
  claim are_for_different_dishes(@entries)

spec fn are_for_different_dishes(entries: [Entry]) -> Bool {
  every i, entry in entries {
    every j in 0..i { entries[j].card.name != entry.card.name }
  }
}

pub fn Submission.new(lines: [Text]) -> Submission {
  var entries = List<Entry>(), bad_lines = List<BadLine>(), dishes = Set<Text>()
  for i, written in lines {
    invariant every entry in entries { dishes.has(entry.card.name) }

    line_number = i + 1
    line = wording.tidy(written)
    if line.is_empty() or line.starts_with("#") { continue }
    recipe = read_card(line, edit dishes) catch fault {
      bad_lines.push(BadLine { line_number, fault })
      continue
    }

    entries.push(Entry { line_number, card: recipe })
  }

  Submission { entries, bad_lines }
}

// `dishes` has the names on earlier lines, good or bad.
fn read_card(line: Str, edit dishes: Set<Text>) -> Card fails Fault {
  claim every name in old dishes { dishes.has(name) }
  claim if succeeds {
    dishes.has(result.name) and not (old dishes).has(result.name)
  }

  (name, rest) = card.parse_dish(line) catch flaw { fail :miswritten(flaw) }
  if dishes.has(name) { fail :repeated(name) }
  dishes.add(name)
  parts = card.parse_parts(rest) catch flaw { fail :miswritten(flaw) }
  Card { name, parts }
}

data NewIngredient { name: Text, close_to: Text? }

pub type Report {
  new_ingredients: List<NewIngredient>,
  added: Int,
  replaced: Int,
  unchanged: Int,
  size: Size,
}

pub fn Report.has_changes(self) -> Bool { @added > 0 or @replaced > 0 }

// Every line ends with a newline.
pub Report is Shown {
  fn text(self) -> Text {
    var text = ""
    for ingredient in @new_ingredients {
      hint = if ingredient.close_to is some(known) { " (close to {known})" } else { "" }
      text.add("New ingredient: {ingredient.name}{hint}\n")
    }

    text.add("Added {@added.with_commas()}, replaced {@replaced.with_commas()}, ")
    text.add("unchanged {@unchanged.with_commas()}. ")
    text.add("The cookbook has {@size.with_noun("recipe", "recipes")}.\n")
    text
  }
}

// Whether the cook is told of every ingredient in the lines that no dish was using.
spec fn Submission.is_all_told_in(self, told: [NewIngredient], book: Cookbook) -> Bool {
  every entry in @entries {
    every part in entry.card.parts {
      if part is some(name) {
        book.some_dish_uses(name) or any new in told { new.name == name }
      }
    }
  }
}

// Whether no dish uses any of these, none comes twice, and some dish uses each correction.
spec fn are_new_to(told: [NewIngredient], book: Cookbook) -> Bool {
  every i, new in told {
    not book.some_dish_uses(new.name)
      and (every j in 0..i { told[j].name != new.name })
      and (new.close_to is not some(meant) or book.some_dish_uses(meant))
  }
}

// Returns the cookbook as it becomes.
pub fn Submission.add_to(self, take book: Cookbook, may_replace: Bool) -> (Cookbook, Report)
    fails Refusal {
  claim if succeeds { result.0.heading.grew_from(book.heading) }

  // Nothing but --replace loses a recipe, and then only that of a dish that a line names.
  claim if succeeds {
    every dish in 0..book.size {
      result.0.keeps(book, dish)
        or may_replace and any entry in @entries { entry.card.name == book.name(dish) }
    }
  }

  // No recipe is left out: it's written in, or it was there already and is kept.
  claim if succeeds {
    @bad_lines.is_empty() and every entry in @entries {
      any dish: Size {
        revision.has_card(result.0.heading, result.0.cells, dish, entry.card)
          or result.0.keeps(book, dish)
            and entry.card.name == book.name(dish)
            and entry.card.has_parts_of(book, dish)
      }
    }
  }

  claim if succeeds { @is_all_told_in(result.1.new_ingredients, book) }
  claim if succeeds { are_new_to(result.1.new_ingredients, book) }

  changes = @changes_to(book, may_replace)
  old_size = book.size
  new_ingredients = @ingredients_new_to(book)
  revised = revision.revise(book, changes)
  added = revised.size - old_size
  report = Report {
    new_ingredients,
    added,
    replaced: changes.size - added,
    unchanged: @entries.size - changes.size,
    size: revised.size,
  }

  (revised, report)
}

spec fn are_to_different_dishes(changes: [Change]) -> Bool {
  every i, change in changes {
    every j in 0..i { changes[j].dish != change.dish }
  }
}

// Returns a change for each recipe that the book doesn't have already, in the order of the lines.
fn Submission.changes_to(self, book: Cookbook, may_replace: Bool) -> List<Change> fails Refusal {
  claim if succeeds { @bad_lines.is_empty() and are_to_different_dishes(result) }
  claim if succeeds {
    every change in result {
      change.dish >= book.size
        or may_replace and any entry in @entries { entry.card.name == book.name(change.dish) }
    }
  }

  claim if succeeds {
    every entry in @entries {
      (any change in result { change.card == entry.card }) or any dish in 0..book.size {
        entry.card.name == book.name(dish)
          and entry.card.has_parts_of(book, dish)
          and every change in result { change.dish != dish }
      }
    }
  }

  places = DishFinder(book).find_each(book, @entries.map(entry => entry.card.name[..]))
  var changes = List<Change>(), bad_lines = copy @bad_lines, end = book.size
  for i, entry in @entries {
    // Each change so far adds a dish or replaces one that differs, and no line so far is left out.
    invariant every change in changes {
      book.size <= change.dish < end
        or may_replace and any j in 0..i {
          places.get(@entries[j].card.name) == change.dish
            and not @entries[j].card.has_parts_of(book, change.dish)
        }
    }

    invariant not bad_lines.is_empty() or every j in 0..i {
      (any change in changes { change.card == @entries[j].card })
        or places.get(@entries[j].card.name) is some(dish)
          and @entries[j].card.has_parts_of(book, dish)
    }

    if places.get(entry.card.name) is some(dish) {
      if entry.card.is_recipe_of(book, dish) { continue }
      if may_replace {
        changes.push(Change { dish, card: entry.card })
      } else {
        bad_lines.push(BadLine {
          line_number: entry.line_number,
          fault: :different(entry.card.name),
        })
      }
    } else {
      changes.push(Change { dish: end, card: entry.card })
      end += 1
    }
  }

  if not bad_lines.is_empty() { fail :bad_lines(bad_lines.sorted_by(bad => bad.line_number)) }
  if @entries.is_empty() { fail :no_recipes }
  changes
}

// Returns the ingredients that no dish in the book uses, and compares each with those that one
// does.
fn Submission.ingredients_new_to(self, book: Cookbook) -> List<NewIngredient> {
  claim @is_all_told_in(result, book)
  claim are_new_to(result, book)

  in_use = IngredientFinder(book).in_use()
  fresh = @ingredients_besides(in_use.names)
  guesses = in_use.guess_at(fresh)
  List.filled_by(fresh.size, i => NewIngredient { name: fresh[i], close_to: guesses[i] })
}

// Returns each of the other ingredients once, in the order of the lines and then of the roles.
fn Submission.ingredients_besides(self, names: [Str]) -> List<Str> {
  claim every entry in @entries {
    every part in entry.card.parts {
      if part is some(name) { names.has(name) or result.has(name) }
    }
  }

  claim every i, name in result {
    not names.has(name) and every j in 0..i { result[j] != name }
  }

  var seen = Set<Str>.of(names), others = List<Str>()
  for entry in @entries {
    invariant every name in names { seen.has(name) }

    for part in entry.card.parts {
      if part is some(name) and seen.add(name) { others.push(name) }
    }
  }

  others
}
