// Puts a question to the oracle, and words its reply.
import printf
import ./cookbook { Cookbook, Role }
import ./oracle { Oracle }
import ./question
import ./ranking { Match }
import ./typos

const stand_ins_shown = 3
const similar_shown = 5

pub type Unanswerable =
  | not_understood
  | unknown(kind: NameKind, name: Text, likely_meant: Text?)
  | unused(ingredient: Text)

pub type NameKind = ingredient | dish

pub Unanswerable is Shown {
  fn text(self) -> Text {
    match self {
      :not_understood => "I don't follow. Ask in one of these ways:\n{example_lines()}"
      :unknown(kind, name, likely_meant) => {
        hint = if likely_meant is some(meant) { " Did you mean {meant}?" } else { "" }
        "The cookbook has no {kind.name} called \"{printf.replace_control_chars(name)}\".{hint}"
      }
      :unused(ingredient) => "No dish in the cookbook uses {ingredient}."
    }
  }
}

pub fn example_lines() -> Text { question.examples.map(example => "  {example}").join("\n") }

// Returns the reply to a line, which ends with a newline.
pub fn reply(sage: Oracle, line: Str) -> Text fails Unanswerable {
  asked = question.parse(line) else fail :not_understood
  match asked {
    :analogy(ingredient_name, source_name, target_name) => {
      ingredient = find_ingredient(sage.book, ingredient_name)
      target = find_dish(sage.book, target_name)
      source = if source_name is some(name) {
        find_dish(sage.book, name)
      } else {
        sage.book.dish_using(ingredient, avoiding: target) else fail :unused(ingredient_name)
      }

      analogy_reply(sage, ingredient, source, target)
    }
    :similar(name) => similar_reply(sage, find_dish(sage.book, name))
    :recipe(name) => "{sage.book.describe(find_dish(sage.book, name))}\n"
  }
}

fn find_ingredient(book: Cookbook, name: Str) -> Size {
  book.heading.ingredients.find_where(known => known == name)
    else fail unknown(:ingredient, name, book.heading.ingredients.map(known => known[..]))
}

fn find_dish(book: Cookbook, name: Str) -> Size {
  for dish in 0..book.size {
    if book.name(dish) == name { return dish }
  }

  names = List.filled_by(book.size, dish => book.name(dish))
  fail unknown(:dish, name, names.map(known => known[..]))
}

fn unknown(kind: NameKind, name: Str, known: [Str]) -> Unanswerable {
  :unknown(kind, name, typos.likely_meant(name, known))
}

fn analogy_reply(sage: Oracle, ingredient: Size, source: Size, target: Size) -> Text {
  analogy = sage.analogy(ingredient, source, target, stand_ins_shown)
  asked_name = sage.book.ingredient(ingredient)
  source_name = sage.book.name(source)
  target_name = sage.book.name(target)
  role_name = Role.all[analogy.role.index].name
  best = analogy.stand_ins[0]
  weakest = analogy.weakest_step(best)
  verdict = "{sage.book.ingredient(best.index)}, {above_chance(weakest)}."

  var text = if not weakest.is_doubtful() {
    "In {target_name}, the part of {asked_name} is played by {verdict}\n"
  } else if analogy.role.is_doubtful() {
    "Doubtful: I find no clear part for {asked_name} in {source_name}. My guess is {verdict}\n"
  } else {
    "Doubtful: I find no clear {role_name} in {target_name}. My guess is {verdict}\n"
  }

  text.add("  The role of {asked_name} in {source_name}:\n")
  text.add(row(role_name, analogy.role, analogy.role.is_doubtful()))
  text.add("  The {role_name} in {target_name}:\n")
  for stand_in in analogy.stand_ins {
    is_doubtful = analogy.weakest_step(stand_in).is_doubtful()
    text.add(row(sage.book.ingredient(stand_in.index), stand_in, is_doubtful))
  }

  text
}

fn similar_reply(sage: Oracle, dish: Size) -> Text {
  name = sage.book.name(dish)
  found = sage.similar(dish, similar_shown)
  best = found.first() else return "The cookbook has no dish but {name}.\n"
  verdict = "{sage.book.name(best.index)}, {above_chance(best)}."

  var text = if best.is_doubtful() {
    "Doubtful: I find nothing much like {name}. My guess is {verdict}\n"
  } else {
    "The dish most like {name} is {verdict}\n"
  }

  for other in found {
    text.add(row(sage.book.name(other.index), other, other.is_doubtful()))
  }

  text
}

fn above_chance(found: Match) -> Text { "{found.sigmas().to_fixed(1)}σ above chance" }

fn row(name: Str, found: Match, is_doubtful: Bool) -> Text {
  sigmas = found.sigmas().to_fixed(1).pad_start(5)
  distance = "{found.distance}".pad_start(4)
  "    {sigmas}σ  {distance} bits apart  {name}{if is_doubtful { " (doubtful)" } else { "" }}\n"
}
