// Puts questions to the oracle, and words its replies.
import parallel
import printf
import ./census { Census }
import ./cookbook { Cookbook, Role }
import ./dish_finder { Lookup }
import ./oracle { Oracle }
import ./question { Question }
import ./ranking { Match }
import ./typos { Typed }

const stand_ins_shown = 3
const similar_shown = 5
const replies_at_once = 512

pub type Unanswerable =
  | not_understood
  | unknown(kind: NameKind, name: Text, likely_meant: Text?)
  | unused(ingredient: Text)

pub type NameKind = ingredient | dish

pub Unanswerable is Shown {
  fn text(self) -> Text {
    match self {
      :not_understood => "I don't follow. Ask in one of these ways:\n{example_lines()}"
      :unknown(kind, name, likely_meant) => {
        hint = if likely_meant is some(meant) { " Did you mean {meant}?" } else { "" }
        "The cookbook has no {kind.name} called \"{printf.replace_control_chars(name)}\".{hint}"
      }
      :unused(ingredient) => "No dish in the cookbook uses {ingredient}."
    }
  }
}

pub fn example_lines() -> Text { question.examples.map(example => "  {example}").join("\n") }

// An answer ends with a newline.
pub type Reply = answer(Text) | refusal(Unanswerable)

// What has to be looked for all through the book. That's done once for all the questions in hand.
// There's a census only if some analogy names no dish to start from, or an unknown ingredient.
type Research { dishes: Map<Text, Lookup>, similar: Map<Size, List<Match>>, census: Census? }

fn Research.new(sage: Oracle, questions: [Question?]) -> Research {
  claim every dish, found in result.similar { sage.are_likest(found, dish, 5) }
  claim if result.census is some(census) { census.is_of(sage.book) }

  var names = List<Str>(), liked = Set<Size>()
  for asked in questions {
    match asked {
      some(:analogy(_, some(source), target)) => names.extend([source[..], target[..]])
      some(:analogy(_, none, name) | :similar(name) | :recipe(name)) => names.push(name)
      none => {}
    }
  }

  dishes = sage.finder.look_up(sage.book, names)
  for asked in questions {
    if asked is some(:similar(name)) and dishes.get(name) is some(:found(dish)) { liked.add(dish) }
  }

  var similar = Map<Size, List<Match>>()
  liked_dishes = liked.keys()
  for i, found in sage.similar(liked_dishes, similar_shown) { similar[liked_dishes[i]] = found }

  needs_census = questions.any(asked => {
    asked is some(:analogy(name, source, _))
      and (source is none or sage.book.find_ingredient(name) is none)
  })

  Research { dishes, similar, census: if needs_census { Census(sage.book) } else { none } }
}

fn Research.taken_census(self) -> read Census {
  @census else panic("it was taken for this question")
}

fn Research.dish(self, name: Str) -> Size fails Unanswerable {
  match @dishes.get(name) else panic("every name was looked up") {
    :found(dish) => dish
    :missing(likely_meant) => fail :unknown(:dish, name, likely_meant)
  }
}

// Passes each line's position and reply to `deliver`, in order. No reply depends on what else is
// asked.
pub fn reply_to_each<E>(sage: Oracle, lines: [Text], deliver: fn(Size, Reply) fails E) {
  questions = parallel.map(lines, line => question.parse(line))
  research = Research(sage, questions)
  for first in 0..questions.size by replies_at_once {
    replies = parallel.map(questions[first..].first_items(replies_at_once), asked => {
      Reply.answer(answer(sage, research, asked)) catch reason { Reply.refusal(reason) }
    })

    for i, reply in replies { deliver(first + i, reply) }
  }
}

fn answer(sage: Oracle, research: Research, asked: Question?) -> Text fails Unanswerable {
  // No ingredient is offered as a correction unless a dish uses it.
  claim if research.census is not some(census) or census.is_of(sage.book) {
    if fails :unknown(:ingredient, _, some(meant)) { sage.book.some_dish_uses(meant) }
  }

  match asked else fail :not_understood {
    :analogy(ingredient_name, source_name, target_name) => {
      ingredient = sage.book.find_ingredient(ingredient_name)
        else fail unknown_ingredient(sage.book, research.taken_census(), ingredient_name)
      target = research.dish(target_name)
      source = if source_name is some(name) {
        research.dish(name)
      } else {
        research.taken_census().starting_dish(sage.book, ingredient, target)
          else fail :unused(ingredient_name)
      }

      analogy_reply(sage, ingredient, source, target)
    }
    :similar(name) => {
      dish = research.dish(name)
      similar_reply(sage.book, dish, research.similar.get(dish) else panic("it was searched for"))
    }
    :recipe(name) => "{sage.book.describe(research.dish(name))}\n"
  }
}

pub fn unknown_ingredient(book: Cookbook, census: Census, name: Str) -> Unanswerable {
  :unknown(:ingredient, name, typos.likely_meant(Typed(name), census.ingredients_in_use(book)))
}

fn analogy_reply(sage: Oracle, ingredient: Size, source: Size, target: Size) -> Text {
  // It's called doubtful just when the role or the best ingredient is a weak match.
  spec steps = sage.analogy(ingredient, source, target, stand_ins_shown)
  claim if steps.stand_ins.first() is some(best) {
    result.starts_with("Doubtful") == (steps.role.distance > 4700 or best.distance > 4700)
  }

  analogy = sage.analogy(ingredient, source, target, stand_ins_shown)
  asked_name = sage.book.ingredient(ingredient)
  source_name = sage.book.name(source)
  target_name = sage.book.name(target)
  role_name = Role.all[analogy.role.index].name
  best = analogy.stand_ins[0]
  weakest = analogy.weakest_step(best)
  verdict = "{sage.book.ingredient(best.index)}, {above_chance(weakest)}."

  var text = if not weakest.is_doubtful() {
    "In {target_name}, the part of {asked_name} is played by {verdict}\n"
  } else if analogy.role.is_doubtful() {
    "Doubtful: I find no clear part for {asked_name} in {source_name}. My guess is {verdict}\n"
  } else {
    "Doubtful: I find no clear {role_name} in {target_name}. My guess is {verdict}\n"
  }

  text.add("  The role of {asked_name} in {source_name}:\n")
  text.add(row(role_name, analogy.role, analogy.role.is_doubtful()))
  text.add("  The {role_name} in {target_name}:\n")
  for stand_in in analogy.stand_ins {
    is_doubtful = analogy.weakest_step(stand_in).is_doubtful()
    text.add(row(sage.book.ingredient(stand_in.index), stand_in, is_doubtful))
  }

  text
}

fn similar_reply(book: Cookbook, dish: Size, found: [Match]) -> Text {
  claim result.starts_with("Doubtful") == (found.size > 0 and found[0].distance > 4700)

  name = book.name(dish)
  best = found.first() else return "The cookbook has no dish but {name}.\n"
  verdict = "{book.name(best.index)}, {above_chance(best)}."

  var text = if best.is_doubtful() {
    "Doubtful: I find nothing much like {name}. My guess is {verdict}\n"
  } else {
    "The dish most like {name} is {verdict}\n"
  }

  for other in found {
    text.add(row(book.name(other.index), other, other.is_doubtful()))
  }

  text
}

fn above_chance(found: Match) -> Text { "{found.sigmas().to_fixed(1)}σ above chance" }

fn row(name: Str, found: Match, is_doubtful: Bool) -> Text {
  sigmas = found.sigmas().to_fixed(1).pad_start(5)
  distance = "{found.distance}".pad_start(4)
  "    {sigmas}σ  {distance} bits apart  {name}{if is_doubtful { " (doubtful)" } else { "" }}\n"
}
