// Puts questions to the oracle, and words its replies.
import parallel
import ./cookbook { Cookbook, Role }
import ./ingredient_finder { IngredientFinder }
import ./lookup { Lookup, NameKind, UnknownName }
import ./oracle { Oracle }
import ./question { Question }
import ./ranking { Match }

const stand_ins_shown = 3
const similar_shown = 5
const replies_at_once = 512

pub type Unanswerable = not_understood | unknown(UnknownName) | unused(ingredient: Text)

pub Unanswerable is Shown {
  fn text(self) -> Text {
    match self {
      :not_understood => "I don't follow. Ask in one of these ways:\n{example_lines()}"
      :unknown(name) => name.text()
      :unused(ingredient) => "No dish in the cookbook uses {ingredient}."
    }
  }
}

pub fn example_lines() -> Text { question.examples.map(example => "  {example}").join("\n") }

// An answer ends with a newline.
pub type Reply = answer(Text) | refusal(Unanswerable)

// A question as far as it can be settled without the vectors.
type Request =
  | analogy(ingredient: Size, source: Size, target: Size)
  | similar(dish: Size)
  | recipe(dish: Size)
  | refused(Unanswerable)

// A question whose names have been looked up. An open analogy still needs a dish to start from.
type Draft = settled(Request) | open_analogy(ingredient: Size, target: Size)

// Passes each line's position and reply to `deliver`, in order. No reply depends on what else is
// asked, but whatever has to be looked for all through the book is done once for all the lines.
pub fn reply_to_each<E>(sage: Oracle, lines: [Text], deliver: fn(Size, Reply) fails E) {
  requests = requests_for(sage, lines)
  similar = find_similar(sage, requests)
  for first in 0..requests.size by replies_at_once {
    replies = parallel.map(requests[first..].first_items(replies_at_once), request => {
      reply_to(sage, similar, request)
    })

    for i, reply in replies { deliver(first + i, reply) }
  }
}

fn requests_for(sage: Oracle, lines: [Text]) -> List<Request> {
  // No ingredient is offered as a correction unless a dish uses it.
  claim every request in result {
    if request
        is :refused(:unknown(UnknownName { kind: :ingredient, likely_meant: some(meant), .. })) {
      sage.book.some_dish_uses(meant)
    }
  }

  var finder = IngredientFinder(sage.book)
  drafts = drafts_for(sage, lines, edit finder)
  settle(drafts, edit finder)
}

fn drafts_for(sage: Oracle, lines: [Text], edit finder: IngredientFinder) -> List<Draft> {
  questions = parallel.map(lines, line => question.parse(line))
  var dish_names = List<Str>(), ingredient_names = List<Str>()
  for asked in questions {
    match asked else continue {
      :analogy(ingredient, source, target) => {
        ingredient_names.push(ingredient)
        if source is some(name) { dish_names.push(name) }
        dish_names.push(target)
      }
      :similar(name) | :recipe(name) => dish_names.push(name)
    }
  }

  dishes = sage.finder.look_up(sage.book, dish_names)
  ingredients = finder.look_up(ingredient_names)
  parallel.map(questions, asked => {
    draft_for(asked, dishes, ingredients) catch reason { Draft.settled(:refused(reason)) }
  })
}

fn draft_for(asked: Question?, dishes: Map<Text, Lookup>, ingredients: Map<Text, Lookup>) -> Draft
    fails Unanswerable {
  match asked else fail :not_understood {
    :analogy(ingredient_name, source_name, target_name) => {
      ingredient = position_of(:ingredient, ingredient_name, ingredients)
      target = position_of(:dish, target_name, dishes)
      name = source_name else return :open_analogy(ingredient, target)
      :settled(:analogy(ingredient, position_of(:dish, name, dishes), target))
    }
    :similar(name) => :settled(:similar(position_of(:dish, name, dishes)))
    :recipe(name) => :settled(:recipe(position_of(:dish, name, dishes)))
  }
}

fn position_of(kind: NameKind, name: Str, lookups: Map<Text, Lookup>) -> Size fails Unanswerable {
  match lookups.get(name) else panic("every name was looked up") {
    :found(position) => position
    :missing(likely_meant) => fail :unknown(UnknownName { kind, name, likely_meant })
  }
}

// Chooses a dish for each open analogy to start from.
fn settle(take drafts: List<Draft>, edit finder: IngredientFinder) -> List<Request> {
  var open = List<(Size, Size)>()
  for draft in drafts {
    if draft is :open_analogy(ingredient, target) { open.push((ingredient, target)) }
  }

  sources = finder.starting_dishes(open)

  var requests = List<Request>(), next = 0
  requests.reserve(drafts.size)
  for draft in take drafts {
    requests.push(match take draft {
      :settled(request) => request
      :open_analogy(ingredient, target) => {
        next += 1
        if sources[next - 1] is some(source) {
          :analogy(ingredient, source, target)
        } else {
          :refused(:unused(finder.book.ingredient(ingredient)))
        }
      }
    })
  }

  requests
}

// Returns the nearest dishes to each one that a request asks about.
fn find_similar(sage: Oracle, requests: [Request]) -> Map<Size, List<Match>> {
  claim every dish, found in result { sage.are_likest(found, dish, 5) }

  var liked = Set<Size>()
  for request in requests {
    if request is :similar(dish) { liked.add(dish) }
  }

  var similar = Map<Size, List<Match>>()
  dishes = liked.keys()
  for i, found in sage.similar(dishes, similar_shown) { similar[dishes[i]] = found }
  similar
}

fn reply_to(sage: Oracle, similar: Map<Size, List<Match>>, request: Request) -> Reply {
  match request {
    :analogy(ingredient, source, target) => :answer(analogy_reply(sage, ingredient, source, target))
    :similar(dish) => {
      :answer(similar_reply(sage.book, dish, similar.get(dish) else panic("it was searched for")))
    }
    :recipe(dish) => :answer("{sage.book.describe(dish)}\n")
    :refused(reason) => :refusal(reason)
  }
}

fn analogy_reply(sage: Oracle, ingredient: Size, source: Size, target: Size) -> Text {
  // It's called doubtful just when the role or the best ingredient is a weak match.
  spec steps = sage.analogy(ingredient, source, target, stand_ins_shown)
  claim if steps.stand_ins.first() is some(best) {
    result.starts_with("Doubtful") == (steps.role.distance > 4700 or best.distance > 4700)
  }

  analogy = sage.analogy(ingredient, source, target, stand_ins_shown)
  asked_name = sage.book.ingredient(ingredient)
  source_name = sage.book.name(source)
  target_name = sage.book.name(target)
  role_name = Role.all[analogy.role.index].name
  best = analogy.stand_ins[0]
  weakest = analogy.weakest_step(best)
  verdict = "{sage.book.ingredient(best.index)}, {above_chance(weakest)}."

  var text = if not weakest.is_doubtful() {
    "In {target_name}, the part of {asked_name} is played by {verdict}\n"
  } else if analogy.role.is_doubtful() {
    "Doubtful: I find no clear part for {asked_name} in {source_name}. My guess is {verdict}\n"
  } else {
    "Doubtful: I find no clear {role_name} in {target_name}. My guess is {verdict}\n"
  }

  text.add("  The role of {asked_name} in {source_name}:\n")
  text.add(row(role_name, analogy.role, analogy.role.is_doubtful()))
  text.add("  The {role_name} in {target_name}:\n")
  for stand_in in analogy.stand_ins {
    is_doubtful = analogy.weakest_step(stand_in).is_doubtful()
    text.add(row(sage.book.ingredient(stand_in.index), stand_in, is_doubtful))
  }

  text
}

fn similar_reply(book: Cookbook, dish: Size, found: [Match]) -> Text {
  claim result.starts_with("Doubtful") == (found.size > 0 and found[0].distance > 4700)

  name = book.name(dish)
  best = found.first() else return "The cookbook has no dish but {name}.\n"
  verdict = "{book.name(best.index)}, {above_chance(best)}."

  var text = if best.is_doubtful() {
    "Doubtful: I find nothing much like {name}. My guess is {verdict}\n"
  } else {
    "The dish most like {name} is {verdict}\n"
  }

  for other in found {
    text.add(row(book.name(other.index), other, other.is_doubtful()))
  }

  text
}

fn above_chance(found: Match) -> Text { "{found.sigmas().to_fixed(1)}σ above chance" }

fn row(name: Str, found: Match, is_doubtful: Bool) -> Text {
  sigmas = found.sigmas().to_fixed(1).pad_start(5)
  distance = "{found.distance}".pad_start(4)
  "    {sigmas}σ  {distance} bits apart  {name}{if is_doubtful { " (doubtful)" } else { "" }}\n"
}
