// By theory, one of five pairs stands about 37.5 sigmas above chance, and one of six or seven
// 31.25.
import sim
import ./addition { Submission }
import ./books { with_lines }
import ./kitchen
import ./plain_typos
import ./renaming
import ./typing { mistype }

fn replies(sage: Oracle, lines: [Text]) -> List<Reply> {
  var delivered = List<Reply>()
  reply_to_each(sage, lines, (i, given) => {
    expect i == delivered.size
    delivered.push(given)
  })

  delivered
}

fn reply(sage: Oracle, line: Str) -> Text fails Unanswerable {
  match replies(sage, [line])[0] {
    :answer(text) => text
    :refusal(reason) => fail reason
  }
}

fn ask(line: Str, recipe_count: Size = 18) -> Text {
  reply(Oracle(kitchen.invent(1, recipe_count)), line)
}

test "what plays basil's part in a trifle" {
  expect ask("What plays basil's part in a trifle?") == """
    In trifle, the part of basil is played by almonds, 33.2σ above chance.
      The role of basil in margherita pizza:
         37.7σ  3115 bits apart  garnish
      The garnish in trifle:
         33.2σ  3340 bits apart  almonds
          2.4σ  4877 bits apart  apple (doubtful)
          2.0σ  4897 bits apart  cardamom (doubtful)

    """
}

test "naming the dish chooses among an ingredient's roles" {
  expect ask("basil is to pesto as what is to trifle").contains("played by sponge")
  expect ask("basil is to ratatouille as what is to trifle").contains("played by vanilla")
}

test "a dish that uses the ingredient is compared with itself" {
  expect ask("what plays basil's part in margherita pizza")
    .contains("role of basil in margherita pizza:")
  expect ask("what plays sherry's part in trifle").contains("role of sherry in trifle:")
}

test "an analogy starts from the ingredient's commonest role" {
  sage = Oracle(kitchen.invent(1, 50_000))
  expect reply(sage, "What plays parmesan's part in trifle?") == """
    In trifle, the part of parmesan is played by almonds, 31.4σ above chance.
      The role of parmesan in caesar salad:
         31.4σ  3429 bits apart  garnish
      The garnish in trifle:
         33.2σ  3340 bits apart  almonds
          2.4σ  4877 bits apart  apple (doubtful)
          2.0σ  4897 bits apart  cardamom (doubtful)

    """

  expect reply(sage, "What plays walnuts's part in pesto?") == """
    In pesto, the part of walnuts is played by pine nuts, 32.3σ above chance.
      The role of walnuts in courgette omelette:
         32.4σ  3377 bits apart  crunch
      The crunch in pesto:
         32.3σ  3385 bits apart  pine nuts
          3.1σ  4844 bits apart  peanuts (doubtful)
          2.4σ  4876 bits apart  coconut (doubtful)

    """

  expect reply(sage, "What plays basil's part in trifle?") == """
    In trifle, the part of basil is played by almonds, 33.2σ above chance.
      The role of basil in margherita pizza:
         37.7σ  3115 bits apart  garnish
      The garnish in trifle:
         33.2σ  3340 bits apart  almonds
          2.4σ  4877 bits apart  apple (doubtful)
          2.0σ  4897 bits apart  cardamom (doubtful)

    """
}

test "an ingredient plays its own part in a dish that has it" {
  sage = Oracle(kitchen.invent(1, 50_000))
  expect reply(sage, "What plays basil's part in pesto?") == """
    In pesto, the part of basil is played by basil, 33.0σ above chance.
      The role of basil in pesto:
         33.0σ  3348 bits apart  base
      The base in pesto:
         33.0σ  3348 bits apart  basil
          2.8σ  4859 bits apart  breadcrumbs (doubtful)
          2.2σ  4886 bits apart  rose (doubtful)

    """

  expect reply(sage, "What plays basil's part in margherita pizza?") == """
    In margherita pizza, the part of basil is played by basil, 37.7σ above chance.
      The role of basil in margherita pizza:
         37.7σ  3115 bits apart  garnish
      The garnish in margherita pizza:
         37.7σ  3115 bits apart  basil
          3.1σ  4842 bits apart  beef (doubtful)
          2.3σ  4885 bits apart  anise (doubtful)

    """

  expect reply(sage, "What plays lemon's part in baklava?") == """
    In baklava, the part of lemon is played by lemon, 31.5σ above chance.
      The role of lemon in baklava:
         31.5σ  3425 bits apart  tang
      The tang in baklava:
         31.5σ  3425 bits apart  lemon
          2.6σ  4870 bits apart  feta (doubtful)
          2.2σ  4889 bits apart  date (doubtful)

    """
}

test "a role that the dish has comes before a commoner one" {
  sage = Oracle(kitchen.invent(1, 50_000))
  expect reply(sage, "What plays basil's part in apple pie?") == """
    In apple pie, the part of basil is played by cinnamon, 37.2σ above chance.
      The role of basil in ratatouille:
         38.2σ  3087 bits apart  seasoning
      The seasoning in apple pie:
         37.2σ  3136 bits apart  cinnamon
          4.2σ  4788 bits apart  honeycomb (doubtful)
          2.6σ  4866 bits apart  cauliflower (doubtful)

    """

  expect reply(sage, "What plays almonds's part in carbonara?") == """
    In carbonara, the part of almonds is played by parmesan, 33.2σ above chance.
      The role of almonds in trifle:
         33.2σ  3340 bits apart  garnish
      The garnish in carbonara:
         39.9σ  3001 bits apart  parmesan
          3.2σ  4839 bits apart  almonds (doubtful)
          2.4σ  4876 bits apart  ganache (doubtful)

    """

  expect reply(sage, "What plays almonds's part in apple pie?") == """
    Doubtful: I find no clear crunch in apple pie. My guess is lemon, 2.9σ above chance.
      The role of almonds in peach pancakes:
         31.3σ  3433 bits apart  crunch
      The crunch in apple pie:
          2.9σ  4851 bits apart  lemon (doubtful)
          2.9σ  4852 bits apart  bread (doubtful)
          2.5σ  4871 bits apart  sausage (doubtful)

    """
}

test "of equally common roles, the one that's played first is taken" {
  sage = Oracle(kitchen.invent(7, 18))
  expect reply(sage, "What plays basil's part in dal?") == """
    In dal, the part of basil is played by coriander, 33.0σ above chance.
      The role of basil in margherita pizza:
         38.0σ  3097 bits apart  garnish
      The garnish in dal:
         33.0σ  3348 bits apart  coriander
          2.5σ  4872 bits apart  kirsch (doubtful)
          2.4σ  4880 bits apart  vanilla (doubtful)

    """

  expect reply(sage, "What plays parmesan's part in trifle?") == """
    In trifle, the part of parmesan is played by almonds, 31.2σ above chance.
      The role of parmesan in caesar salad:
         31.5σ  3425 bits apart  garnish
      The garnish in trifle:
         31.2σ  3439 bits apart  almonds
          2.6σ  4866 bits apart  tartare sauce (doubtful)
          2.2σ  4888 bits apart  cocoa (doubtful)

    """

  expect reply(sage, "What plays cream's part in trifle?") == """
    In trifle, the part of cream is played by sponge, 31.2σ above chance.
      The role of cream in eton mess:
         37.9σ  3105 bits apart  base
      The base in trifle:
         31.2σ  3437 bits apart  sponge
          2.3σ  4885 bits apart  curry powder (doubtful)
          2.0σ  4900 bits apart  tomato sauce (doubtful)

    """

  expect reply(sage, "What plays basil's part in fish and chips?") == """
    In fish and chips, the part of basil is played by potato, 30.6σ above chance.
      The role of basil in pesto:
         32.3σ  3385 bits apart  base
      The base in fish and chips:
         30.6σ  3466 bits apart  potato
          2.0σ  4899 bits apart  tomato sauce (doubtful)
          2.0σ  4900 bits apart  chilli (doubtful)

    """
}

test "a role that the dish lacks gets a doubtful answer" {
  expect ask("What plays croutons' part in a trifle?").lines()[0]
    == "Doubtful: I find no clear crunch in trifle. My guess is stock, 2.5σ above chance."
}

test "a guessed role makes every ingredient doubtful" {
  expect ask("custard is to pesto as what is to dal") == """
    Doubtful: I find no clear part for custard in pesto. My guess is ghee, 2.2σ above chance.
      The role of custard in pesto:
          2.2σ  4887 bits apart  sauce (doubtful)
      The sauce in dal:
         30.2σ  3489 bits apart  ghee (doubtful)
          2.5σ  4874 bits apart  noodles (doubtful)
          2.1σ  4893 bits apart  parsley (doubtful)

    """
}

test "similar dishes" {
  // Just four of the classics have an ingredient in the same role as trifle does.
  expect ask("what is like trifle") == """
    The dish most like trifle is tiramisu, 12.6σ above chance.
         12.6σ  4369 bits apart  tiramisu
         11.8σ  4407 bits apart  apple pie
         10.3σ  4485 bits apart  eton mess
          9.4σ  4528 bits apart  black forest gateau
          1.4σ  4926 bits apart  fish and chips (doubtful)

    """
  expect ask("what is like trifle", 3).lines()[0]
    == "Doubtful: I find nothing much like trifle. My guess is margherita pizza, 0.4σ above chance."
  expect ask("what is like margherita pizza", 1)
    == "The cookbook has no dish but margherita pizza.\n"
}

test "a recipe is read out" {
  expect ask("what is in eton mess")
    == "eton mess: cream (base), strawberry (star), vanilla (seasoning), meringue (crunch), "
      + "mint (garnish)\n"
}

test "a question that can't be answered says why" {
  expect ask("sing me a song") fails :not_understood
  expect ask("what is like trifel") fails :unknown(UnknownName {
    kind: :dish,
    name: "trifel",
    likely_meant: some("trifle"),
  })

  expect ask("what plays basel's part in dal") fails :unknown(UnknownName {
    kind: :ingredient,
    name: "basel",
    likely_meant: some("basil"),
  })

  expect ask("basil is to gravel as what is to dal") fails :unknown(UnknownName {
    kind: :dish,
    name: "gravel",
    likely_meant: none,
  })

  book = kitchen.invent(1, 2)
  heading = cookbook.Heading { ..book.heading, ingredients: book.heading.ingredients + ["tripe"] }
  stocked = Oracle(Cookbook.of(heading, book.cells) else panic("no recipe has changed"))
  expect reply(stocked, "what plays tripe's part in a trifle") fails :unused("tripe")
}

test "any character is one letter, wherever a name is guessed at" (which: u8) {
  // Each is both a dish and an ingredient, and none has a letter that takes an accent.
  names: List<Text> = ["bd", "bdb", "dbbd", "bdbdb", "bdbddd", "ddbdbbdb"]
  lines = List.filled_by(5, i => "{names[i]}: {names[i]} (base), {names[i + 1]} (star)")
  (book, _) = Submission(lines).add_to(Cookbook.blank(1), false)
  strays = "bdøı‘ở\u{301}🍰".char_list()  // These take one to four bytes.
  typed = mistype(names[which % names.size], Sim.below(4), strays)
  if names.has(typed) or typed.is_empty() { return }

  sage = Oracle(book)
  no_dish = UnknownName {
    kind: :dish,
    name: typed,
    likely_meant: plain_typos.likely_meant(typed, names[..5]),
  }

  no_food = UnknownName {
    kind: :ingredient,
    name: typed,
    likely_meant: plain_typos.likely_meant(typed, names),
  }

  expect replies(sage, ["What is in {typed}?", "What plays {typed}'s part in bd?"])
    == [Reply.refusal(:unknown(no_dish)), :refusal(:unknown(no_food))]
  expect renaming.rename(book, typed, "herb") fails :unknown(no_food)
}

test "questions get the same replies together as they do alone" {
  sage = Oracle(kitchen.invent(1, 18))
  lines =
    question.examples + ["what is like trifel", "what?", "what is like dal"] + question.examples
  expect replies(sage, lines) == lines.flat_map(line => replies(sage, [line]))
}

test "analogies that share a census each get their own starting dish, guess or refusal" {
  book = with_lines(kitchen.invent(1, 18), ["trifle: sponge (base), peach (star)"])
  lines: List<Text> = ["basil", "basel", "sherry", "lemon", "lemmon", "peach", "basil"].flat_map(
    food => ["what plays {food}'s part in dal", "{food} is to pesto as what is to dal"]
  )

  sage = Oracle(book)
  together = replies(sage, lines)
  expect together == lines.flat_map(line => replies(sage, [line]))
  expect together[4] == :refusal(:unused("sherry"))
}

test "more replies than are made at once still come in order" {
  sage = Oracle(kitchen.invent(1, 18))
  lines = List.filled_by(replies_at_once + 2, i => "what is in {sage.book.name(i % 18)}")
  expect replies(sage, lines)
    == List.filled_by(lines.size, i => Reply.answer("{sage.book.describe(i % 18)}\n"))
}

test "at every distance, the figure that's printed agrees with the word doubtful" {
  for distance in 0..=10_000 {
    tenths = (5000 - distance).floor_div(5)
    figure = "{if tenths < 0 { "-" } else { "" }}{tenths.abs() / 10}.{tenths.abs() % 10}σ"
    found = Match { index: 0, distance }
    expect above_chance(found) == "{figure} above chance"
    expect row("dal", found, found.is_doubtful()).words().list().join(" ")
      == "{figure} {distance} bits apart dal{if tenths < 60 { " (doubtful)" } else { "" }}"
  }
}
