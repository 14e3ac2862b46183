// By theory, one of five pairs stands about 37.5 sigmas above chance, and one of six or seven
// 31.25.
import ./kitchen

fn replies(sage: Oracle, lines: [Text]) -> List<Reply> {
  var delivered = List<Reply>()
  reply_to_each(sage, lines, (i, given) => {
    expect i == delivered.size
    delivered.push(given)
  })

  delivered
}

fn reply(sage: Oracle, line: Str) -> Text fails Unanswerable {
  match replies(sage, [line])[0] {
    :answer(text) => text
    :refusal(reason) => fail reason
  }
}

fn ask(line: Str, recipe_count: Size = 18) -> Text {
  reply(Oracle(kitchen.invent(1, recipe_count)), line)
}

test "what plays basil's part in a trifle" {
  expect ask("What plays basil's part in a trifle?") == """
    In trifle, the part of basil is played by almonds, 33.2σ above chance.
      The role of basil in margherita pizza:
         37.7σ  3115 bits apart  garnish
      The garnish in trifle:
         33.2σ  3340 bits apart  almonds
          2.4σ  4877 bits apart  apple (doubtful)
          2.0σ  4897 bits apart  cardamom (doubtful)

    """
}

test "naming the dish chooses among an ingredient's roles" {
  expect ask("basil is to pesto as what is to trifle").contains("played by sponge")
  expect ask("basil is to ratatouille as what is to trifle").contains("played by vanilla")
}

test "a dish is only compared with itself if no other uses the ingredient" {
  expect ask("what plays basil's part in margherita pizza").contains("role of basil in pesto:")
  expect ask("what plays sherry's part in trifle").contains("role of sherry in trifle:")
}

test "a role that the dish lacks gets a doubtful answer" {
  expect ask("What plays croutons' part in a trifle?").lines()[0]
    == "Doubtful: I find no clear crunch in trifle. My guess is stock, 2.5σ above chance."
}

test "a guessed role makes every ingredient doubtful" {
  expect ask("custard is to pesto as what is to dal") == """
    Doubtful: I find no clear part for custard in pesto. My guess is ghee, 2.2σ above chance.
      The role of custard in pesto:
          2.2σ  4887 bits apart  sauce (doubtful)
      The sauce in dal:
         30.2σ  3489 bits apart  ghee (doubtful)
          2.5σ  4874 bits apart  noodles (doubtful)
          2.1σ  4893 bits apart  parsley (doubtful)

    """
}

test "similar dishes" {
  // Just four of the classics have an ingredient in the same role as trifle does.
  expect ask("what is like trifle") == """
    The dish most like trifle is tiramisu, 12.6σ above chance.
         12.6σ  4369 bits apart  tiramisu
         11.8σ  4407 bits apart  apple pie
         10.3σ  4485 bits apart  eton mess
          9.4σ  4528 bits apart  black forest gateau
          1.4σ  4926 bits apart  fish and chips (doubtful)

    """
  expect ask("what is like trifle", 3).lines()[0]
    == "Doubtful: I find nothing much like trifle. My guess is margherita pizza, 0.4σ above chance."
  expect ask("what is like margherita pizza", 1)
    == "The cookbook has no dish but margherita pizza.\n"
}

test "a recipe is read out" {
  expect ask("what is in eton mess")
    == "eton mess: cream (base), strawberry (star), vanilla (seasoning), meringue (crunch), "
      + "mint (garnish)\n"
}

test "a question that can't be answered says why" {
  expect ask("sing me a song") fails :not_understood
  expect ask("what is like trifel") fails :unknown(:dish, "trifel", some("trifle"))
  expect ask("what plays basel's part in dal") fails :unknown(:ingredient, "basel", some("basil"))
  expect ask("basil is to gravel as what is to dal") fails :unknown(:dish, "gravel", none)

  book = kitchen.invent(1, 2)
  heading = cookbook.Heading { ..book.heading, ingredients: book.heading.ingredients + ["tripe"] }
  stocked = Oracle(Cookbook.of(heading, book.cells) else panic("no recipe has changed"))
  expect reply(stocked, "what plays tripe's part in a trifle") fails :unused("tripe")
}

test "questions get the same replies together as they do alone" {
  sage = Oracle(kitchen.invent(1, 18))
  lines =
    question.examples + ["what is like trifel", "what?", "what is like dal"] + question.examples
  expect replies(sage, lines) == lines.flat_map(line => replies(sage, [line]))
}

test "more replies than are made at once still come in order" {
  sage = Oracle(kitchen.invent(1, 18))
  lines = List.filled_by(replies_at_once + 2, i => "what is in {sage.book.name(i % 18)}")
  expect replies(sage, lines)
    == List.filled_by(lines.size, i => Reply.answer("{sage.book.describe(i % 18)}\n"))
}

test "at every distance, the figure that's printed agrees with the word doubtful" {
  for distance in 0..=10_000 {
    tenths = (5000 - distance).floor_div(5)
    figure = "{if tenths < 0 { "-" } else { "" }}{tenths.abs() / 10}.{tenths.abs() % 10}σ"
    found = Match { index: 0, distance }
    expect above_chance(found) == "{figure} above chance"
    expect row("dal", found, found.is_doubtful()).words().list().join(" ")
      == "{figure} {distance} bits apart dal{if tenths < 60 { " (doubtful)" } else { "" }}"
  }
}
