// `rename`, run on a simulated machine.
import file_details
import server/scenarios {
  CommandResult, check_all_or_nothing, check_concurrent, run_command, write_file,
}
import ./books { in_first_format }
import ./main { with_no_files }
import ./plain_kitchen
import ./scenes {
  GivenFile, output_of, refusal_of, run_without_change, toast, with_book, with_mended_book,
}

test "a cook renames ingredients, and asks about them by the new names" with scenarios {
  with_no_files(() => {
    expect output_of("invent my.book --recipes 60 --seed 7")
      == "Saved 60 recipes made from 151 ingredients.\n"
    cocktail =
      "prawn cocktail: lettuce (base), prawn (star), mayonnaise (sauce), paprika (seasoning)"
    expect output_of("add my.book", cocktail)
      == "Added 1, replaced 0, unchanged 0. The cookbook has 61 recipes.\n"

    expect output_of("rename my.book 'The Prawn' SHRIMP")
      == "Renamed prawn to shrimp in 3 recipes.\n"
    expect output_of("rename my.book apple 'Bramley  Apple'")
      == "Renamed apple to bramley apple in 3 recipes.\n"
    expect output_of("rename my.book almonds 'flaked almonds'")
      == "Renamed almonds to flaked almonds in 7 recipes.\n"
    expect run_command("rename my.book corriander cilantro") == CommandResult {
      exit_code: 1,
      stderr: "oracle: The cookbook has no ingredient called \"corriander\". Did you mean coriander?\n",
    }

    expect run_command("rename my.book shrimp cod") == CommandResult {
      exit_code: 1,
      stderr: "oracle: The cookbook already has an ingredient called cod.\n",
    }

    questions = """
      What is in shrimp omelette?
      What is in prawn cocktail?
      What is in apple pie?
      What is in bramley apple crumble?
      What is in damson pudding with flaked almonds?
      What is in damson pudding?
      What plays shrimp's part in apple pie?
      What is like prawn cocktail?
      What is in prawn omelette?
      What plays prawn's part in a trifle?
      """

    asked = run_command("ask --book my.book", questions)
    expect asked.exit_code == 1
    expect asked.stderr.lines() == [
      "oracle: line 9: The cookbook has no dish called \"prawn omelette\".",
      "oracle: line 10: The cookbook has no ingredient called \"prawn\".",
    ]

    expect asked.stdout == """
      shrimp omelette: egg (base), shrimp (star), olive oil (sauce), saffron (seasoning), lime (tang), radish (crunch)
      prawn cocktail: lettuce (base), shrimp (star), mayonnaise (sauce), paprika (seasoning)
      apple pie: shortcrust (base), bramley apple (star), custard (sauce), cinnamon (seasoning), lemon (tang)
      bramley apple crumble: oats (base), bramley apple (star), clove (seasoning), passion fruit (tang), granola (crunch)
      damson pudding with flaked almonds: bread (base), damson (star), honey (sauce), flaked almonds (garnish)
      damson pudding: bread (base), damson (star), ganache (sauce), lavender (seasoning), orange (tang), flaked almonds (crunch), mint (garnish)
      In apple pie, the part of shrimp is played by bramley apple, 31.8σ above chance.
        The role of shrimp in pad thai:
           31.8σ  3408 bits apart  star
        The star in apple pie:
           37.3σ  3132 bits apart  bramley apple
            2.2σ  4888 bits apart  clove (doubtful)
            2.1σ  4894 bits apart  fennel (doubtful)
      The dish most like prawn cocktail is caesar salad, 25.5σ above chance.
           25.5σ  3721 bits apart  caesar salad
           12.3σ  4384 bits apart  shrimp omelette
           11.5σ  4424 bits apart  mushroom salad
           10.7σ  4462 bits apart  pad thai
            9.9σ  4501 bits apart  fennel flatbread

      """
  })
}

test "add and suggestions know a renamed ingredient only by its new name" with scenarios {
  with_book(() => {
    _ = output_of("rename book coriander cilantro")
    expect run_command("rename book cilantra x").stderr.ends_with("Did you mean cilantro?\n")
    expect not run_command("ask -b book what plays corriander\\'s part in dal").stderr
      .contains("mean")
    expect output_of("add book", "salsa: cilantro (base), cilantra (star), coriander (sauce)")
      == """
        New ingredient: cilantra (close to cilantro)
        New ingredient: coriander
        Added 1, replaced 0, unchanged 0. The cookbook has 31 recipes.

        """
  })
}

test "a word that no recipe has doesn't block a rename" with scenarios {
  with_mended_book(() => {
    expect run_command("rename my.book prawn shrimp")
      == CommandResult { stdout: "Renamed prawn to shrimp in 3 recipes.\n" }
    expect output_of("ask --book my.book", "What is in shrimp omelette?\nWhat is in cocktail?")
      == """
        shrimp omelette: egg (base), shrimp (star), olive oil (sauce), saffron (seasoning), lime (tang), radish (crunch)
        cocktail: lettuce (base), shrimp (star), mayonnaise (sauce)

        """

    expect run_command("ask --book my.book what plays prawn\\'s part in fool").stderr
      == "oracle: No dish in the cookbook uses prawn.\n"
  })
}

test "an unused ingredient keeps its place in rankings, under the name that it traded"
    with scenarios {
  questions = """
    What plays lemon's part in tiramisu?
    What plays shrimp's part in fool?
    What plays raspberry's part in tart?
    """

  with_mended_book(() => {
    _ = output_of("add my.book", "tart: shortcrust (base), raspbery (star)")
    _ = output_of("rename my.book prawn shrimp")
    expect output_of("ask --book my.book", questions) == """
      In tiramisu, the part of lemon is played by marsala, 30.4σ above chance.
        The role of lemon in pesto:
           30.4σ  3476 bits apart  tang
        The tang in tiramisu:
           36.3σ  3183 bits apart  marsala
            2.5σ  4873 bits apart  prawn (doubtful)
            2.2σ  4888 bits apart  egg (doubtful)
      In fool, the part of shrimp is played by raspberry, 31.8σ above chance.
        The role of shrimp in pad thai:
           31.8σ  3408 bits apart  star
        The star in fool:
           49.8σ  2507 bits apart  raspberry
            1.7σ  4912 bits apart  sesame (doubtful)
            1.7σ  4912 bits apart  ice cream (doubtful)
      In tart, the part of raspberry is played by raspbery, 32.6σ above chance.
        The role of raspberry in trifle:
           32.6σ  3369 bits apart  star
        The star in tart:
           49.0σ  2548 bits apart  raspbery
            2.0σ  4898 bits apart  honey (doubtful)
            1.7σ  4911 bits apart  kimchi (doubtful)

      """
  })
}

test "a rename that's refused changes no file, even in the first format" with scenarios {
  names = each("basel herb", "basil what", "basil ''", "basil lemon", "basil basil")
  with_book(() => {
    if each(true, false) {
      write_file("book", in_first_format(plain_kitchen.invent(7, 30)))
    }

    ended = run_without_change("rename book {names}")
    expect ended.exit_code == 1 and ended.stdout == "" and ended.stderr.lines().size == 1
  })
}

test "a rename that would hide a recipe of mine is refused, and changes no file" with scenarios {
  with_book(() => {
    _ = output_of("add book", "sparrow grass omelette: egg (base), ham (star)")
    expect run_without_change("rename book asparagus 'sparrow grass'") == CommandResult {
      exit_code: 1,
      stderr: "oracle: That would leave two dishes called sparrow grass omelette.\n",
    }
  })
}

test "a rename that would hide a classic is refused" with scenarios {
  with_no_files(() => {
    write_file("empty.book", "")
    expect output_of("invent empty.book --recipes 60 --seed 7")
      == "Saved 60 recipes made from 151 ingredients.\n"
    expect run_without_change("rename empty.book mushroom caesar") == CommandResult {
      exit_code: 1,
      stderr: "oracle: That would leave two dishes called caesar salad.\n",
    }
  })
}

test "a long new name doesn't stop me copying my cookbook" with scenarios {
  with_mended_book(() => {
    expect run_without_change("rename my.book prawn {"x".repeat(192)}") == CommandResult {
      exit_code: 1,
      stderr: "oracle: That would give prawn omelette a name of more than 200 characters.\n",
    }

    _ = output_of("rename my.book prawn {"x".repeat(191)}")
    recipes = output_of("list --book my.book")
    _ = output_of("add copy.book", recipes)
    expect output_of("list --book copy.book") == recipes
  })
}

test "rename refuses a missing or empty file as --book does, and makes none" with scenarios {
  name = each("missing", "nowhere/book", "empty")
  with_book(() => {
    write_file("empty", "")
    expect run_without_change("rename {name} basil {each("herb", "what")}") == refusal_of(name)
  })
}

test "rename refuses a file that doesn't open as --book does, even if its names are bad too" (
  given: GivenFile,
) with scenarios {
  if given.is_usable() { return }
  with_no_files(() => {
    name = given.write()
    for names in ["basil herb", "basel what"] {
      expect run_without_change("rename {name} {names}") == refusal_of(name)
    }
  })
}

test "whatever fails during a rename, the file has the old name or the new one" with scenarios {
  set_time_limit(120s)
  with_book(() => check_all_or_nothing("rename book basil herb", reads: ["list -b book"]))
}

test "a rename that meets another run undoes nothing" with scenarios {
  set_time_limit(120s)
  (first, second) = each(
    ("rename book basil herb", "rename link lemon herb"),
    ("rename book basil herb", "rename book lemon citron"),
    ("rename book basil ham", "add book"),
    ("add link", "rename book basil herb"),
    ("rename book basil herb", "invent book -n 3"),
    ("invent book -n 3", "rename book basil herb"),
  )

  with_book(() => {
    file_details.make_symlink("book", "link")
    check_concurrent(first, second, first_input: toast, second_input: toast)
  })
}
