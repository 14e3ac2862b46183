// `add`, run on a simulated machine.
import file_details
import io
import tasks
import server/scenarios {
  CommandResult, check_all_or_nothing, check_concurrent, read_file_bytes, run_command,
  start_command, write_file,
}
import ./book_file
import ./books { in_first_format }
import ./main { with_no_files }
import ./plain_kitchen
import ./scenes {
  GivenFile, output_of, own_recipes_kept, refusal_of, run_without_change, toast, with_book,
  with_mended_book,
}

const tea = "tea: water (base), milk (sauce)"

test "a cook adds recipes, mends a slip and asks about them" with scenarios {
  with_no_files(() => {
    expect output_of("invent my.book --recipes 20 --seed 7")
      == "Saved 20 recipes made from 89 ingredients.\n"
    recipes = """
      # From Nan's tin
      Nan’s  Trifle: Custard (sauce), sponge (BASE), raspbery (star), sherry (tang), amaretti (garnish)

      The Crème Brûlée: burnt sugar (crunch), double cream (base), egg yolk (star), vanilla (seasoning)
      carbonara: bacon (star), pasta (base), egg yolk (sauce), black pepper (seasoning), parmesan (garnish)
      """

    expect output_of("add my.book", recipes) == """
      New ingredient: raspbery (close to raspberry)
      New ingredient: amaretti
      New ingredient: double cream
      New ingredient: burnt sugar
      Added 2, replaced 0, unchanged 1. The cookbook has 22 recipes.

      """

    questions = """
      What is in nan's trifle?
      What plays basil's part in Nan's trifle?
      Meringue is to eton mess as what is to CRÈME BRÛLÉE?
      What is like a trifle?
      """

    expect output_of("ask --book my.book", questions) == """
      nan's trifle: sponge (base), raspbery (star), custard (sauce), sherry (tang), amaretti (garnish)
      In nan's trifle, the part of basil is played by amaretti, 38.0σ above chance.
        The role of basil in margherita pizza:
           38.0σ  3097 bits apart  garnish
        The garnish in nan's trifle:
           38.3σ  3081 bits apart  amaretti
            2.2σ  4888 bits apart  avocado (doubtful)
            2.1σ  4892 bits apart  pizza dough (doubtful)
      In creme brulee, the part of meringue is played by burnt sugar, 36.4σ above chance.
        The role of meringue in eton mess:
           37.5σ  3122 bits apart  crunch
        The crunch in creme brulee:
           36.4σ  3176 bits apart  burnt sugar
            3.0σ  4846 bits apart  oregano (doubtful)
            2.1σ  4891 bits apart  potato (doubtful)
      The dish most like trifle is nan's trifle, 35.7σ above chance.
           35.7σ  3212 bits apart  nan's trifle
           11.8σ  4408 bits apart  tiramisu
           11.3σ  4435 bits apart  creme brulee
           10.8σ  4457 bits apart  apple pie
           10.1σ  4491 bits apart  eton mess

      """

    mended = """
      buttered crumpet: crumpet (base), butter (sauce)

      nan's trifle: sponge (base), raspberry (star), custard (sauce), sherry (tang), amaretti (garnish)
      """

    expect run_command("add my.book", mended) == CommandResult {
      exit_code: 1,
      stderr: "oracle: line 3: The cookbook has a different recipe for nan's trifle. "
        + "--replace would change it.\n",
    }

    replacements = """
      buttered crumpet: crumpet (base), butter (sauce)
      nan's trifle: sponge (base), raspberry (star), custard (sauce), sherry (tang), amaretti (garnish)
      asparagus omelette: rice (base), quince (star), honey (sauce)
      """

    expect output_of("add my.book --replace", replacements) == """
      New ingredient: crumpet
      New ingredient: quince
      Added 1, replaced 2, unchanged 0. The cookbook has 23 recipes.

      """

    expect run_command("invent my.book --recipes 20 --seed 7") == own_recipes_kept("my.book")
    later_questions = """
      What is in asparagus omelette?
      What is like a trifle?
      What plays custard's part in a buttered crumpet?
      What plays raspbery's part in pesto?
      What plays quince's part in nan's trifle?
      """

    asked = run_command("ask --book my.book", later_questions)
    expect asked.exit_code == 1
    expect asked.stderr == "oracle: line 4: No dish in the cookbook uses raspbery.\n"
    expect asked.stdout == """
      asparagus omelette: rice (base), quince (star), honey (sauce)
      The dish most like trifle is nan's trifle, 52.1σ above chance.
           52.1σ  2395 bits apart  nan's trifle
           11.8σ  4408 bits apart  tiramisu
           11.3σ  4435 bits apart  creme brulee
           10.8σ  4457 bits apart  apple pie
           10.1σ  4491 bits apart  eton mess
      In buttered crumpet, the part of custard is played by butter, 30.8σ above chance.
        The role of custard in trifle:
           30.8σ  3460 bits apart  sauce
        The sauce in buttered crumpet:
           50.0σ  2500 bits apart  butter
            2.7σ  4863 bits apart  lentils (doubtful)
            2.3σ  4884 bits apart  amaretti (doubtful)
      In nan's trifle, the part of quince is played by raspberry, 38.0σ above chance.
        The role of quince in asparagus omelette:
           49.9σ  2505 bits apart  star
        The star in nan's trifle:
           38.0σ  3098 bits apart  raspberry
            2.0σ  4898 bits apart  filo (doubtful)
            1.8σ  4908 bits apart  shortcrust (doubtful)

      """
  })
}

test "a slip that was mended is reported when it's typed again" with scenarios {
  recipes = """
    tart: shortcrust (base), raspbery (star)
    scampi: breadcrumbs (base), shrimps (star), raspbery (sauce)
    """

  with_mended_book(() => {
    expect output_of("add my.book", recipes) == """
      New ingredient: raspbery (close to raspberry)
      New ingredient: shrimps
      Added 2, replaced 0, unchanged 0. The cookbook has 64 recipes.

      """
  })
}

test "add makes a missing or empty file a cookbook of just my recipes, with seed 1" with scenarios {
  with_no_files(() => {
    if each(true, false) { write_file("new.book", "") }
    recipe = "Mac & Cheese: jalapeño (garnish), cheddar (star), macaroni (base)\n"
    expect output_of("add new.book", recipe) == """
      New ingredient: macaroni
      New ingredient: cheddar
      New ingredient: jalapeno
      Added 1, replaced 0, unchanged 0. The cookbook has 1 recipe.

      """

    saved = read_file_bytes("new.book") else panic("it was just saved")
    expect book_file.decode(saved).heading.seed == 1
  })
}

test "add refuses a file that doesn't open as --book does, even if its input is bad too" (
  given: GivenFile,
) with scenarios {
  if given.is_usable() { return }
  with_no_files(() => {
    name = given.write()
    for input in [toast, "toast"] {
      expect run_without_change("add {name}", input) == refusal_of(name)
    }
  })
}

test "input that add refuses changes no file, and makes none" with scenarios {
  (input, stderr) = each<(List<u8>, Text)>([
    (concat(["\n# soon\n"]), "oracle: There are no recipes to add.\n"),
    (
      concat(["\u{feff}{toast}\r\n#", [0xff], "\r\ntea: water (base)\r\n", [0xe9], "{tea}"]),
      "oracle: line 3: A recipe needs at least two parts.\n"
        + "oracle: line 4: The name \"\u{fffd}tea\" can only have a-z, digits, spaces and ' - . &.\n",
    ),
  ])

  with_book(() => {
    expect run_without_change("add {each("book", "new")}", input)
      == CommandResult { exit_code: 1, stderr }
  })
}

test "add writes a file only if something changes, even in the first format" with scenarios {
  with_book(() => {
    recipes = output_of("list -b book")
    if each(true, false) {
      write_file("book", in_first_format(plain_kitchen.invent(7, 30)))
    }

    modified = io.stat("book")?.modified
    _ = tasks.sleep(5s)
    expect run_without_change("add book --replace", recipes) == CommandResult {
      stdout: "Added 0, replaced 0, unchanged 30. The cookbook has 30 recipes.\n",
    }

    expect io.stat("book")?.modified == modified

    _ = output_of("add book", toast)
    expect output_of("list -b book") == "{recipes}{toast}\n"
  })
}

test "whatever fails during an add, all of the recipes are saved or none" with scenarios {
  set_time_limit(120s)
  name = each("book", "new")
  input = "{toast}\ndal: rice (base), ham (star)"
  with_book(() => check_all_or_nothing("add {name} --replace", input, reads: ["list -b {name}"]))
}

test "an add that meets another run loses no recipe" with scenarios {
  set_time_limit(120s)
  (first, second) = each(
    ("add book", "add book"),
    ("add book", "add link"),
    ("add new", "add new"),
    ("add book", "invent book -n 3"),
    ("invent link -n 3", "add book"),
    ("invent new -n 3", "add new"),
  )

  with_book(() => {
    file_details.make_symlink("book", "link")
    check_concurrent(first, second, first_input: toast, second_input: tea)
  })
}

test "a cook who's still typing recipes keeps no other run waiting" with scenarios {
  with_book(() => {
    session = start_command("add book")
    session.type_text("{toast}\n")
    _ = tasks.sleep(1s)
    _ = output_of("add book", tea)
    session.close_input()
    expect session.wait_for_exit(1m) == 0
    expect output_of("list -b book").ends_with("{tea}\n{toast}\n")
  })
}
