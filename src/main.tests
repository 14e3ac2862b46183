// These tests run the real main on a simulated machine.
import file_details
import sim
import server/scenarios {
  CommandResult, becomes_true, check_all_or_nothing, check_concurrent, read_file_bytes, run_command,
  start_command, write_file,
}
import ./books { in_first_format, listing, names_in, with_header, with_lines }
import ./plain_kitchen

fn with_no_files(scene: fn()) { scenarios.run(main, autostart: false, scene) }

// Starts with a cookbook of 30 recipes in the file "book".
fn with_book(scene: fn()) {
  with_no_files(() => {
    expect run_command("invent book --recipes 30 --seed 7").exit_code == 0
    scene()
  })
}

// Runs a command that must leave every file as it was, and make none.
fn run_without_change(command: Str, input: [u8] = []) -> CommandResult {
  at_first = all_files()
  ended = run_command(command, input)
  expect all_files() == at_first
  ended
}

test "a saved cookbook gives the answers of one that was never saved" with scenarios {
  unsaved = Oracle(kitchen.invent(7, 30))
  questions = names_in(unsaved.book)
    .flat_map(name => ["What plays basil's part in {name}?", "What is like {name}?"])

  var expected = ""
  answer.reply_to_each(unsaved, questions, (_, reply) => {
    :answer(text) = reply else panic("every dish is in the book")
    expected.add(text)
  })

  with_book(() => {
    expect run_command("ask -b book", input: questions.join("\n"))
      == CommandResult { stdout: expected }
  })
}

test "each command, and each exit code" with scenarios {
  trifle = "trifle: sponge (base), raspberry (star), custard (sauce), vanilla (seasoning), "
    + "sherry (tang), almonds (garnish)"

  with_book(() => {
    expect run_command("invent small -n 2")
      == CommandResult { stdout: "Saved 2 recipes made from 11 ingredients.\n" }
    expect run_command("list -b small").stdout.lines()[1..] == [trifle]
    expect run_command("ask -b small what is in a trifle") == CommandResult { stdout: "{trifle}\n" }
    expect run_command("ask -b small what is in dal") == CommandResult {
      exit_code: 1,
      stderr: "oracle: The cookbook has no dish called \"dal\".\n",
    }

    expect run_command("invent empty -n 0").exit_code == 2
    expect run_command("invent --help").stdout.contains("how many recipes it has (1 to 10000000)")
    expect run_command("ask -b missing")
      == CommandResult { exit_code: 2, stderr: "oracle: \"missing\": no such file or folder\n" }
  })
}

test "more than ten million recipes are refused, and no file is touched" with scenarios {
  count = each("10000001", "92337203685477580", "1000000000000000000000000000000000000000000")
  with_book(() => {
    expect run_without_change("invent {each("book", "big.book")} {each("--recipes", "-n")} {count}")
      == CommandResult {
        exit_code: 2,
        stderr: "oracle: --recipes must be 1 to 10000000 (see --help)\n",
      }
  })
}

test "a file that isn't a whole cookbook is refused" with scenarios {
  with_book(() => {
    saved = read_file_bytes("book") else panic("it was just saved")
    write_file("torn", saved[..saved.size - 1])
    write_file("notes", "buy milk")
    expect run_command("list -b torn")
      == CommandResult { exit_code: 2, stderr: "oracle: torn: this cookbook is damaged\n" }
    expect run_command("list -b notes")
      == CommandResult { exit_code: 2, stderr: "oracle: notes: this isn't a cookbook\n" }
  })
}

test "invent spares a file of text" with scenarios {
  (text, reason) = each(
    ("Trifle: soak the sponge overnight.\n", "this isn't a cookbook"),
    ("COOKBOOK IDEAS\nTrifle: soak the sponge overnight.\n", "this cookbook is damaged"),
  )

  with_no_files(() => {
    write_file("notes.txt", text)
    expect run_command("invent notes.txt --recipes 20")
      == CommandResult { exit_code: 2, stderr: "oracle: notes.txt: {reason}\n" }
    expect scenarios.read_file("notes.txt") == text
  })
}

// What may be in the file that a command is given.
type Contents =
  | empty
  | cookbook
  | noise(u8, List<u8>)
  | noise_after_signature(List<u8>)
  | noise_after_checksum(List<u8>)
  | cut_short(at: u16)
  | flipped(at: u16, bit: u8)
  | extended(u8)

fn Contents.made_from(self, take saved: List<u8>) -> List<u8> {
  match self {
    :empty => []
    :cookbook => saved
    :noise(first, rest) => concat([[first], rest])
    :noise_after_signature(rest) => concat(["COOKBOOK", rest])
    :noise_after_checksum(rest) => with_header(rest)
    :cut_short(at) => copy saved[..1 + at % (saved.size - 1)]
    :flipped(at, bit) => {
      saved[at % saved.size] ^= u8(1) << (bit % 8)
      saved
    }
    :extended(last) => saved + [last]
  }
}

fn all_files() -> Map<Text, List<u8>> { scenarios.main_host().edit_disk(disk => copy disk.files) }

data GivenFile { contents: Contents, is_first_format: Bool, is_linked: Bool, is_unreadable: Bool }

fn GivenFile.is_usable(self) -> Bool { @contents is :empty | :cookbook and not @is_unreadable }

// Writes it as "file", and returns the name to give to a command.
fn GivenFile.write(self) -> Text {
  saved = if @is_first_format {
    in_first_format(plain_kitchen.invent(7, 2))
  } else {
    book_file.encode(kitchen.invent(7, 2))
  }

  write_file("file", @contents.made_from(saved))
  file_details.make_symlink("file", "link")
  if @is_unreadable { file_details.chmod("file", 0o200) }
  if @is_linked { "link" } else { "file" }
}

// Returns exit code 2, with the words that `--book` has for a file.
fn refusal_of(name: Str) -> CommandResult {
  CommandResult { exit_code: 2, stderr: run_command("list --book {name}").stderr }
}

test "invent replaces an empty file or a cookbook, and refuses any other as --book does" (
  given: GivenFile,
) with scenarios {
  with_no_files(() => {
    name = given.write()
    if not given.is_usable() {
      expect run_without_change("invent {name} -n 3") == refusal_of(name)
      return
    }

    _ = output_of("invent fresh -n 3")
    var expected = all_files()
    expected["file"] = read_file_bytes("fresh") else panic("it was just saved")
    expect output_of("invent {name} -n 3") == "Saved 3 recipes made from 16 ingredients.\n"
    expect all_files() == expected
  })
}

test "add refuses a file that doesn't open as --book does, even if its input is bad too" (
  given: GivenFile,
) with scenarios {
  if given.is_usable() { return }
  with_no_files(() => {
    name = given.write()
    for input in [toast, "toast"] {
      expect run_without_change("add {name}", input) == refusal_of(name)
    }
  })
}

test "rename refuses a file that doesn't open as --book does, even if its names are bad too" (
  given: GivenFile,
) with scenarios {
  if given.is_usable() { return }
  with_no_files(() => {
    name = given.write()
    for names in ["basil herb", "basel what"] {
      expect run_without_change("rename {name} {names}") == refusal_of(name)
    }
  })
}

fn own_recipes_kept(file: Str) -> CommandResult {
  CommandResult {
    exit_code: 2,
    stderr: "oracle: {file}: this cookbook has your own recipes, so it's been kept\n",
  }
}

test "invent spares a cookbook that differs in any way from the one that it would make"
    with scenarios {
  book = kitchen.invent(1, 20)
  lines = listing(book)
  blank = Cookbook.blank(1)
  saved = book_file.encode(
    each(
      with_lines(book, ["toast: bread (base), ham (star)"]),
      with_lines(book, ["{book.name(19)}: bread (base), ham (star)"]),
      with_lines(blank, lines[..19] + ["my {lines[19]}"]),
      with_lines(blank, lines[..18] + [lines[19], lines[18]]),
      with_lines(blank, lines.map(line => line.replace("sherry", "port"))),
      with_lines(Cookbook.blank(2), lines),
    )
  )

  with_book(() => {
    write_file("book", saved)
    expect run_without_change("invent book -n 20") == own_recipes_kept("book")
  })
}

test "invent replaces its own dishes, however they came to be in the file" with scenarios {
  book = kitchen.invent(1, 20)
  lines = listing(book)
  changed = with_lines(book, ["{book.name(19)}: bread (base), tripe (star)"])
  saved =
    book_file.encode(with_lines(each(Cookbook.blank(1), kitchen.invent(1, 19), changed), lines))
  with_book(() => {
    write_file("book", saved)
    expect run_command("invent book -n 3").exit_code == 0
    expect read_file_bytes("book") == book_file.encode(kitchen.invent(1, 3))
  })
}

test "invent spares text that's put in the file before the save begins" with scenarios {
  name = each("book", "new")
  with_book(() => {
    at_first = all_files()
    operation = each(1..=60)
    (ended, was_in_time) = sim.pause_at_file_operation(
      operation,
      1m,
      () => run_command("invent {name} -n 3"),
      _ => {
        // A save begins by making a hidden file, once the cookbook has been invented.
        is_before_save = all_files() == at_first
        write_file(name, "buy milk")
        is_before_save
      },
    )

    if operation == 1 { expect was_in_time == true }
    if operation == 60 { expect was_in_time is none }  // So no operation was left out.
    if was_in_time == true {
      expect ended.exit_code == 2 and scenarios.read_file(name) == "buy milk"
      expect all_files().all((other, _) => other == "book" or other == name)
    }
  })
}

test "at a terminal, each question is answered as it's typed" with scenarios {
  with_book(() => {
    session = start_command("ask -b book", has_terminal: true)
    expect becomes_true(1s, () => session.stdout().ends_with("> "))
    expect session.stdout().starts_with("I know 30 dishes.")
    session.type_text("What plays basil's part in a trifle?\r")
    expect becomes_true(1s, () => session.stdout().contains("played by vanilla"))
    session.close_input()
    expect session.wait_for_exit(1s) == 0
  })
}

test "whatever fails during a save, the file has the old cookbook or the new one" with scenarios {
  with_book(() => check_all_or_nothing("invent book -n 3", reads: ["list -b book"]))
}

test "two commands at once act as if one ran after the other" with scenarios {
  other = each("invent book -n 4", "list -b book")
  with_book(() => check_concurrent("invent book -n 3", other))
}

test "a reader that goes away ends the program quietly" with scenarios {
  with_book(() => {
    session = start_command(each("ask -b book what is like trifle", "list -b book"))
    session.close_output()
    expect session.wait_for_exit(1m) == 141 and session.stderr() == ""
  })
}

test "whole lines from a pipe are answered while it waits for the rest of another" with scenarios {
  with_book(() => {
    session = start_command("ask -b book")
    session.type_text("what is in dal\n\nwhat is in dahl\nwhat is in pesto\nwhat is in tri")
    expect becomes_true(1s, () => session.stdout().lines().size == 2)
    expect session.stderr().starts_with("oracle: line 3: ")
    session.type_text("fle\nwhat is in tripe")
    expect becomes_true(1s, () => session.stdout().contains("trifle: sponge"))
    session.close_input()
    expect session.wait_for_exit(1s) == 1 and session.stderr().contains("oracle: line 6: ")
  })
}

// Runs a command that must succeed with no complaint.
fn output_of(command: Str, input: Str = "") -> Text {
  ended = run_command(command, input)
  expect ended.exit_code == 0 and ended.stderr == ""
  ended.stdout
}

test "a cook adds recipes, mends a slip and asks about them" with scenarios {
  with_no_files(() => {
    expect output_of("invent my.book --recipes 20 --seed 7")
      == "Saved 20 recipes made from 89 ingredients.\n"
    recipes = """
      # From Nan's tin
      Nan’s  Trifle: Custard (sauce), sponge (BASE), raspbery (star), sherry (tang), amaretti (garnish)

      The Crème Brûlée: burnt sugar (crunch), double cream (base), egg yolk (star), vanilla (seasoning)
      carbonara: bacon (star), pasta (base), egg yolk (sauce), black pepper (seasoning), parmesan (garnish)
      """

    expect output_of("add my.book", recipes) == """
      New ingredient: raspbery (close to raspberry)
      New ingredient: amaretti
      New ingredient: double cream
      New ingredient: burnt sugar
      Added 2, replaced 0, unchanged 1. The cookbook has 22 recipes.

      """

    questions = """
      What is in nan's trifle?
      What plays basil's part in Nan's trifle?
      Meringue is to eton mess as what is to CRÈME BRÛLÉE?
      What is like a trifle?
      """

    expect output_of("ask --book my.book", questions) == """
      nan's trifle: sponge (base), raspbery (star), custard (sauce), sherry (tang), amaretti (garnish)
      In nan's trifle, the part of basil is played by amaretti, 38.0σ above chance.
        The role of basil in margherita pizza:
           38.0σ  3097 bits apart  garnish
        The garnish in nan's trifle:
           38.3σ  3081 bits apart  amaretti
            2.2σ  4888 bits apart  avocado (doubtful)
            2.1σ  4892 bits apart  pizza dough (doubtful)
      In creme brulee, the part of meringue is played by burnt sugar, 36.4σ above chance.
        The role of meringue in eton mess:
           37.5σ  3122 bits apart  crunch
        The crunch in creme brulee:
           36.4σ  3176 bits apart  burnt sugar
            3.0σ  4846 bits apart  oregano (doubtful)
            2.1σ  4891 bits apart  potato (doubtful)
      The dish most like trifle is nan's trifle, 35.7σ above chance.
           35.7σ  3212 bits apart  nan's trifle
           11.8σ  4408 bits apart  tiramisu
           11.3σ  4435 bits apart  creme brulee
           10.8σ  4457 bits apart  apple pie
           10.1σ  4491 bits apart  eton mess

      """

    mended = """
      buttered crumpet: crumpet (base), butter (sauce)

      nan's trifle: sponge (base), raspberry (star), custard (sauce), sherry (tang), amaretti (garnish)
      """

    expect run_command("add my.book", mended) == CommandResult {
      exit_code: 1,
      stderr: "oracle: line 3: The cookbook has a different recipe for nan's trifle. "
        + "--replace would change it.\n",
    }

    replacements = """
      buttered crumpet: crumpet (base), butter (sauce)
      nan's trifle: sponge (base), raspberry (star), custard (sauce), sherry (tang), amaretti (garnish)
      asparagus omelette: rice (base), quince (star), honey (sauce)
      """

    expect output_of("add my.book --replace", replacements) == """
      New ingredient: crumpet
      New ingredient: quince
      Added 1, replaced 2, unchanged 0. The cookbook has 23 recipes.

      """

    expect run_command("invent my.book --recipes 20 --seed 7") == own_recipes_kept("my.book")
    later_questions = """
      What is in asparagus omelette?
      What is like a trifle?
      What plays custard's part in a buttered crumpet?
      What plays raspbery's part in pesto?
      What plays quince's part in nan's trifle?
      """

    asked = run_command("ask --book my.book", later_questions)
    expect asked.exit_code == 1
    expect asked.stderr == "oracle: line 4: No dish in the cookbook uses raspbery.\n"
    expect asked.stdout == """
      asparagus omelette: rice (base), quince (star), honey (sauce)
      The dish most like trifle is nan's trifle, 52.1σ above chance.
           52.1σ  2395 bits apart  nan's trifle
           11.8σ  4408 bits apart  tiramisu
           11.3σ  4435 bits apart  creme brulee
           10.8σ  4457 bits apart  apple pie
           10.1σ  4491 bits apart  eton mess
      In buttered crumpet, the part of custard is played by butter, 30.8σ above chance.
        The role of custard in trifle:
           30.8σ  3460 bits apart  sauce
        The sauce in buttered crumpet:
           50.0σ  2500 bits apart  butter
            2.7σ  4863 bits apart  lentils (doubtful)
            2.3σ  4884 bits apart  amaretti (doubtful)
      In nan's trifle, the part of quince is played by raspberry, 38.0σ above chance.
        The role of quince in asparagus omelette:
           49.9σ  2505 bits apart  star
        The star in nan's trifle:
           38.0σ  3098 bits apart  raspberry
            2.0σ  4898 bits apart  filo (doubtful)
            1.8σ  4908 bits apart  shortcrust (doubtful)

      """
  })
}

const toast = "toast: bread (base), ham (star)"
const tea = "tea: water (base), milk (sauce)"

test "a missing or empty file becomes a cookbook of just my recipes, with seed 1" with scenarios {
  with_no_files(() => {
    if each(true, false) { write_file("new.book", "") }
    recipe = "Mac & Cheese: jalapeño (garnish), cheddar (star), macaroni (base)\n"
    expect output_of("add new.book", recipe) == """
      New ingredient: macaroni
      New ingredient: cheddar
      New ingredient: jalapeno
      Added 1, replaced 0, unchanged 0. The cookbook has 1 recipe.

      """

    saved = read_file_bytes("new.book") else panic("it was just saved")
    expect book_file.decode(saved).heading.seed == 1
  })
}

test "input that's refused changes no file, and makes none" with scenarios {
  (input, stderr) = each<(List<u8>, Text)>([
    (concat(["\n# soon\n"]), "oracle: There are no recipes to add.\n"),
    (
      concat(["\u{feff}{toast}\r\n#", [0xff], "\r\ntea: water (base)\r\n", [0xe9], "{tea}"]),
      "oracle: line 3: A recipe needs at least two parts.\n"
        + "oracle: line 4: The name \"\u{fffd}tea\" can only have a-z, digits, spaces and ' - . &.\n",
    ),
  ])

  with_book(() => {
    expect run_without_change("add {each("book", "new")}", input)
      == CommandResult { exit_code: 1, stderr }
  })
}

test "a file is written only if something changes, even in the first format" with scenarios {
  with_book(() => {
    recipes = output_of("list -b book")
    if each(true, false) {
      write_file("book", in_first_format(plain_kitchen.invent(7, 30)))
    }

    modified = io.stat("book")?.modified
    _ = tasks.sleep(5s)
    expect run_without_change("add book --replace", recipes) == CommandResult {
      stdout: "Added 0, replaced 0, unchanged 30. The cookbook has 30 recipes.\n",
    }

    expect io.stat("book")?.modified == modified

    _ = output_of("add book", toast)
    expect output_of("list -b book") == "{recipes}{toast}\n"
  })
}

test "whatever fails during an add, all of the recipes are saved or none" with scenarios {
  set_time_limit(120s)
  name = each("book", "new")
  input = "{toast}\ndal: rice (base), ham (star)"
  with_book(() => check_all_or_nothing("add {name} --replace", input, reads: ["list -b {name}"]))
}

test "an add that meets another run loses no recipe" with scenarios {
  set_time_limit(120s)
  (first, second) = each(
    ("add book", "add book"),
    ("add book", "add link"),
    ("add new", "add new"),
    ("add book", "invent book -n 3"),
    ("invent link -n 3", "add book"),
    ("invent new -n 3", "add new"),
  )

  with_book(() => {
    file_details.make_symlink("book", "link")
    check_concurrent(first, second, first_input: toast, second_input: tea)
  })
}

test "a cook who's still typing keeps no other run waiting" with scenarios {
  with_book(() => {
    session = start_command("add book")
    session.type_text("{toast}\n")
    _ = tasks.sleep(1s)
    _ = output_of("add book", tea)
    session.close_input()
    expect session.wait_for_exit(1m) == 0
    expect output_of("list -b book").ends_with("{tea}\n{toast}\n")
  })
}

test "a cook renames ingredients, and asks about them by the new names" with scenarios {
  with_no_files(() => {
    expect output_of("invent my.book --recipes 60 --seed 7")
      == "Saved 60 recipes made from 151 ingredients.\n"
    cocktail =
      "prawn cocktail: lettuce (base), prawn (star), mayonnaise (sauce), paprika (seasoning)"
    expect output_of("add my.book", cocktail)
      == "Added 1, replaced 0, unchanged 0. The cookbook has 61 recipes.\n"

    expect output_of("rename my.book 'The Prawn' SHRIMP")
      == "Renamed prawn to shrimp in 3 recipes.\n"
    expect output_of("rename my.book apple 'Bramley  Apple'")
      == "Renamed apple to bramley apple in 3 recipes.\n"
    expect output_of("rename my.book almonds 'flaked almonds'")
      == "Renamed almonds to flaked almonds in 7 recipes.\n"
    expect run_command("rename my.book corriander cilantro") == CommandResult {
      exit_code: 1,
      stderr: "oracle: The cookbook has no ingredient called \"corriander\". Did you mean coriander?\n",
    }

    expect run_command("rename my.book shrimp cod") == CommandResult {
      exit_code: 1,
      stderr: "oracle: The cookbook already has an ingredient called cod.\n",
    }

    questions = """
      What is in shrimp omelette?
      What is in prawn cocktail?
      What is in apple pie?
      What is in bramley apple crumble?
      What is in damson pudding with flaked almonds?
      What is in damson pudding?
      What plays shrimp's part in apple pie?
      What is like prawn cocktail?
      What is in prawn omelette?
      What plays prawn's part in a trifle?
      """

    asked = run_command("ask --book my.book", questions)
    expect asked.exit_code == 1
    expect asked.stderr.lines() == [
      "oracle: line 9: The cookbook has no dish called \"prawn omelette\".",
      "oracle: line 10: The cookbook has no ingredient called \"prawn\".",
    ]

    expect asked.stdout == """
      shrimp omelette: egg (base), shrimp (star), olive oil (sauce), saffron (seasoning), lime (tang), radish (crunch)
      prawn cocktail: lettuce (base), shrimp (star), mayonnaise (sauce), paprika (seasoning)
      apple pie: shortcrust (base), bramley apple (star), custard (sauce), cinnamon (seasoning), lemon (tang)
      bramley apple crumble: oats (base), bramley apple (star), clove (seasoning), passion fruit (tang), granola (crunch)
      damson pudding with flaked almonds: bread (base), damson (star), honey (sauce), flaked almonds (garnish)
      damson pudding: bread (base), damson (star), ganache (sauce), lavender (seasoning), orange (tang), flaked almonds (crunch), mint (garnish)
      In apple pie, the part of shrimp is played by bramley apple, 31.8σ above chance.
        The role of shrimp in pad thai:
           31.8σ  3408 bits apart  star
        The star in apple pie:
           37.3σ  3132 bits apart  bramley apple
            2.2σ  4888 bits apart  clove (doubtful)
            2.1σ  4894 bits apart  fennel (doubtful)
      The dish most like prawn cocktail is caesar salad, 25.5σ above chance.
           25.5σ  3721 bits apart  caesar salad
           12.3σ  4384 bits apart  shrimp omelette
           11.5σ  4424 bits apart  mushroom salad
           10.7σ  4462 bits apart  pad thai
            9.9σ  4501 bits apart  fennel flatbread

      """
  })
}

test "add and suggestions know a renamed ingredient only by its new name" with scenarios {
  with_book(() => {
    _ = output_of("rename book coriander cilantro")
    expect run_command("rename book cilantra x").stderr.ends_with("Did you mean cilantro?\n")
    expect not run_command("ask -b book what plays corriander\\'s part in dal").stderr
      .contains("mean")
    expect output_of("add book", "salsa: cilantro (base), cilantra (star), coriander (sauce)")
      == """
        New ingredient: cilantra (close to cilantro)
        New ingredient: coriander
        Added 1, replaced 0, unchanged 0. The cookbook has 31 recipes.

        """
  })
}

test "a rename that's refused changes no file, even in the first format" with scenarios {
  names = each("basel herb", "basil what", "basil ''", "basil lemon", "basil basil")
  with_book(() => {
    if each(true, false) {
      write_file("book", in_first_format(plain_kitchen.invent(7, 30)))
    }

    ended = run_without_change("rename book {names}")
    expect ended.exit_code == 1 and ended.stdout == "" and ended.stderr.lines().size == 1
  })
}

test "nor does one that would hide a recipe of mine" with scenarios {
  with_book(() => {
    _ = output_of("add book", "sparrow grass omelette: egg (base), ham (star)")
    expect run_without_change("rename book asparagus 'sparrow grass'") == CommandResult {
      exit_code: 1,
      stderr: "oracle: That would leave two dishes called sparrow grass omelette.\n",
    }
  })
}

test "rename refuses a missing or empty file as --book does, and makes none" with scenarios {
  name = each("missing", "nowhere/book", "empty")
  with_book(() => {
    write_file("empty", "")
    expect run_without_change("rename {name} basil {each("herb", "what")}") == refusal_of(name)
  })
}

test "invent spares a renamed cookbook until the rename is undone" with scenarios {
  with_book(() => {
    at_first = all_files()
    _ = output_of("rename book basil herb")
    expect run_command("invent book -n 3") == own_recipes_kept("book")
    _ = output_of("rename book herb basil")
    expect all_files() == at_first
    _ = output_of("invent book -n 3")
  })
}

test "whatever fails during a rename, the file has the old name or the new one" with scenarios {
  set_time_limit(120s)
  with_book(() => check_all_or_nothing("rename book basil herb", reads: ["list -b book"]))
}

test "a rename that meets another run undoes nothing" with scenarios {
  set_time_limit(120s)
  (first, second) = each(
    ("rename book basil herb", "rename link lemon herb"),
    ("rename book basil herb", "rename book lemon citron"),
    ("rename book basil ham", "add book"),
    ("add link", "rename book basil herb"),
    ("rename book basil herb", "invent book -n 3"),
    ("invent book -n 3", "rename book basil herb"),
  )

  with_book(() => {
    file_details.make_symlink("book", "link")
    check_concurrent(first, second, first_input: toast, second_input: toast)
  })
}

// Starts with 60 recipes in "my.book", to which a slip and an unwanted word came and went.
fn with_mended_book(scene: fn()) {
  with_no_files(() => {
    _ = output_of("invent my.book --recipes 60 --seed 7")
    recipes = """
      fool: cream (base), raspbery (star)
      cocktail: lettuce (base), shrimp (star), mayonnaise (sauce)
      """

    expect output_of("add my.book", recipes)
      .starts_with("New ingredient: raspbery (close to raspberry)\nNew ingredient: shrimp\n")
    mended = recipes.replace("raspbery", "raspberry").replace("shrimp", "prawn")
    expect output_of("add my.book --replace", mended)
      == "Added 0, replaced 2, unchanged 0. The cookbook has 62 recipes.\n"
    scene()
  })
}

test "a slip that was mended is reported when it's typed again" with scenarios {
  recipes = """
    tart: shortcrust (base), raspbery (star)
    scampi: breadcrumbs (base), shrimps (star), raspbery (sauce)
    """

  with_mended_book(() => {
    expect output_of("add my.book", recipes) == """
      New ingredient: raspbery (close to raspberry)
      New ingredient: shrimps
      Added 2, replaced 0, unchanged 0. The cookbook has 64 recipes.

      """
  })
}

test "a slip that was mended isn't offered as a correction" with scenarios {
  command = each(
    "ask --book my.book what plays rasbery\\'s part in trifle",
    "ask --book my.book rasbery is to fool as what is to trifle",
    "rename my.book rasbery berry",
  )

  with_mended_book(() => {
    expect run_command(command) == CommandResult {
      exit_code: 1,
      stderr: "oracle: The cookbook has no ingredient called \"rasbery\". Did you mean raspberry?\n",
    }
  })
}

test "a word that no recipe has doesn't block a rename" with scenarios {
  with_mended_book(() => {
    expect run_command("rename my.book prawn shrimp")
      == CommandResult { stdout: "Renamed prawn to shrimp in 3 recipes.\n" }
    expect output_of("ask --book my.book", "What is in shrimp omelette?\nWhat is in cocktail?")
      == """
        shrimp omelette: egg (base), shrimp (star), olive oil (sauce), saffron (seasoning), lime (tang), radish (crunch)
        cocktail: lettuce (base), shrimp (star), mayonnaise (sauce)

        """

    expect run_command("ask --book my.book what plays prawn\\'s part in fool").stderr
      == "oracle: No dish in the cookbook uses prawn.\n"
  })
}

test "an unused ingredient keeps its place in rankings, under the name that it traded"
    with scenarios {
  questions = """
    What plays lemon's part in tiramisu?
    What plays shrimp's part in fool?
    What plays raspberry's part in tart?
    """

  with_mended_book(() => {
    _ = output_of("add my.book", "tart: shortcrust (base), raspbery (star)")
    _ = output_of("rename my.book prawn shrimp")
    expect output_of("ask --book my.book", questions) == """
      In tiramisu, the part of lemon is played by marsala, 30.4σ above chance.
        The role of lemon in pesto:
           30.4σ  3476 bits apart  tang
        The tang in tiramisu:
           36.3σ  3183 bits apart  marsala
            2.5σ  4873 bits apart  prawn (doubtful)
            2.2σ  4888 bits apart  egg (doubtful)
      In fool, the part of shrimp is played by raspberry, 31.8σ above chance.
        The role of shrimp in pad thai:
           31.8σ  3408 bits apart  star
        The star in fool:
           49.8σ  2507 bits apart  raspberry
            1.7σ  4912 bits apart  sesame (doubtful)
            1.7σ  4912 bits apart  ice cream (doubtful)
      In tart, the part of raspberry is played by raspbery, 32.6σ above chance.
        The role of raspberry in trifle:
           32.6σ  3369 bits apart  star
        The star in tart:
           49.0σ  2548 bits apart  raspbery
            2.0σ  4898 bits apart  honey (doubtful)
            1.7σ  4911 bits apart  kimchi (doubtful)

      """
  })
}

test "an accent may be a character of its own, in a recipe, a question or a rename" with scenarios {
  with_book(() => {
    recipe =
      "Cre\u{300}me Bru\u{302}le\u{301}e: cream (base), egg yolk (star), JALAPEN\u{303}O (garnish)"
    expect run_command("add book", recipe) == CommandResult {
      stdout: "New ingredient: jalapeno\n"
        + "Added 1, replaced 0, unchanged 0. The cookbook has 31 recipes.\n",
    }

    expect output_of("ask -b book", "What is in cre\u{300}me bru\u{302}le\u{301}e?")
      == "creme brulee: cream (base), egg yolk (star), jalapeno (garnish)\n"
    expect output_of("rename book jalapen\u{303}o pimento\u{301}n")
      == "Renamed jalapeno to pimenton in 1 recipe.\n"
  })
}

test "a near miss with unusual letters gets a suggestion" with scenarios {
  (command, meant) = each<(Text, Text)>([
    ("ask -b book What is in smørrebrød?", "smorrebrod"),
    ("ask -b book What is in phở?", "pho"),
    ("ask -b book What is in nan‘s trifle?", "nan's trifle"),
    ("ask -b book What plays kısır\\'s part in pho?", "kisir"),
    ("rename book kısır bulgur", "kisir"),
  ])

  recipes = """
    smorrebrod: rye bread (base), herring (star)
    pho: noodles (base), beef (star), kisir (tang)
    nan's trifle: sponge (base), peach (star)
    """

  with_book(() => {
    _ = output_of("add book", recipes)
    ended = run_command(command)
    expect ended.exit_code == 1 and ended.stderr.ends_with("\". Did you mean {meant}?\n")
  })
}

test "a long new name doesn't stop me copying my cookbook" with scenarios {
  with_mended_book(() => {
    expect run_without_change("rename my.book prawn {"x".repeat(192)}") == CommandResult {
      exit_code: 1,
      stderr: "oracle: That would give prawn omelette a name of more than 200 characters.\n",
    }

    _ = output_of("rename my.book prawn {"x".repeat(191)}")
    recipes = output_of("list --book my.book")
    _ = output_of("add copy.book", recipes)
    expect output_of("list --book copy.book") == recipes
  })
}
