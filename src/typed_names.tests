// What `ask`, `add` and `rename` all make of the names that a cook types, on a simulated machine.
import server/scenarios { CommandResult, run_command }
import ./scenes { output_of, with_book, with_mended_book }

test "an accent may be a character of its own, in a recipe, a question or a rename" with scenarios {
  with_book(() => {
    recipe =
      "Cre\u{300}me Bru\u{302}le\u{301}e: cream (base), egg yolk (star), JALAPEN\u{303}O (garnish)"
    expect run_command("add book", recipe) == CommandResult {
      stdout: "New ingredient: jalapeno\n"
        + "Added 1, replaced 0, unchanged 0. The cookbook has 31 recipes.\n",
    }

    expect output_of("ask -b book", "What is in cre\u{300}me bru\u{302}le\u{301}e?")
      == "creme brulee: cream (base), egg yolk (star), jalapeno (garnish)\n"
    expect output_of("rename book jalapen\u{303}o pimento\u{301}n")
      == "Renamed jalapeno to pimenton in 1 recipe.\n"
  })
}

test "a near miss with unusual letters gets a suggestion" with scenarios {
  (command, meant) = each<(Text, Text)>([
    ("ask -b book What is in smørrebrød?", "smorrebrod"),
    ("ask -b book What is in phở?", "pho"),
    ("ask -b book What is in nan‘s trifle?", "nan's trifle"),
    ("ask -b book What plays kısır\\'s part in pho?", "kisir"),
    ("rename book kısır bulgur", "kisir"),
  ])

  recipes = """
    smorrebrod: rye bread (base), herring (star)
    pho: noodles (base), beef (star), kisir (tang)
    nan's trifle: sponge (base), peach (star)
    """

  with_book(() => {
    _ = output_of("add book", recipes)
    ended = run_command(command)
    expect ended.exit_code == 1 and ended.stderr.ends_with("\". Did you mean {meant}?\n")
  })
}

test "a slip that was mended isn't offered as a correction" with scenarios {
  command = each(
    "ask --book my.book what plays rasbery\\'s part in trifle",
    "ask --book my.book rasbery is to fool as what is to trifle",
    "rename my.book rasbery berry",
  )

  with_mended_book(() => {
    expect run_command(command) == CommandResult {
      exit_code: 1,
      stderr: "oracle: The cookbook has no ingredient called \"rasbery\". Did you mean raspberry?\n",
    }
  })
}
