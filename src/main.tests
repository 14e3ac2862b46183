// These tests run the real main on a simulated machine. Those of a single command are in
// ask_command.tests and the like, and those of names that any command takes in typed_names.tests.
import server/scenarios { CommandResult, read_file_bytes, run_command, start_command, write_file }
import ./scenes { output_of, with_book }

pub fn with_no_files(scene: fn()) { scenarios.run(main, autostart: false, scene) }

test "invent, list and ask give their output and exit codes" with scenarios {
  trifle = "trifle: sponge (base), raspberry (star), custard (sauce), vanilla (seasoning), "
    + "sherry (tang), almonds (garnish)"

  with_book(() => {
    expect run_command("invent small -n 2")
      == CommandResult { stdout: "Saved 2 recipes made from 11 ingredients.\n" }
    expect run_command("list -b small").stdout.lines()[1..] == [trifle]
    expect run_command("ask -b small what is in a trifle") == CommandResult { stdout: "{trifle}\n" }
    expect run_command("ask -b small what is in dal") == CommandResult {
      exit_code: 1,
      stderr: "oracle: The cookbook has no dish called \"dal\".\n",
    }

    expect run_command("invent empty -n 0").exit_code == 2
    expect run_command("invent --help").stdout.contains("how many recipes it has (1 to 10000000)")
    expect run_command("ask -b missing")
      == CommandResult { exit_code: 2, stderr: "oracle: \"missing\": no such file or folder\n" }
  })
}

test "a cook starts a cookbook, mends and renames its ingredients, and asks about it"
    with scenarios {
  with_no_files(() => {
    recipes = """
      plum pie : shortcrust(base) , plum ( star ),custard (sauce)
      what's cooking: shortcrust (base), plum (star), custard (sauce)
        # Two spellings in one run
      crumble: oats (base), plums (star), custard (sauce), hazlenuts (crunch)
      toast: bread (base), butter (sauce)
      """

    expect output_of("add tin.book", recipes) == """
      New ingredient: shortcrust
      New ingredient: plum
      New ingredient: custard
      New ingredient: oats
      New ingredient: plums
      New ingredient: hazlenuts
      New ingredient: bread
      New ingredient: butter
      Added 4, replaced 0, unchanged 0. The cookbook has 4 recipes.

      """

    two_stars = "tea: water (base), milk (sauce)\nfruit salad: apple (star), pear (star)\n"
    expect run_command("add tin.book", two_stars) == CommandResult {
      exit_code: 1,
      stderr: "oracle: line 2: The recipe has more than one star.\n",
    }

    mended = """
      crumble: oats (base), plum (star), custard (sauce), hazelnuts (crunch)
      toast: butter (sauce), bread (base)
      """

    expect output_of("add tin.book --replace", mended) == """
      New ingredient: hazelnuts (close to hazlenuts)
      Added 0, replaced 1, unchanged 1. The cookbook has 4 recipes.

      """

    expect output_of("rename tin.book plums damsons") == "Renamed plums to damsons in 0 recipes.\n"
    expect output_of("list --book tin.book") == """
      plum pie: shortcrust (base), plum (star), custard (sauce)
      what's cooking: shortcrust (base), plum (star), custard (sauce)
      crumble: oats (base), plum (star), custard (sauce), hazelnuts (crunch)
      toast: bread (base), butter (sauce)

      """

    questions = """
      What's like plum pie?
      Hazelnuts is to crumble as what is to toast?
      Sing me a song
      Oats is to toast as what is to crumble?
      What plays butter's part in what's cooking?
      """

    asked = run_command("ask --book tin.book", questions)
    expect asked.exit_code == 1 and asked.stderr.starts_with("oracle: line 3: I don't follow.")
    expect asked.stdout == """
      The dish most like plum pie is what's cooking, 100.0σ above chance.
          100.0σ     0 bits apart  what's cooking
           37.3σ  3132 bits apart  crumble
            1.6σ  4920 bits apart  toast (doubtful)
      Doubtful: I find no clear crunch in toast. My guess is shortcrust, 1.0σ above chance.
        The role of hazelnuts in crumble:
           37.9σ  3105 bits apart  crunch
        The crunch in toast:
            1.0σ  4949 bits apart  shortcrust (doubtful)
            0.6σ  4967 bits apart  custard (doubtful)
            0.4σ  4978 bits apart  damsons (doubtful)
      Doubtful: I find no clear part for oats in toast. My guess is bread, 1.3σ above chance.
        The role of oats in toast:
            1.4σ  4926 bits apart  seasoning (doubtful)
        The seasoning in crumble:
            1.3σ  4931 bits apart  bread (doubtful)
            0.8σ  4960 bits apart  butter (doubtful)
            0.6σ  4966 bits apart  damsons (doubtful)
      In what's cooking, the part of butter is played by custard, 49.4σ above chance.
        The role of butter in toast:
           49.4σ  2528 bits apart  sauce
        The sauce in what's cooking:
           49.9σ  2501 bits apart  custard
            0.5σ  4972 bits apart  oats (doubtful)
            0.4σ  4980 bits apart  hazlenuts (doubtful)

      """
  })
}

test "a file that isn't a whole cookbook is refused" with scenarios {
  with_book(() => {
    saved = read_file_bytes("book") else panic("it was just saved")
    write_file("torn", saved[..saved.size - 1])
    write_file("notes", "buy milk")
    expect run_command("list -b torn")
      == CommandResult { exit_code: 2, stderr: "oracle: torn: this cookbook is damaged\n" }
    expect run_command("list -b notes")
      == CommandResult { exit_code: 2, stderr: "oracle: notes: this isn't a cookbook\n" }
  })
}

test "a reader that goes away ends the program quietly" with scenarios {
  with_book(() => {
    session = start_command(each("ask -b book what is like trifle", "list -b book"))
    session.close_output()
    expect session.wait_for_exit(1m) == 141 and session.stderr() == ""
  })
}
