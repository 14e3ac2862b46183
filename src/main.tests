// These tests run the real main on a simulated machine. Those of a single command are in
// ask_command.tests and the like, and those of names that any command takes in typed_names.tests.
import server/scenarios { CommandResult, read_file_bytes, run_command, start_command, write_file }
import ./scenes { with_book }

pub fn with_no_files(scene: fn()) { scenarios.run(main, autostart: false, scene) }

test "invent, list and ask give their output and exit codes" with scenarios {
  trifle = "trifle: sponge (base), raspberry (star), custard (sauce), vanilla (seasoning), "
    + "sherry (tang), almonds (garnish)"

  with_book(() => {
    expect run_command("invent small -n 2")
      == CommandResult { stdout: "Saved 2 recipes made from 11 ingredients.\n" }
    expect run_command("list -b small").stdout.lines()[1..] == [trifle]
    expect run_command("ask -b small what is in a trifle") == CommandResult { stdout: "{trifle}\n" }
    expect run_command("ask -b small what is in dal") == CommandResult {
      exit_code: 1,
      stderr: "oracle: The cookbook has no dish called \"dal\".\n",
    }

    expect run_command("invent empty -n 0").exit_code == 2
    expect run_command("invent --help").stdout.contains("how many recipes it has (1 to 10000000)")
    expect run_command("ask -b missing")
      == CommandResult { exit_code: 2, stderr: "oracle: \"missing\": no such file or folder\n" }
  })
}

test "a file that isn't a whole cookbook is refused" with scenarios {
  with_book(() => {
    saved = read_file_bytes("book") else panic("it was just saved")
    write_file("torn", saved[..saved.size - 1])
    write_file("notes", "buy milk")
    expect run_command("list -b torn")
      == CommandResult { exit_code: 2, stderr: "oracle: torn: this cookbook is damaged\n" }
    expect run_command("list -b notes")
      == CommandResult { exit_code: 2, stderr: "oracle: notes: this isn't a cookbook\n" }
  })
}

test "a reader that goes away ends the program quietly" with scenarios {
  with_book(() => {
    session = start_command(each("ask -b book what is like trifle", "list -b book"))
    session.close_output()
    expect session.wait_for_exit(1m) == 141 and session.stderr() == ""
  })
}
