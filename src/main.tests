// These tests run the real main on a simulated machine.
import bytes
import crc
import file_details
import sim
import server/scenarios {
  CommandResult, becomes_true, check_all_or_nothing, check_concurrent, read_file_bytes, run_command,
  start_command, write_file,
}
import ./addition
import ./plain_kitchen

// Starts with a cookbook of 30 recipes in the file "book".
fn with_book(scene: fn()) {
  scenarios.run(main, autostart: false, () => {
    expect run_command("invent book --recipes 30 --seed 7").exit_code == 0
    scene()
  })
}

test "a saved cookbook gives the answers of one that was never saved" with scenarios {
  unsaved = Oracle(kitchen.invent(7, 30))
  questions = List
    .filled_by(30, dish => unsaved.book.name(dish))
    .flat_map(name => ["What plays basil's part in {name}?", "What is like {name}?"])

  var expected = ""
  answer.reply_to_each(unsaved, questions, (_, reply) => {
    :answer(text) = reply else panic("every dish is in the book")
    expected.add(text)
  })

  with_book(() => {
    expect run_command("ask -b book", input: questions.join("\n"))
      == CommandResult { stdout: expected }
  })
}

test "each command, and each exit code" with scenarios {
  trifle = "trifle: sponge (base), raspberry (star), custard (sauce), vanilla (seasoning), "
    + "sherry (tang), almonds (garnish)"

  with_book(() => {
    expect run_command("invent small -n 2")
      == CommandResult { stdout: "Saved 2 recipes made from 11 ingredients.\n" }
    expect run_command("list -b small").stdout.lines()[1..] == [trifle]
    expect run_command("ask -b small what is in a trifle") == CommandResult { stdout: "{trifle}\n" }
    expect run_command("ask -b small what is in dal") == CommandResult {
      exit_code: 1,
      stderr: "oracle: The cookbook has no dish called \"dal\".\n",
    }

    expect run_command("invent empty -n 0").exit_code == 2
    expect run_command("invent --help").stdout.contains("how many recipes it has (1 to 10000000)")
    expect run_command("ask -b missing")
      == CommandResult { exit_code: 2, stderr: "oracle: \"missing\": no such file or folder\n" }
  })
}

test "more than ten million recipes are refused, and no file is touched" with scenarios {
  count = each("10000001", "92337203685477580", "1000000000000000000000000000000000000000000")
  with_book(() => {
    at_first = all_files()
    expect run_command("invent {each("book", "big.book")} {each("--recipes", "-n")} {count}")
      == CommandResult {
        exit_code: 2,
        stderr: "oracle: --recipes must be 1 to 10000000 (see --help)\n",
      }

    expect all_files() == at_first
  })
}

test "a file that isn't a whole cookbook is refused" with scenarios {
  with_book(() => {
    saved = read_file_bytes("book") else panic("it was just saved")
    write_file("torn", saved[..saved.size - 1])
    write_file("notes", "buy milk")
    expect run_command("list -b torn")
      == CommandResult { exit_code: 2, stderr: "oracle: torn: this cookbook is damaged\n" }
    expect run_command("list -b notes")
      == CommandResult { exit_code: 2, stderr: "oracle: notes: this isn't a cookbook\n" }
  })
}

test "invent spares a file of text" with scenarios {
  (text, reason) = each(
    ("Trifle: soak the sponge overnight.\n", "this isn't a cookbook"),
    ("COOKBOOK IDEAS\nTrifle: soak the sponge overnight.\n", "this cookbook is damaged"),
  )

  scenarios.run(main, autostart: false, () => {
    write_file("notes.txt", text)
    expect run_command("invent notes.txt --recipes 20")
      == CommandResult { exit_code: 2, stderr: "oracle: notes.txt: {reason}\n" }
    expect scenarios.read_file("notes.txt") == text
  })
}

// What may be in the file that invent is given.
type Contents =
  | empty
  | cookbook
  | noise(u8, List<u8>)
  | noise_after_signature(List<u8>)
  | noise_after_checksum(List<u8>)
  | cut_short(at: u16)
  | flipped(at: u16, bit: u8)
  | extended(u8)

fn with_header(body: [u8]) -> List<u8> { concat(["COOKBOOK", crc.crc32(0, body).le_bytes(), body]) }

fn Contents.made_from(self, take saved: List<u8>) -> List<u8> {
  match self {
    :empty => []
    :cookbook => saved
    :noise(first, rest) => concat([[first], rest])
    :noise_after_signature(rest) => concat(["COOKBOOK", rest])
    :noise_after_checksum(rest) => with_header(rest)
    :cut_short(at) => copy saved[..1 + at % (saved.size - 1)]
    :flipped(at, bit) => {
      saved[at % saved.size] ^= u8(1) << (bit % 8)
      saved
    }
    :extended(last) => saved + [last]
  }
}

fn all_files() -> Map<Text, List<u8>> { scenarios.main_host().edit_disk(disk => copy disk.files) }

test "invent replaces an empty file or a cookbook, and refuses any other as --book does" (
  contents: Contents,
  is_first_format: Bool,
  is_linked: Bool,
  is_unreadable: Bool,
) with scenarios {
  book = kitchen.invent(7, 2)
  saved = if is_first_format {
    with_header(bytes.encode(plain_kitchen.invent(7, 2)))
  } else {
    book_file.encode(book)
  }

  scenarios.run(main, autostart: false, () => {
    expect run_command("invent fresh -n 3").exit_code == 0
    write_file("file", contents.made_from(saved))
    file_details.make_symlink("file", "link")
    if is_unreadable { file_details.chmod("file", 0o200) }

    name: Str = if is_linked { "link" } else { "file" }
    complaint = run_command("list --book {name}").stderr
    var expected = all_files()
    ended = run_command("invent {name} -n 3")
    if contents is :empty | :cookbook and not is_unreadable {
      expect ended == CommandResult { stdout: "Saved 3 recipes made from 16 ingredients.\n" }
      expected["file"] = read_file_bytes("fresh") else panic("it was just saved")
    } else {
      expect ended == CommandResult { exit_code: 2, stderr: complaint }
    }

    expect all_files() == expected
  })
}

fn with_lines(book: Cookbook, lines: [Text]) -> Cookbook {
  addition.Submission(lines).add_to(book, true).0
}

const own_recipes_kept = CommandResult {
  exit_code: 2,
  stderr: "oracle: book: this cookbook has your own recipes, so it's been kept\n",
}

test "invent spares a cookbook that differs in any way from the one that it would make"
    with scenarios {
  book = kitchen.invent(1, 20)
  lines = List.filled_by(20, dish => book.describe(dish))
  blank = kitchen.invent(1, 0)
  saved = book_file.encode(
    each(
      with_lines(book, ["toast: bread (base), ham (star)"]),
      with_lines(book, ["{book.name(19)}: bread (base), ham (star)"]),
      with_lines(blank, lines[..19] + ["my {lines[19]}"]),
      with_lines(blank, lines[..18] + [lines[19], lines[18]]),
      with_lines(blank, lines.map(line => line.replace("sherry", "port"))),
      with_lines(kitchen.invent(2, 0), lines),
    )
  )

  with_book(() => {
    write_file("book", saved)
    at_first = all_files()
    expect run_command("invent book -n 20") == own_recipes_kept and all_files() == at_first
  })
}

test "invent replaces its own dishes, however they came to be in the file" with scenarios {
  book = kitchen.invent(1, 20)
  lines = List.filled_by(20, dish => book.describe(dish))
  changed = with_lines(book, ["{book.name(19)}: bread (base), tripe (star)"])
  saved =
    book_file.encode(with_lines(each(kitchen.invent(1, 0), kitchen.invent(1, 19), changed), lines))
  with_book(() => {
    write_file("book", saved)
    expect run_command("invent book -n 3").exit_code == 0
    expect read_file_bytes("book") == book_file.encode(kitchen.invent(1, 3))
  })
}

test "invent spares text that's put in the file before the save begins" with scenarios {
  name = each("book", "new")
  with_book(() => {
    at_first = all_files()
    operation = each(1..=60)
    (ended, was_in_time) = sim.pause_at_file_operation(
      operation,
      1m,
      () => run_command("invent {name} -n 3"),
      _ => {
        // A save begins by making a hidden file, once the cookbook has been invented.
        is_before_save = all_files() == at_first
        write_file(name, "buy milk")
        is_before_save
      },
    )

    if operation == 1 { expect was_in_time == true }
    if operation == 60 { expect was_in_time is none }  // So no operation was left out.
    if was_in_time == true {
      expect ended.exit_code == 2 and scenarios.read_file(name) == "buy milk"
      expect all_files().all((other, _) => other == "book" or other == name)
    }
  })
}

test "at a terminal, each question is answered as it's typed" with scenarios {
  with_book(() => {
    session = start_command("ask -b book", has_terminal: true)
    expect becomes_true(1s, () => session.stdout().ends_with("> "))
    expect session.stdout().starts_with("I know 30 dishes.")
    session.type_text("What plays basil's part in a trifle?\r")
    expect becomes_true(1s, () => session.stdout().contains("played by vanilla"))
    session.close_input()
    expect session.wait_for_exit(1s) == 0
  })
}

test "whatever fails during a save, the file has the old cookbook or the new one" with scenarios {
  with_book(() => check_all_or_nothing("invent book -n 3", reads: ["list -b book"]))
}

test "two commands at once act as if one ran after the other" with scenarios {
  other = each("invent book -n 4", "list -b book")
  with_book(() => check_concurrent("invent book -n 3", other))
}

test "a reader that goes away ends the program quietly" with scenarios {
  with_book(() => {
    session = start_command(each("ask -b book what is like trifle", "list -b book"))
    session.close_output()
    expect session.wait_for_exit(1m) == 141 and session.stderr() == ""
  })
}

test "whole lines from a pipe are answered while it waits for the rest of another" with scenarios {
  with_book(() => {
    session = start_command("ask -b book")
    session.type_text("what is in dal\n\nwhat is in dahl\nwhat is in pesto\nwhat is in tri")
    expect becomes_true(1s, () => session.stdout().lines().size == 2)
    expect session.stderr().starts_with("oracle: line 3: ")
    session.type_text("fle\nwhat is in tripe")
    expect becomes_true(1s, () => session.stdout().contains("trifle: sponge"))
    session.close_input()
    expect session.wait_for_exit(1s) == 1 and session.stderr().contains("oracle: line 6: ")
  })
}
