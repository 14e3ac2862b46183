// `invent`, run on a simulated machine.
import sim
import server/scenarios {
  CommandResult, check_all_or_nothing, check_concurrent, read_file_bytes, run_command, write_file,
}
import ./book_file
import ./books { listing, with_lines }
import ./cookbook { Cookbook }
import ./kitchen
import ./main { with_no_files }
import ./scenes {
  GivenFile, all_files, output_of, own_recipes_kept, refusal_of, run_without_change, with_book,
}

test "more than ten million recipes are refused, and no file is touched" with scenarios {
  count = each("10000001", "92337203685477580", "1000000000000000000000000000000000000000000")
  with_book(() => {
    expect run_without_change("invent {each("book", "big.book")} {each("--recipes", "-n")} {count}")
      == CommandResult {
        exit_code: 2,
        stderr: "oracle: --recipes must be 1 to 10000000 (see --help)\n",
      }
  })
}

test "invent spares a file of text" with scenarios {
  (text, reason) = each(
    ("Trifle: soak the sponge overnight.\n", "this isn't a cookbook"),
    ("COOKBOOK IDEAS\nTrifle: soak the sponge overnight.\n", "this cookbook is damaged"),
  )

  with_no_files(() => {
    write_file("notes.txt", text)
    expect run_command("invent notes.txt --recipes 20")
      == CommandResult { exit_code: 2, stderr: "oracle: notes.txt: {reason}\n" }
    expect scenarios.read_file("notes.txt") == text
  })
}

test "invent replaces an empty file or a cookbook, and refuses any other as --book does" (
  given: GivenFile,
) with scenarios {
  with_no_files(() => {
    name = given.write()
    if not given.is_usable() {
      expect run_without_change("invent {name} -n 3") == refusal_of(name)
      return
    }

    _ = output_of("invent fresh -n 3")
    var expected = all_files()
    expected["file"] = read_file_bytes("fresh") else panic("it was just saved")
    expect output_of("invent {name} -n 3") == "Saved 3 recipes made from 16 ingredients.\n"
    expect all_files() == expected
  })
}

test "invent spares a cookbook that differs in any way from the one that it would make"
    with scenarios {
  book = kitchen.invent(1, 20)
  lines = listing(book)
  blank = Cookbook.blank(1)
  saved = book_file.encode(
    each(
      with_lines(book, ["toast: bread (base), ham (star)"]),
      with_lines(book, ["{book.name(19)}: bread (base), ham (star)"]),
      with_lines(blank, lines[..19] + ["my {lines[19]}"]),
      with_lines(blank, lines[..18] + [lines[19], lines[18]]),
      with_lines(blank, lines.map(line => line.replace("sherry", "port"))),
      with_lines(Cookbook.blank(2), lines),
    )
  )

  with_book(() => {
    write_file("book", saved)
    expect run_without_change("invent book -n 20") == own_recipes_kept("book")
  })
}

test "invent spares a renamed cookbook until the rename is undone" with scenarios {
  with_book(() => {
    at_first = all_files()
    _ = output_of("rename book basil herb")
    expect run_command("invent book -n 3") == own_recipes_kept("book")
    _ = output_of("rename book herb basil")
    expect all_files() == at_first
    _ = output_of("invent book -n 3")
  })
}

test "invent replaces its own dishes, however they came to be in the file" with scenarios {
  book = kitchen.invent(1, 20)
  lines = listing(book)
  changed = with_lines(book, ["{book.name(19)}: bread (base), tripe (star)"])
  saved =
    book_file.encode(with_lines(each(Cookbook.blank(1), kitchen.invent(1, 19), changed), lines))
  with_book(() => {
    write_file("book", saved)
    expect run_command("invent book -n 3").exit_code == 0
    expect read_file_bytes("book") == book_file.encode(kitchen.invent(1, 3))
  })
}

test "invent spares text that's put in the file before the save begins" with scenarios {
  name = each("book", "new")
  with_book(() => {
    at_first = all_files()
    operation = each(1..=60)
    (ended, was_in_time) = sim.pause_at_file_operation(
      operation,
      1m,
      () => run_command("invent {name} -n 3"),
      _ => {
        // A save begins by making a hidden file, once the cookbook has been invented.
        is_before_save = all_files() == at_first
        write_file(name, "buy milk")
        is_before_save
      },
    )

    if operation == 1 { expect was_in_time == true }
    if operation == 60 { expect was_in_time is none }  // So no operation was left out.
    if was_in_time == true {
      expect ended.exit_code == 2 and scenarios.read_file(name) == "buy milk"
      expect all_files().all((other, _) => other == "book" or other == name)
    }
  })
}

test "whatever fails as invent saves, the file has the old cookbook or the new one" with scenarios {
  with_book(() => check_all_or_nothing("invent book -n 3", reads: ["list -b book"]))
}

test "an invent and another command at once act as if one ran after the other" with scenarios {
  other = each("invent book -n 4", "list -b book")
  with_book(() => check_concurrent("invent book -n 3", other))
}
