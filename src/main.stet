// Runs a command, and chooses the exit code.
import cli
import io
import ./addition { Refusal, Submission }
import ./book_file
import ./conversation
import ./cookbook { Cookbook }
import ./kitchen
import ./options { Command, Invention, Source, house_recipes, house_seed }
import ./oracle { Oracle }
import ./printer { Printer }
import ./renaming { Objection }

type BadBook { file: Text, reason: book_file.Unreadable }
type OwnRecipes { file: Text }

table Outcome | exit_code: u8 {
  done        | 0
  unanswered  | 1
  refused     | 1
  failed      | 2
  cut_off     | 141  // The reader has gone, as after `| head`.
}

fn main() -> u8 {
  command = options.read_command() catch e { return cli.report(e) }
  outcome = run(command) catch e {
    match e {
      BadBook(bad) => Log.line("oracle: {bad.file}: {bad.reason.message}")
      OwnRecipes(own) =>
        Log.line("oracle: {own.file}: this cookbook has your own recipes, so it's been kept")
      io.Error { reason: :closed, .. } => return Outcome.cut_off.exit_code
      io.Error(error) => Log.line("oracle: {error}")
    }

    Outcome.failed
  }

  outcome.exit_code
}

fn run(command: Command) -> Outcome {
  // No other way of printing lets main report lost output and choose the exit code.
  claim never uses Stdout except [io.write_stdout]

  // Apart from standard input, `ask` and `list` read files only by `read_book`.
  claim never uses files except [read_book, invent, add, rename, io.stdin, conversation.read_batch]

  match command {
    :ask(words, source) => {
      sage = Oracle(open_book(source))
      are_all_answered = if words.is_empty() {
        conversation.answer_input(sage)
      } else {
        conversation.answer_one(sage, words.join(" "))
      }

      if are_all_answered { :done } else { :unanswered }
    }
    :list(source) => list(open_book(source))
    :invent(file, invention) => invent(file, invention)
    :add(file, adding) => add(file, adding.replace) catch Refusal(refusal) {
      report_refusal(refusal)
    }
    :rename(file, old_name, new_name) => rename(file, old_name, new_name) catch Objection(reason) {
      io.print_error("oracle: {reason.text()}")
      Outcome.refused
    }
  }
}

fn open_book(source: Source) -> Cookbook {
  file = source.book else return kitchen.invent(house_seed, house_recipes)
  read_book(file) else fail BadBook { file: file.text(), reason: :foreign }
}

// Returns none if the file is empty.
fn read_book(file: cli.File) -> Cookbook? {
  // The wrong file may be of any size, so none is read whole until its signature is checked.
  claim before io.Reader.read_all(_, _) { book_file.check_signature returned _ }
  claim never uses files except [io.reader, io.Reader.fill, io.Reader.read_all]

  var input = io.reader(file.path())
  if input.fill(book_file.signature.size) == 0 { return none }

  book_file.check_signature(input.buffered()) catch reason {
    fail BadBook { file: file.text(), reason }
  }

  decode_book(file, input.read_all())
}

fn decode_book(file: cli.File, take contents: List<u8>) -> Cookbook? {
  if contents.is_empty() { return none }
  book_file.decode(contents) catch reason { fail BadBook { file: file.text(), reason } }
}

// Fails if the name leads to a file that's neither empty nor a cookbook that opens. A folder, a
// pipe or a device isn't opened, since reading one could wait forever, and no save replaces one.
fn check_opens(file: cli.File) {
  claim never uses files except [io.stat, read_book]

  if io.stat(file.path())?.kind is some(:file) { _ = read_book(file) }
}

fn invent(file: cli.File, invention: Invention) -> Outcome {
  // Nothing is written until the file has passed its check.
  claim before io.update(_, _, _, _) { check_opens returned _ }
  claim before io.save_with(_, _, _) { check_opens returned _ and is_special returned true }
  claim never uses files except [check_opens, is_special, io.update, io.save_with]

  // No bytes are made for the file until what it holds has been checked for the cook's own recipes.
  claim before book_file.encode(_) { last check_invented returned _ }

  check_opens(file)
  var ingredient_count = 0
  if is_special(file) {
    // This refuses all but /dev/null, which would only drop the bytes.
    io.save_with(file.path(), _ => {})
    ingredient_count = kitchen.invent(invention.seed, invention.recipes).heading.ingredients.size
  } else {
    // Other runs wait from here until the save, so none can add a recipe after the check.
    io.update(file.path(), saved => {
      check_invented(file, saved else [])
      book = kitchen.invent(invention.seed, invention.recipes)
      ingredient_count = book.heading.ingredients.size
      book_file.encode(book)
    })
  }

  recipes = invention.recipes.with_noun("recipe", "recipes")
  io.write_stdout("Saved {recipes} made from {ingredient_count} ingredients.\n")
  :done
}

// Fails unless the contents are empty, or a cookbook with no recipe of the cook's own.
fn check_invented(file: cli.File, contents: [u8]) {
  book = decode_book(file, contents) else return
  if not kitchen.is_invented(book) { fail OwnRecipes { file: file.text() } }
}

// Whether the name leads to a folder, a pipe or a device.
fn is_special(file: cli.File) -> Bool { io.stat(file.path())?.kind is not (none | some(:file)) }

fn add(file: cli.File, may_replace: Bool) -> Outcome {
  // All the recipes go in one save, once the file has passed its check.
  claim before io.update(_, _, _, _) { check_opens returned _ }
  claim io.update.calls.size <= 1
  claim never uses files except [check_opens, io.each_stdin_line, io.update]

  // No recipe is reported as added until it's been saved.
  claim before io.write_stdout(_) { io.update returned _ }

  check_opens(file)

  // The input is read first, so that a cook who's still typing keeps no other run waiting.
  var lines = List<Text>()
  io.each_stdin_line(line => lines.push(line.utf8_lossy()))
  submission = Submission(lines)

  var output = ""
  io.update(file.path(), saved => {
    contents = saved else []
    book = decode_book(file, contents) else Cookbook.blank(house_seed)
    (revised, report) = submission.add_to(book, may_replace)
    output = report.text()

    // If it's given back the same bytes, `update` doesn't write the file.
    if report.has_changes() { book_file.encode(revised) } else { contents }
  })

  io.write_stdout(output)
  :done
}

fn report_refusal(refusal: Refusal) -> Outcome {
  match refusal {
    :no_recipes => io.print_error("oracle: There are no recipes to add.")
    :bad_lines(lines) => for line in lines { io.print_error("oracle: {line.text()}") }
  }

  :refused
}

fn rename(file: cli.File, old_name: Str, new_name: Str) -> Outcome {
  // There's one save, once the file has passed its check, and nothing is printed before it.
  claim before io.update(_, _, _, _) { check_opens returned _ }
  claim io.update.calls.size <= 1
  claim never uses files except [check_opens, io.update]
  claim before io.write_stdout(_) { io.update returned _ }

  // No bytes are made for the file if the rename is refused.
  claim before book_file.encode(_) { last renaming.rename returned _ }

  check_opens(file)
  var output = ""
  io.update(file.path(), saved => {
    contents = saved else fail io.error(file.path(), :missing)
    book = decode_book(file, contents) else fail BadBook { file: file.text(), reason: :foreign }
    (renamed, report) = renaming.rename(book, old_name, new_name)
    output = "{report.text()}\n"
    book_file.encode(renamed)
  })

  io.write_stdout(output)
  :done
}

fn list(book: Cookbook) -> Outcome {
  var output = Printer()
  for dish in 0..book.size { output.print("{book.describe(dish)}\n") }
  output.flush()
  :done
}
