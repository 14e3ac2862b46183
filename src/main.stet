// The command line. This is the only module that touches files or the terminal.
import cli
import io
import tasks
import ./addition { Refusal, Submission }
import ./answer
import ./book_file
import ./cookbook { Cookbook }
import ./kitchen
import ./oracle { Oracle }
import ./renaming { Objection }

// The house cookbook is the one that's used if none is named.
const house_seed = 1
const house_recipes = 50_000

// This only limits `invent`. A saved cookbook may be larger.
const max_recipes_to_invent = 10_000_000

// Questions that arrive together are answered together, up to about this many bytes of them,
// or as many as come in this time.
const batch_bytes = 1 << 20
const batch_time = 20ms

const output_buffer_bytes = 1 << 16

// Answers a cook's questions, such as "What plays basil's part in a trifle?"
type Command =
  | ask(question: List<Text>, Source)  // answer a question, or else each line of standard input
  | list(Source)  // print every recipe
  | invent(file: cli.File, Invention)  // invent a cookbook and save it
  | add(file: cli.File, Adding)  // add the recipes on standard input to a cookbook
  | rename(file: cli.File, old: Text, new: Text)  // change an ingredient's name in a cookbook

data Source {
  book: cli.File?,  // a saved cookbook to use in place of the house one
}

data Invention {
  recipes: RecipeCount = house_recipes,  // how many recipes it has
  seed: Int = house_seed,                // chooses the dishes and the vectors
}

data Adding {
  replace: Bool,  // let a dish that's in the cookbook take a different recipe
}

type RecipeCount = Int where 1 <= it <= max_recipes_to_invent

Command is cli.Cli
Source is cli.Cli { book as "-b --book FILE" }
Invention is cli.Cli { recipes as "-n --recipes N", seed as "-s --seed N" }
Adding is cli.Cli

type BadBook { file: Text, reason: book_file.Unreadable }
type OwnRecipes { file: Text }

table Outcome | exit_code: u8 {
  done        | 0
  unanswered  | 1
  refused     | 1
  failed      | 2
  cut_off     | 141  // The reader has gone, as after `| head`.
}

fn main() -> u8 {
  command = cli.read<Command>("oracle") catch e { return cli.report(with_limit_named(e)) }
  outcome = run(command) catch e {
    match e {
      BadBook(bad) => Log.line("oracle: {bad.file}: {bad.reason.message}")
      OwnRecipes(own) =>
        Log.line("oracle: {own.file}: this cookbook has your own recipes, so it's been kept")
      io.Error { reason: :closed, .. } => return Outcome.cut_off.exit_code
      io.Error(error) => Log.line("oracle: {error}")
    }

    Outcome.failed
  }

  outcome.exit_code
}

// Of a number that's too large for an Int, the library would only say that it's out of range.
fn with_limit_named(take error: cli.Error) -> cli.Error {
  if error.reason is not :invalid or error.name.unquoted() != "--recipes" { return error }
  cli.invalid("oracle", "--recipes must be 1 to {max_recipes_to_invent}")
}

fn run(command: Command) -> Outcome {
  // No other way of printing lets main report lost output and choose the exit code.
  claim never uses Stdout except [io.write_stdout]

  // Apart from standard input, `ask` and `list` read files only by `read_book`.
  claim never uses files except [read_book, invent, add, rename, io.stdin, read_batch]

  match command {
    :ask(words, source) => {
      sage = Oracle(open_book(source))
      if words.is_empty() { converse(sage) } else { ask(sage, [words.join(" ")], _ => "oracle: ") }
    }
    :list(source) => list(open_book(source))
    :invent(file, invention) => invent(file, invention)
    :add(file, adding) => add(file, adding.replace) catch Refusal(refusal) {
      report_refusal(refusal)
    }
    :rename(file, old_name, new_name) => rename(file, old_name, new_name) catch Objection(reason) {
      io.print_error("oracle: {reason.text()}")
      Outcome.refused
    }
  }
}

fn open_book(source: Source) -> Cookbook {
  file = source.book else return kitchen.invent(house_seed, house_recipes)
  read_book(file) else fail BadBook { file: file.text(), reason: :foreign }
}

// Returns none if the file is empty.
fn read_book(file: cli.File) -> Cookbook? {
  // The wrong file may be of any size, so none is read whole until its signature is checked.
  claim before io.Reader.read_all(_, _) { book_file.check_signature returned _ }
  claim never uses files except [io.reader, io.Reader.fill, io.Reader.read_all]

  var input = io.reader(file.path())
  if input.fill(book_file.signature.size) == 0 { return none }

  book_file.check_signature(input.buffered()) catch reason {
    fail BadBook { file: file.text(), reason }
  }

  decode_book(file, input.read_all())
}

fn decode_book(file: cli.File, take contents: List<u8>) -> Cookbook? {
  if contents.is_empty() { return none }
  book_file.decode(contents) catch reason { fail BadBook { file: file.text(), reason } }
}

// Fails if the name leads to a file that's neither empty nor a cookbook that opens. A folder, a
// pipe or a device isn't opened, since reading one could wait forever, and no save replaces one.
fn check_opens(file: cli.File) {
  claim never uses files except [io.stat, read_book]

  if io.stat(file.path())?.kind is some(:file) { _ = read_book(file) }
}

fn invent(file: cli.File, invention: Invention) -> Outcome {
  // Nothing is written until the file has passed its check.
  claim before io.update(_, _, _, _) { check_opens returned _ }
  claim before io.save_with(_, _, _) { check_opens returned _ and is_special returned true }
  claim never uses files except [check_opens, is_special, io.update, io.save_with]

  // No bytes are made for the file until what it holds has been checked for the cook's own recipes.
  claim before book_file.encode(_) { last check_invented returned _ }

  check_opens(file)
  var ingredient_count = 0
  if is_special(file) {
    // This refuses all but /dev/null, which would only drop the bytes.
    io.save_with(file.path(), _ => {})
    ingredient_count = kitchen.invent(invention.seed, invention.recipes).heading.ingredients.size
  } else {
    // Other runs wait from here until the save, so none can add a recipe after the check.
    io.update(file.path(), saved => {
      check_invented(file, saved else [])
      book = kitchen.invent(invention.seed, invention.recipes)
      ingredient_count = book.heading.ingredients.size
      book_file.encode(book)
    })
  }

  recipes = invention.recipes.with_noun("recipe", "recipes")
  io.write_stdout("Saved {recipes} made from {ingredient_count} ingredients.\n")
  :done
}

// Fails unless the contents are empty, or a cookbook with no recipe of the cook's own.
fn check_invented(file: cli.File, contents: [u8]) {
  book = decode_book(file, contents) else return
  if not kitchen.is_invented(book) { fail OwnRecipes { file: file.text() } }
}

// Whether the name leads to a folder, a pipe or a device.
fn is_special(file: cli.File) -> Bool { io.stat(file.path())?.kind is not (none | some(:file)) }

fn add(file: cli.File, may_replace: Bool) -> Outcome {
  // All the recipes go in one save, once the file has passed its check.
  claim before io.update(_, _, _, _) { check_opens returned _ }
  claim io.update.calls.size <= 1
  claim never uses files except [check_opens, io.each_stdin_line, io.update]

  // No recipe is reported as added until it's been saved.
  claim before io.write_stdout(_) { io.update returned _ }

  check_opens(file)

  // The input is read first, so that a cook who's still typing keeps no other run waiting.
  var lines = List<Text>()
  io.each_stdin_line(line => lines.push(line.utf8_lossy()))
  submission = Submission(lines)

  var output = ""
  io.update(file.path(), saved => {
    contents = saved else []
    book = decode_book(file, contents) else Cookbook.blank(house_seed)
    (revised, report) = submission.add_to(book, may_replace)
    output = report.text()

    // If it's given back the same bytes, `update` doesn't write the file.
    if report.has_changes() { book_file.encode(revised) } else { contents }
  })

  io.write_stdout(output)
  :done
}

fn report_refusal(refusal: Refusal) -> Outcome {
  match refusal {
    :no_recipes => io.print_error("oracle: There are no recipes to add.")
    :bad_lines(lines) => for line in lines { io.print_error("oracle: {line.text()}") }
  }

  :refused
}

fn rename(file: cli.File, old_name: Str, new_name: Str) -> Outcome {
  // There's one save, once the file has passed its check, and nothing is printed before it.
  claim before io.update(_, _, _, _) { check_opens returned _ }
  claim io.update.calls.size <= 1
  claim never uses files except [check_opens, io.update]
  claim before io.write_stdout(_) { io.update returned _ }

  // No bytes are made for the file if the rename is refused.
  claim before book_file.encode(_) { last renaming.rename returned _ }

  check_opens(file)
  var output = ""
  io.update(file.path(), saved => {
    contents = saved else fail io.error(file.path(), :missing)
    book = decode_book(file, contents) else fail BadBook { file: file.text(), reason: :foreign }
    (renamed, report) = renaming.rename(book, old_name, new_name)
    output = "{report.text()}\n"
    book_file.encode(renamed)
  })

  io.write_stdout(output)
  :done
}

fn list(book: Cookbook) -> Outcome {
  var output = ""
  for dish in 0..book.size { print(edit output, "{book.describe(dish)}\n") }
  flush(edit output)
  :done
}

// Prints each line's reply, or says on standard error, after its prefix, why there's none.
fn ask(sage: Oracle, lines: [Text], prefix: fn(Size) -> Text) -> Outcome {
  var output = "", outcome = Outcome.done
  answer.reply_to_each(sage, lines, (i, reply) => {
    match reply {
      :answer(text) => print(edit output, text)
      :refusal(reason) => {
        flush(edit output)
        io.print_error("{prefix(i)}{reason.text()}")
        outcome = :unanswered
      }
    }
  })

  flush(edit output)
  outcome
}

// Adds to the output, and writes it once there's enough.
fn print(edit output: Text, text: Str) {
  output.add(text)
  if output.size >= output_buffer_bytes { flush(edit output) }
}

fn flush(edit output: Text) {
  if not output.is_empty() { io.write_stdout(output) }
  output.clear()
}

// Answers the lines of standard input as they come, and carries on past any that it can't answer.
fn converse(sage: Oracle) -> Outcome {
  has_cook = Terminal.is_terminal(:input) and Terminal.is_terminal(:output)
  if has_cook { io.write_stdout(greeting(sage.book)) }

  var input = io.stdin(), line_number = 0, outcome = Outcome.done
  loop {
    if has_cook { io.write_stdout("\n> ") }
    batch = read_batch(edit input, if has_cook { 0 } else { batch_bytes })
    if batch.is_empty() { break }

    var lines = List<Text>(), line_numbers = List<Int>()
    for line in take batch {
      line_number += 1
      if line.is_blank() { continue }
      lines.push(line)
      line_numbers.push(line_number)
    }

    if ask(sage, lines, i => if has_cook { "" } else { "oracle: line {line_numbers[i]}: " })
        is :unanswered {
      outcome = :unanswered
    }
  }

  if has_cook { io.write_stdout("\n") }
  outcome
}

// Waits for a line, and adds those that have come with it, until it has `max_bytes` more. Returns
// no lines at the end of the input.
fn read_batch(edit input: io.Reader, max_bytes: Size) -> List<Text> {
  var lines: List<Text> = [(input.read_line() else return []).utf8_lossy()]

  // Whoever sent just one line may be waiting for its answer, and shouldn't be kept at all.
  if input.buffered().is_empty() { return lines }

  start = input.position()
  deadline = Clock.monotonic() + batch_time
  while input.position() - start < max_bytes and has_line_ready(edit input, deadline) {
    lines.push((input.read_line() else break).utf8_lossy())
  }

  lines
}

// Gives the sender a moment to finish another line. If reading fails, the lines in hand are
// answered first, and the next read fails in the same way.
fn has_line_ready(edit input: io.Reader, deadline: MonotonicTime) -> Bool {
  var searched = 0
  while not input.buffered()[searched..].has('\n') {
    if Clock.monotonic() > deadline { return false }
    searched = input.buffered().size
    :whole(size) = tasks.within(1ms, () => input.fill(searched + 1)) catch io.Error(_) {
      return false
    } else return false

    if size == searched { break }  // The input has ended.
  }

  true
}

fn greeting(book: Cookbook) -> Text {
  count = book.size.with_noun("dish", "dishes")
  "I know {count}. Ask in one of these ways, or press Ctrl-D to leave:\n{answer.example_lines()}\n"
}
