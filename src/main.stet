// The command line. This is the only module that touches files or the terminal.
import cli
import io
import ./answer
import ./book_file
import ./cookbook { Cookbook }
import ./kitchen
import ./oracle { Oracle }

// The house cookbook is the one that's used if none is named.
const house_seed = 1
const house_recipes = 50_000

// Answers a cook's questions, such as "What plays basil's part in a trifle?"
type Command =
  | ask(question: List<Text>, Source)  // answer a question, or else each line of standard input
  | list(Source)                       // print every recipe
  | invent(file: cli.File, Invention)  // invent a cookbook and save it

data Source {
  book: cli.File?,  // a saved cookbook to use in place of the house one
}

data Invention {
  recipes: RecipeCount = house_recipes,  // how many recipes it has
  seed: Int = house_seed,                // chooses the dishes and the vectors
}

type RecipeCount = Int where it >= 1

Command is cli.Cli
Source is cli.Cli { book as "-b --book FILE" }
Invention is cli.Cli { recipes as "-n --recipes N", seed as "-s --seed N" }

type BadBook { file: Text, reason: book_file.Unreadable }

table Outcome | exit_code: u8 {
  done        | 0
  unanswered  | 1
  failed      | 2
  cut_off     | 141  // The reader has gone, as after `| head`.
}

fn main() -> u8 {
  command = cli.read<Command>("oracle") catch e { return cli.report(e) }
  outcome = run(command) catch e {
    match e {
      BadBook(bad) => Log.line("oracle: {bad.file}: {bad.reason.message}")
      io.Error { reason: :closed, .. } => return Outcome.cut_off.exit_code
      io.Error(error) => Log.line("oracle: {error}")
    }

    Outcome.failed
  }

  outcome.exit_code
}

fn run(command: Command) -> Outcome {
  match command {
    :ask(words, source) => {
      sage = Oracle(open_book(source))
      if words.is_empty() { converse(sage) } else { ask(sage, words.join(" "), "oracle: ") }
    }
    :list(source) => list(open_book(source))
    :invent(file, invention) => invent(file.path(), invention)
  }
}

fn open_book(source: Source) -> Cookbook {
  file = source.book else return kitchen.invent(house_seed, house_recipes)
  saved = io.read(file.path())
  book_file.decode(saved) catch reason { fail BadBook { file: file.text(), reason } }
}

fn invent(path: Path, invention: Invention) -> Outcome {
  book = kitchen.invent(invention.seed, invention.recipes)
  io.save_with(path, add => {
    add(book_file.preamble(book))
    add(book.cells.bytes)
  })

  recipes = book.size.with_noun("recipe", "recipes")
  Console.print("Saved {recipes} made from {book.heading.ingredients.size} ingredients.")
  :done
}

fn list(book: Cookbook) -> Outcome {
  for dish in 0..book.size { Console.print(book.describe(dish)) }
  :done
}

// Prints the reply, or says on standard error, after `prefix`, why there's none.
fn ask(sage: Oracle, line: Str, prefix: Str) -> Outcome {
  reply = answer.reply(sage, line) catch e {
    io.print_error("{prefix}{e.text()}")
    return :unanswered
  }

  io.write_stdout(reply)
  :done
}

// Answers each line of standard input as it comes, and carries on past any that it can't answer.
fn converse(sage: Oracle) -> Outcome {
  has_cook = Terminal.is_terminal(:input) and Terminal.is_terminal(:output)
  if has_cook { io.write_stdout(greeting(sage.book)) }

  var input = io.stdin(), line_number = 0, outcome = Outcome.done
  loop {
    if has_cook { io.write_stdout("\n> ") }
    line = (input.read_line() else break).utf8_lossy()
    line_number += 1
    if line.is_blank() { continue }
    prefix = if has_cook { "" } else { "oracle: line {line_number}: " }
    if ask(sage, line, prefix) is :unanswered { outcome = :unanswered }
  }

  if has_cook { io.write_stdout("\n") }
  outcome
}

fn greeting(book: Cookbook) -> Text {
  count = book.size.with_noun("dish", "dishes")
  "I know {count}. Ask in one of these ways, or press Ctrl-D to leave:\n{answer.example_lines()}\n"
}
