// Runs a command, and chooses the exit code.
import cli
import io
import ./addition { Refusal, Submission }
import ./book_file
import ./conversation
import ./cookbook { Cookbook }
import ./kitchen
import ./options { Command, Invention, Source, house_recipes, house_seed }
import ./oracle { Oracle }
import ./printer { Printer }
import ./renaming { Objection }
import ./storage { BadBook, Contents, Update, check_opens }

type OwnRecipes { file: Text }

table Outcome | exit_code: u8 {
  done        | 0
  unanswered  | 1
  refused     | 1
  failed      | 2
  cut_off     | 141  // The reader has gone, as after `| head`.
}

fn main() -> u8 {
  command = options.read_command() catch e { return cli.report(e) }
  outcome = run(command) catch e {
    match e {
      BadBook(bad) => Log.line("oracle: {bad.file}: {bad.reason.message}")
      OwnRecipes(own) =>
        Log.line("oracle: {own.file}: this cookbook has your own recipes, so it's been kept")
      io.Error { reason: :closed, .. } => return Outcome.cut_off.exit_code
      io.Error(error) => Log.line("oracle: {error}")
    }

    Outcome.failed
  }

  outcome.exit_code
}

fn run(command: Command) -> Outcome {
  // No other way of printing lets main report lost output and choose the exit code.
  claim never uses Stdout except [io.write_stdout]

  // Apart from standard input, `ask` and `list` read files only by `read_book`.
  claim never uses files except [
    storage.read_book,
    invent,
    add,
    rename,
    io.stdin,
    conversation.read_batch,
  ]

  match command {
    :ask(words, source) => {
      sage = Oracle(open_book(source))
      are_all_answered = if words.is_empty() {
        conversation.answer_input(sage)
      } else {
        conversation.answer_one(sage, words.join(" "))
      }

      if are_all_answered { :done } else { :unanswered }
    }
    :list(source) => list(open_book(source))
    :invent(file, invention) => invent(file, invention)
    :add(file, adding) => add(file, adding.replace) catch Refusal(refusal) {
      report_refusal(refusal)
    }
    :rename(file, old_name, new_name) => rename(file, old_name, new_name) catch Objection(reason) {
      io.print_error("oracle: {reason.text()}")
      Outcome.refused
    }
  }
}

fn open_book(source: Source) -> Cookbook {
  file = source.book else return kitchen.invent(house_seed, house_recipes)
  storage.open(file)
}

fn invent(file: cli.File, invention: Invention) -> Outcome {
  // Nothing is written until the file has passed its check.
  claim before io.update(_, _, _, _) { check_opens returned _ }
  claim before io.save_with(_, _, _) { check_opens returned _ and storage.is_special returned true }
  claim never uses files except [check_opens, storage.is_special, io.update, io.save_with]

  // No bytes are made for the file until what it holds has been checked for the cook's own recipes.
  claim before book_file.encode(_) { last check_invented returned _ }

  report = check_opens(file).update_or_drop(contents => {
    check_invented(file, contents)
    book = kitchen.invent(invention.seed, invention.recipes)
    recipes = book.size.with_noun("recipe", "recipes")
    summary = "Saved {recipes} made from {book.heading.ingredients.size} ingredients.\n"
    Update { book, report: summary }
  })

  io.write_stdout(report)
  :done
}

// Fails if the file has a recipe of the cook's own. A missing or empty one has none. This takes the
// old cookbook so that its memory is free for the new one.
fn check_invented(file: cli.File, take contents: Contents) {
  if contents is :book(book) and not kitchen.is_invented(book) {
    fail OwnRecipes { file: file.text() }
  }
}

fn add(file: cli.File, may_replace: Bool) -> Outcome {
  // All the recipes go in one save, once the file has passed its check.
  claim before io.update(_, _, _, _) { check_opens returned _ }
  claim io.update.calls.size <= 1
  claim never uses files except [check_opens, io.each_stdin_line, io.update]

  // No recipe is reported as added until it's been saved.
  claim before io.write_stdout(_) { io.update returned _ }

  checked = check_opens(file)

  // The input is read first, so that a cook who's still typing keeps no other run waiting.
  var lines = List<Text>()
  io.each_stdin_line(line => lines.push(line.utf8_lossy()))
  submission = Submission(lines)

  report = checked.update(contents => {
    book = match take contents {
      :missing | :empty => Cookbook.blank(house_seed)
      :book(saved) => saved
    }

    (revised, added) = submission.add_to(book, may_replace)
    Update { book: if added.has_changes() { revised } else { none }, report: added.text() }
  })

  io.write_stdout(report)
  :done
}

fn report_refusal(refusal: Refusal) -> Outcome {
  match refusal {
    :no_recipes => io.print_error("oracle: There are no recipes to add.")
    :bad_lines(lines) => for line in lines { io.print_error("oracle: {line.text()}") }
  }

  :refused
}

fn rename(file: cli.File, old_name: Str, new_name: Str) -> Outcome {
  // There's one save, once the file has passed its check, and nothing is printed before it.
  claim before io.update(_, _, _, _) { check_opens returned _ }
  claim io.update.calls.size <= 1
  claim never uses files except [check_opens, io.update]
  claim before io.write_stdout(_) { io.update returned _ }

  // No bytes are made for the file if the rename is refused.
  claim before book_file.encode(_) { last renaming.rename returned _ }

  report = check_opens(file).update(contents => {
    (book, renamed) = renaming.rename(contents.require_book(file), old_name, new_name)
    Update { book, report: "{renamed.text()}\n" }
  })

  io.write_stdout(report)
  :done
}

fn list(book: Cookbook) -> Outcome {
  var output = Printer()
  for dish in 0..book.size { output.print("{book.describe(dish)}\n") }
  output.flush()
  :done
}
