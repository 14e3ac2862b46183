// Takes a cook's questions in batches, and prints the replies.
import io
import tasks
import ./answer
import ./cookbook { Cookbook }
import ./oracle { Oracle }
import ./printer { Printer }

// Questions that arrive together are answered together, up to about this many bytes of them,
// or as many as come in this time.
const batch_bytes = 1 << 20
const batch_time = 20ms

// Returns whether the question could be answered.
pub fn answer_one(sage: Oracle, line: Text) -> Bool { answer_batch(sage, [line], _ => "oracle: ") }

// Answers the lines of standard input as they come, and carries on past any that it can't answer.
// Returns whether it answered them all.
pub fn answer_input(sage: Oracle) -> Bool {
  has_cook = Terminal.is_terminal(:input) and Terminal.is_terminal(:output)
  if has_cook { io.write_stdout(greeting(sage.book)) }

  var input = io.stdin(), line_number = 0, are_all_answered = true
  loop {
    if has_cook { io.write_stdout("\n> ") }
    batch = read_batch(edit input, if has_cook { 0 } else { batch_bytes })
    if batch.is_empty() { break }

    var lines = List<Text>(), line_numbers = List<Int>()
    for line in take batch {
      line_number += 1
      if line.is_blank() { continue }
      lines.push(line)
      line_numbers.push(line_number)
    }

    is_batch_answered = answer_batch(sage, lines, i => {
      if has_cook { "" } else { "oracle: line {line_numbers[i]}: " }
    })

    if not is_batch_answered { are_all_answered = false }
  }

  if has_cook { io.write_stdout("\n") }
  are_all_answered
}

// Prints each line's reply, or says on standard error, after its prefix, why there's none.
// Returns whether it answered them all.
fn answer_batch(sage: Oracle, lines: [Text], prefix: fn(Size) -> Text) -> Bool {
  var output = Printer(), are_all_answered = true
  answer.reply_to_each(sage, lines, (i, reply) => {
    match reply {
      :answer(text) => output.print(text)
      :refusal(reason) => {
        output.flush()
        io.print_error("{prefix(i)}{reason.text()}")
        are_all_answered = false
      }
    }
  })

  output.flush()
  are_all_answered
}

// Waits for a line, and adds those that have come with it, until it has `max_bytes` more. Returns
// no lines at the end of the input.
fn read_batch(edit input: io.Reader, max_bytes: Size) -> List<Text> {
  var lines: List<Text> = [(input.read_line() else return []).utf8_lossy()]

  // Whoever sent just one line may be waiting for its answer, and shouldn't be kept at all.
  if input.buffered().is_empty() { return lines }

  start = input.position()
  deadline = Clock.monotonic() + batch_time
  while input.position() - start < max_bytes and has_line_ready(edit input, deadline) {
    lines.push((input.read_line() else break).utf8_lossy())
  }

  lines
}

// Gives the sender a moment to finish another line. If reading fails, the lines in hand are
// answered first, and the next read fails in the same way.
fn has_line_ready(edit input: io.Reader, deadline: MonotonicTime) -> Bool {
  var searched = 0
  while not input.buffered()[searched..].has('\n') {
    if Clock.monotonic() > deadline { return false }
    searched = input.buffered().size
    :whole(size) = tasks.within(1ms, () => input.fill(searched + 1)) catch io.Error(_) {
      return false
    } else return false

    if size == searched { break }  // The input has ended.
  }

  true
}

fn greeting(book: Cookbook) -> Text {
  count = book.size.with_noun("dish", "dishes")
  "I know {count}. Ask in one of these ways, or press Ctrl-D to leave:\n{answer.example_lines()}\n"
}
