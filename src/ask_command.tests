// `ask`, run on a simulated machine.
import server/scenarios { CommandResult, becomes_true, run_command, start_command }
import ./answer
import ./books { names_in }
import ./kitchen
import ./oracle { Oracle }
import ./scenes { with_book }

test "a saved cookbook gives the answers of one that was never saved" with scenarios {
  unsaved = Oracle(kitchen.invent(7, 30))
  questions = names_in(unsaved.book)
    .flat_map(name => ["What plays basil's part in {name}?", "What is like {name}?"])

  var expected = ""
  answer.reply_to_each(unsaved, questions, (_, reply) => {
    :answer(text) = reply else panic("every dish is in the book")
    expected.add(text)
  })

  with_book(() => {
    expect run_command("ask -b book", input: questions.join("\n"))
      == CommandResult { stdout: expected }
  })
}

test "at a terminal, each question is answered as it's typed" with scenarios {
  with_book(() => {
    session = start_command("ask -b book", has_terminal: true)
    expect becomes_true(1s, () => session.stdout().ends_with("> "))
    expect session.stdout().starts_with("I know 30 dishes.")
    session.type_text("What plays basil's part in a trifle?\r")
    expect becomes_true(1s, () => session.stdout().contains("played by vanilla"))
    session.close_input()
    expect session.wait_for_exit(1s) == 0
  })
}

test "whole lines from a pipe are answered while it waits for the rest of another" with scenarios {
  with_book(() => {
    session = start_command("ask -b book")
    session.type_text("what is in dal\n\nwhat is in dahl\nwhat is in pesto\nwhat is in tri")
    expect becomes_true(1s, () => session.stdout().lines().size == 2)
    expect session.stderr().starts_with("oracle: line 3: ")
    session.type_text("fle\nwhat is in tripe")
    expect becomes_true(1s, () => session.stdout().contains("trifle: sponge"))
    session.close_input()
    expect session.wait_for_exit(1s) == 1 and session.stderr().contains("oracle: line 6: ")
  })
}
