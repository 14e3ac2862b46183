// Opens, checks and saves the cookbook files that the command line names.
import cli
import io
import ./book_file
import ./cookbook { Cookbook }

pub data BadBook { file: Text, reason: book_file.Unreadable }

// What a file may hold without being refused outright. It's for each command to say what it makes
// of a missing or empty one.
pub type Contents = missing | empty | book(Cookbook)

// Refuses a file that's missing or empty.
pub fn Contents.require_book(take self, file: cli.File) -> Cookbook {
  match take self {
    :missing => fail io.error(file.path(), :missing)
    :empty => fail BadBook { file: file.text(), reason: :foreign }
    :book(book) => book
  }
}

pub fn open(file: cli.File) -> Cookbook { read_book(file).require_book(file) }

// Fails if the file is missing.
fn read_book(file: cli.File) -> Contents {
  // The wrong file may be of any size, so none is read whole until its signature is checked.
  claim before io.Reader.read_all(_, _) { book_file.check_signature returned _ }
  claim never uses files except [io.reader, io.Reader.fill, io.Reader.read_all]

  var input = io.reader(file.path())
  if input.fill(book_file.signature.size) == 0 { return :empty }

  book_file.check_signature(input.buffered()) catch reason {
    fail BadBook { file: file.text(), reason }
  }

  decode_book(file, input.read_all())
}

fn decode_book(file: cli.File, take saved: List<u8>) -> Contents {
  if saved.is_empty() { return :empty }
  :book(book_file.decode(saved) catch reason { fail BadBook { file: file.text(), reason } })
}

// A file that has passed `check_opens`, which is the only kind that can be saved to.
//
// So a cookbook is decoded twice. The check comes before the command waits for its input or its
// turn, and refuses a huge wrong file at its signature, where `update` would read all of it. But
// another run may have saved since, so `update` has to read the file again once it has its turn.
pub type CheckedFile { file: cli.File }

// Fails if the name leads to a file that's neither empty nor a cookbook that opens. A folder, a
// pipe or a device isn't opened, since reading one could wait forever, and no save replaces one.
pub fn check_opens(file: cli.File) -> CheckedFile {
  claim never uses files except [io.stat, read_book]

  if io.stat(file.path())?.kind is some(:file) { _ = read_book(file) }
  CheckedFile { file }
}

// The cookbook to save, or none to keep the saved one, and what to tell the cook afterwards.
pub data Update { book: Cookbook?, report: Text }

// Saves what `change` makes of the file's contents, and returns its report. Other runs wait from
// the read until the save, so none of their work is lost. If some other program writes the file
// meanwhile, `change` is called again.
pub fn CheckedFile.update<E>(self, change: pure fn(take Contents) -> Update fails E) -> Text {
  var report = ""
  io.update(@file.path(), saved => {
    update = change(if saved is some(bytes) { decode_book(@file, bytes) } else { :missing })
    report = update.report

    // If it's given back the same bytes, `io.update` doesn't write the file.
    if update.book is some(book) { book_file.encode(book) } else { saved else [] }
  })

  report
}

// Does the same, but also takes /dev/null, as an empty file that drops whatever is saved.
pub fn CheckedFile.update_or_drop<E>(
  self,
  change: pure fn(take Contents) -> Update fails E,
) -> Text {
  if not is_special(@file) { return @update(change) }

  io.save_with(@file.path(), _ => {})  // This refuses all but /dev/null.
  change(:empty).report
}

// Whether the name leads to a folder, a pipe or a device.
fn is_special(file: cli.File) -> Bool { io.stat(file.path())?.kind is not (none | some(:file)) }
