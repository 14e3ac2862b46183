// Helpers for the tests that run the real main on a simulated machine.
import file_details
import server/scenarios { CommandResult, run_command, write_file }
import ./book_file
import ./books { in_first_format, with_header }
import ./kitchen
import ./main { with_no_files }
import ./plain_kitchen

pub const toast = "toast: bread (base), ham (star)"

// Starts with a cookbook of 30 recipes in the file "book".
pub fn with_book(scene: fn()) {
  with_no_files(() => {
    expect run_command("invent book --recipes 30 --seed 7").exit_code == 0
    scene()
  })
}

// Starts with 60 recipes in "my.book", to which a slip and an unwanted word came and went.
pub fn with_mended_book(scene: fn()) {
  with_no_files(() => {
    _ = output_of("invent my.book --recipes 60 --seed 7")
    recipes = """
      fool: cream (base), raspbery (star)
      cocktail: lettuce (base), shrimp (star), mayonnaise (sauce)
      """

    expect output_of("add my.book", recipes)
      .starts_with("New ingredient: raspbery (close to raspberry)\nNew ingredient: shrimp\n")
    mended = recipes.replace("raspbery", "raspberry").replace("shrimp", "prawn")
    expect output_of("add my.book --replace", mended)
      == "Added 0, replaced 2, unchanged 0. The cookbook has 62 recipes.\n"
    scene()
  })
}

// Runs a command that must succeed with no complaint.
pub fn output_of(command: Str, input: Str = "") -> Text {
  ended = run_command(command, input)
  expect ended.exit_code == 0 and ended.stderr == ""
  ended.stdout
}

pub fn all_files() -> Map<Text, List<u8>> {
  scenarios.main_host().edit_disk(disk => copy disk.files)
}

// Runs a command that must leave every file as it was, and make none.
pub fn run_without_change(command: Str, input: [u8] = []) -> CommandResult {
  at_first = all_files()
  ended = run_command(command, input)
  expect all_files() == at_first
  ended
}

// Returns exit code 2, with the words that `--book` has for a file.
pub fn refusal_of(name: Str) -> CommandResult {
  CommandResult { exit_code: 2, stderr: run_command("list --book {name}").stderr }
}

pub fn own_recipes_kept(file: Str) -> CommandResult {
  CommandResult {
    exit_code: 2,
    stderr: "oracle: {file}: this cookbook has your own recipes, so it's been kept\n",
  }
}

// What may be in the file that a command is given.
pub type Contents =
  | empty
  | cookbook
  | noise(u8, List<u8>)
  | noise_after_signature(List<u8>)
  | noise_after_checksum(List<u8>)
  | cut_short(at: u16)
  | flipped(at: u16, bit: u8)
  | extended(u8)

fn Contents.made_from(self, take saved: List<u8>) -> List<u8> {
  match self {
    :empty => []
    :cookbook => saved
    :noise(first, rest) => concat([[first], rest])
    :noise_after_signature(rest) => concat(["COOKBOOK", rest])
    :noise_after_checksum(rest) => with_header(rest)
    :cut_short(at) => copy saved[..1 + at % (saved.size - 1)]
    :flipped(at, bit) => {
      saved[at % saved.size] ^= u8(1) << (bit % 8)
      saved
    }
    :extended(last) => saved + [last]
  }
}

pub data GivenFile {
  contents: Contents,
  is_first_format: Bool,
  is_linked: Bool,
  is_unreadable: Bool,
}

pub fn GivenFile.is_usable(self) -> Bool { @contents is :empty | :cookbook and not @is_unreadable }

// Writes it as "file", and returns the name to give to a command.
pub fn GivenFile.write(self) -> Text {
  saved = if @is_first_format {
    in_first_format(plain_kitchen.invent(7, 2))
  } else {
    book_file.encode(kitchen.invent(7, 2))
  }

  write_file("file", @contents.made_from(saved))
  file_details.make_symlink("file", "link")
  if @is_unreadable { file_details.chmod("file", 0o200) }
  if @is_linked { "link" } else { "file" }
}
