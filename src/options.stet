// The command line. The comments on `Command` and its fields become the text of --help.
import cli

// The house cookbook is the one that's used if none is named.
pub const house_seed = 1
pub const house_recipes = 50_000

// This only limits `invent`. A saved cookbook may be larger.
const max_recipes_to_invent = 10_000_000

// Answers a cook's questions, such as "What plays basil's part in a trifle?"
pub type Command =
  | ask(question: List<Text>, Source)  // answer a question, or else each line of standard input
  | list(Source)  // print every recipe
  | invent(file: cli.File, Invention)  // invent a cookbook and save it
  | add(file: cli.File, Adding)  // add the recipes on standard input to a cookbook
  | rename(file: cli.File, old: Text, new: Text)  // change an ingredient's name in a cookbook

pub data Source {
  book: cli.File?,  // a saved cookbook to use in place of the house one
}

pub data Invention {
  recipes: RecipeCount = house_recipes,  // how many recipes it has
  seed: Int = house_seed,                // chooses the dishes and the vectors
}

pub data Adding {
  replace: Bool,  // let a dish that's in the cookbook take a different recipe
}

pub type RecipeCount = Int where 1 <= it <= max_recipes_to_invent

Command is cli.Cli
Source is cli.Cli { book as "-b --book FILE" }
Invention is cli.Cli { recipes as "-n --recipes N", seed as "-s --seed N" }
Adding is cli.Cli

pub fn read_command() -> Command fails cli.Error {
  cli.read<Command>("oracle") catch e { fail with_limit_named(e) }
}

// Of a number that's too large for an Int, the library would only say that it's out of range.
fn with_limit_named(take error: cli.Error) -> cli.Error {
  if error.reason is not :invalid or error.name.unquoted() != "--recipes" { return error }
  cli.invalid("oracle", "--recipes must be 1 to {max_recipes_to_invent}")
}
