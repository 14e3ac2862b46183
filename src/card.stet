// A recipe as a cook writes it, on one line: "nan's trifle: sponge (base), peach (star)".
import printf
import ./cookbook { Cookbook, Name, Role, role_count }
import ./wording

pub const max_name_size = 200
const name_chars = ascii_set("abcdefghijklmnopqrstuvwxyz0123456789 '-.&")

// A question is taken apart at these, so it couldn't name anything that had them.
const question_words: List<Text> = ["what", "is to", "part in"]

// For each role in order, the ingredient that plays it.
pub type Parts = [Name?; role_count]

pub data Card { name: Name, parts: Parts }

// Whether a dish has just this card's ingredients, in the same roles.
pub spec fn Card.has_parts_of(self, book: Cookbook, dish: Int) -> Bool {
  every role in 0..role_count { @parts[role] == book.part_name(dish, role) }
}

pub fn Card.is_recipe_of(self, book: Cookbook, dish: Size) -> Bool {
  claim result == @has_parts_of(book, dish)

  for role, part in book.parts(dish) {
    if @parts[role] != part { return false }
  }

  true
}

pub type Flaw =
  | no_colon
  | bad_part(Text)
  | unknown_role(Text)
  | role_twice(Role)
  | ingredient_twice(Name)
  | too_few_parts
  | no_name
  | bad_name(Text, NameFlaw)

pub table NameFlaw | message: Text {
  odd_character    | "can only have a-z, digits, spaces and ' - . &"
  too_long         | "has more than {max_name_size} characters"
  odd_end          | "must begin and end with a letter or digit"
  article          | "can't begin with another article"
  question_word    | "can't have the words \"what\", \"is to\" or \"part in\""
}

pub Flaw is Shown {
  fn text(self) -> Text {
    match self {
      :no_colon => "Write a recipe like this: trifle: sponge (base), peach (star)"
      :bad_part(part) => "{quoted(part)} isn't an ingredient and its role, like \"sponge (base)\"."
      :unknown_role(word) => {
        "{quoted(word)} isn't a role. The roles are {Role.all.map(role => role.name).join(", ")}."
      }
      :role_twice(role) => "The recipe has more than one {role.name}."
      :ingredient_twice(name) => "The recipe has {name} twice."
      :too_few_parts => "A recipe needs at least two parts."
      :no_name => "A name is missing."
      :bad_name(name, flaw) => "The name {quoted(name)} {flaw.message}."
    }
  }
}

fn quoted(text: Str) -> Text { "\"{printf.replace_control_chars(text)}\"" }

// Takes a tidied line, and returns the dish's name and the rest, for `parse_parts`. A line counts
// as being for its dish even if the rest is bad.
pub fn parse_dish(line: Str) -> (Name, Str) fails Flaw {
  (name, some(rest)) = line.cut(':') else fail :no_colon
  (parse_name(name), rest)
}

pub fn parse_parts(rest: Str) -> Parts fails Flaw {
  if rest.is_empty() { fail :too_few_parts }

  var parts: Parts = [none; role_count]
  for part in rest.split(',') {
    (ingredient, role) = parse_part(part.trim())
    if parts[Int(role)] is not none { fail :role_twice(role) }
    if parts.any(other => other == ingredient) { fail :ingredient_twice(ingredient) }
    parts[Int(role)] = ingredient
  }

  if parts.count(part => part is not none) < 2 { fail :too_few_parts }
  parts
}

fn parse_part(part: Str) -> (Name, Role) fails Flaw {
  (ingredient, some(rest)) = part.cut('(') else fail :bad_part(part)
  (word, some("")) = rest.cut(')') else fail :bad_part(part)
  role = Role.from_name(word.trim()) else fail :unknown_role(word.trim())
  (parse_name(ingredient), role)
}

pub fn parse_name(written: Str) -> Name fails Flaw {
  name = wording.bare(written.trim())
  if name.is_empty() { fail :no_name }
  if name_flaw(name) is some(flaw) { fail :bad_name(name, flaw) }
  name
}

fn name_flaw(name: Str) -> NameFlaw? {
  require not name.is_empty()

  if not name.bytes.all(byte => name_chars.has(byte)) { return :odd_character }
  if name.size > max_name_size { return :too_long }
  if not [name[0], name[name.size - 1]].all(end => end.is_letter() or end.is_digit()) {
    return :odd_end
  }

  if wording.is_article(name.cut(' ').0) { return :article }
  padded = " {name} "
  if question_words.any(words => padded.contains(" {words} ")) { return :question_word }
  none
}
