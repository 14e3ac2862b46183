// Reads a cook's question. Capitals, accents, spacing, articles and closing punctuation don't
// matter.
import unicode
import ./wording { bare }

pub type Question =
  | analogy(ingredient: Text, source: Text?, target: Text)
  | similar(dish: Text)
  | recipe(dish: Text)

// One question of each form, about dishes that every invented cookbook of two recipes or more has.
pub const examples: List<Text> = [
  "What plays basil's part in a trifle?",
  "Custard is to trifle as what is to margherita pizza?",
  "What is like a trifle?",
  "What is in a trifle?",
]

// Returns none unless the line has the form of one of the examples.
pub fn parse(line: Str) -> Question? {
  text = normalize(line)
  if text.strip_prefix("what plays ") is some(rest) {
    (owner, target) = rest.cut_text(" part in ")
    ingredient = try (owner.strip_suffix("'s") else owner.strip_suffix("'"))
    return :analogy(bare(ingredient), none, bare(try target))
  }

  if text.cut_text(" as what is to ") is (known, some(target)) {
    (ingredient, source) = known.cut_text(" is to ")
    return :analogy(bare(ingredient), bare(try source), bare(target))
  }

  rest = try (text.strip_prefix("what is ") else text.strip_prefix("what's "))
  if rest.strip_prefix("like ") is some(dish) { return :similar(bare(dish)) }
  :recipe(bare(try rest.strip_prefix("in ")))
}

fn normalize(line: Str) -> Text {
  unicode.trim_where(wording.tidy(line), c => c is ' ' | '?' | '!' | '.' | ',' | ';' | ':' | '…')
}
