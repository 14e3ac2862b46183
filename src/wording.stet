// What doesn't matter in the way that a cook writes. Questions and recipes are tidied alike, so
// that a question can name whatever a recipe does.
import unicode

// Gives plain small letters, straight apostrophes and one space between words.
pub fn tidy(line: Str) -> Text {
  var plain = ""
  for char in line.chars { plain.push_char(plain_char(char)) }
  unicode.words(plain).join(" ")
}

fn plain_char(char: Char) -> Char {
  match char {
    'à'..='å' | 'À'..='Å' => 'a'
    'ç' | 'Ç' => 'c'
    'è'..='ë' | 'È'..='Ë' => 'e'
    'ì'..='ï' | 'Ì'..='Ï' => 'i'
    'ñ' | 'Ñ' => 'n'
    'ò'..='ö' | 'Ò'..='Ö' => 'o'
    'ù'..='ü' | 'Ù'..='Ü' => 'u'
    'ý' | 'ÿ' | 'Ý' | 'Ÿ' => 'y'
    '’' => '\''
    else => char.lower_ascii()
  }
}

pub fn is_article(word: Str) -> Bool { word is "a" | "an" | "the" }

// Drops the article from "a trifle".
pub fn bare(name: Str) -> Text {
  if name.cut(' ') is (first, some(rest)) and is_article(first) { rest } else { name }
}
