// What doesn't matter in the way that a cook writes. Questions and recipes are tidied alike, so
// that a question can name whatever a recipe does.
import unicode

// Gives plain small letters, straight apostrophes and one space between words. Tidy a text only
// once, since a second pass would drop a letter's second accent.
pub fn tidy(line: Str) -> Text {
  var plain = "", previous: Char = ' '
  for char in line.chars {
    if not is_dropped_accent(previous, char) { plain.push_char(plain_char(char)) }
    previous = char
  }

  unicode.words(plain).join(" ")
}

// Whether a character is an accent that makes, with the one before it, a letter that counts as
// plain.
fn is_dropped_accent(previous: Char, char: Char) -> Bool {
  char is '\u{300}'..='\u{36f}'
    and unicode.nfc("{previous}{char}").char_list() is [letter]
    and plain_char(letter) != letter
}

fn plain_char(char: Char) -> Char {
  match char {
    'à'..='å' | 'À'..='Å' => 'a'
    'ç' | 'Ç' => 'c'
    'è'..='ë' | 'È'..='Ë' => 'e'
    'ì'..='ï' | 'Ì'..='Ï' => 'i'
    'ñ' | 'Ñ' => 'n'
    'ò'..='ö' | 'Ò'..='Ö' => 'o'
    'ù'..='ü' | 'Ù'..='Ü' => 'u'
    'ý' | 'ÿ' | 'Ý' | 'Ÿ' => 'y'
    '’' => '\''
    else => char.lower_ascii()
  }
}

pub fn is_article(word: Str) -> Bool { word is "a" | "an" | "the" }

// Drops the article from "a trifle".
pub fn bare(name: Str) -> Text {
  if name.cut(' ') is (first, some(rest)) and is_article(first) { rest } else { name }
}
