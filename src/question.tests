import sim

test "each example is understood" {
  expect examples.filter_map(line => parse(line)) == [
    Question.analogy("basil", none, "trifle"),
    :analogy("custard", "trifle", "margherita pizza"),
    :similar("trifle"),
    :recipe("trifle"),
  ]
}

test "a question may be written loosely" {
  expect parse("  WHAT  plays\tthe Pine Nuts’ part in an Eton mess ?! ")
    == :analogy("pine nuts", none, "eton mess")
  expect parse("what's like fig tart no. 2.") == :similar("fig tart no. 2")
  expect parse("what is in apple pie") == :recipe("apple pie")
}

test "a question may be pasted from a page, or trail off" {
  line =
    each("what is in\u{a0}dal", "what is in dal\u{202f}?", "what is in dal…", "what is in dal;")
  expect parse(line) == :recipe("dal")
}

test "accents don't matter in a question" {
  expect parse("Jalapeño is to Crème Brûlée as what is to CRÈME BRÛLÉE?")
    == :analogy("jalapeno", "creme brulee", "creme brulee")
}

// Every character that Unicode calls white space.
const spaces = " \t\n\u{b}\u{c}\r\u{85}\u{a0}\u{1680}\u{2000}\u{2001}\u{2002}\u{2003}\u{2004}"
  + "\u{2005}\u{2006}\u{2007}\u{2008}\u{2009}\u{200a}\u{2028}\u{2029}\u{202f}\u{205f}\u{3000}"

fn a_few_of(choices: Str, at_least: Int = 0) -> Text {
  chars = choices.char_list()
  var drawn = ""
  for _ in 0..at_least + Sim.below(3) { drawn.push_char(chars[Sim.below(chars.size)]) }
  drawn
}

test "no spacing or closing punctuation changes a question" (form: u8) {
  example = examples[form % examples.size]
  var line = a_few_of(spaces)
  for i, word in example.trim_suffix("?").words().list() {
    if i > 0 { line.add(a_few_of(spaces, at_least: 1)) }
    line.add(word)
  }

  line.add(a_few_of(spaces) + a_few_of("?!.,;:…") + a_few_of(spaces))
  expect parse(line) == parse(example)
}

test "a line that has none of the forms isn't a question" {
  line = each(
    "",
    "?",
    "trifle",
    "what is like?",
    "what is trifle?",
    "what plays basil part in a trifle?",
    "what plays basil's part in?",
    "basil as what is to trifle?",
  )

  expect parse(line) is none
}
