test "each example is understood" {
  expect examples.filter_map(line => parse(line)) == [
    Question.analogy("basil", none, "trifle"),
    :analogy("custard", "trifle", "margherita pizza"),
    :similar("trifle"),
    :recipe("trifle"),
  ]
}

test "a question may be written loosely" {
  expect parse("  WHAT  plays\tthe Pine Nuts’ part in an Eton mess ?! ")
    == :analogy("pine nuts", none, "eton mess")
  expect parse("what's like fig tart no. 2.") == :similar("fig tart no. 2")
  expect parse("what is in apple pie") == :recipe("apple pie")
}

test "a question may be pasted from a page, or trail off" {
  line =
    each("what is in\u{a0}dal", "what is in dal\u{202f}?", "what is in dal…", "what is in dal;")
  expect parse(line) == :recipe("dal")
}

test "anything else isn't a question" {
  line = each(
    "",
    "?",
    "trifle",
    "what is like?",
    "what is trifle?",
    "what plays basil part in a trifle?",
    "what plays basil's part in?",
    "basil as what is to trifle?",
  )

  expect parse(line) is none
}
