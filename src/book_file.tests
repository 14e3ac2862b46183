import codec
import ./answer
import ./books { cells_of, in_first_format, listing, longhand_of, names_in, recipe_of, with_header }
import ./kitchen
import ./oracle { Oracle }
import ./plain_kitchen

test "a cookbook reads back as it was saved" (seed: Int, count: u8) {
  book = kitchen.invent(seed, count)
  expect decode(encode(book)) == book
}

test "a file that's cut short, extended or changed in any bit is refused" {
  file = encode(kitchen.invent(1, 2))
  expect decode(file + [0]) fails :damaged
  for at in 0..file.size {
    expected: Unreadable = if at < signature.size { :foreign } else { :damaged }
    expect refusal(file[..at]) == expected
    for bit in 0..8 {
      var changed = copy file
      changed[at] ^= u8(1) << bit
      expect refusal(changed) == expected
    }
  }
}

fn refusal(file: [u8]) -> Unreadable? {
  _ = decode(file) catch reason { return reason }
  none
}

// A Cookbook without its rules, to write files that the program never would.
data Forgery { seed: Int, ingredients: List<Text>, recipes: List<ForgedRecipe> }
data ForgedRecipe { name: Text, cast: cookbook.Cast }

Forgery is bytes.Bytes

fn forge(ingredient: Str, base: Size) -> List<u8> {
  recipe = ForgedRecipe { name: "toast", cast: [base, none, none, none, none, none, none] }
  with_header(bytes.encode(Forgery { seed: 1, ingredients: [ingredient], recipes: [recipe] }))
}

test "a right checksum doesn't let in an impossible cookbook" {
  expect refusal(forge("bread", 0)) is none
  expect refusal(forge("bread", 1)) == :invalid
  expect refusal(forge("bread\u{1b}[2J", 0)) == :invalid
}

test "a right checksum doesn't let in cells that don't fit their heading" {
  file = encode(kitchen.invent(1, 2))
  body = file[header_size..]
  for changed in [body + [0], copy body[..body.size - 1], body + List.filled(10, 255)] {
    expect refusal(with_header(changed)) == :invalid
  }
}

// The first release wrote this for `invent --recipes 2`.
const first_release_file = """
  434f4f4b424f4f4b187fca0383e19cbcdbe9ec6b4b70697a7a6120646f7567684a6d6f7a7a6172656c6c614c746f6d61
  746f207361756365476f726567616e6f45626173696c4673706f6e676549726173706265727279476375737461726447
  76616e696c6c614673686572727947616c6d6f6e6473a202df306bfa506d6172676865726974612070697a7a61670001
  0203e0e00446747269666c65670506070809e00a01
  """

fn from_hex(lines: Str) -> List<u8> {
  codec.from_hex(lines.replace("\n", "")) else panic("it's hex")
}

test "a file from the first release still opens" {
  book = decode(from_hex(first_release_file))
  expected = kitchen.invent(1, 2)
  expect book.size == 2 and book.heading.seed == 1
  expect book.heading.ingredients == expected.heading.ingredients
  for dish in 0..2 { expect book.describe(dish) == expected.describe(dish) }
}

test "any longhand cookbook opens with its own names and casts, and can be saved again" (
  seed: Int,
  rows: List<[u16?; 7]>,
) {
  casts = rows.map(row => {
    var cast: cookbook.Cast = [none; 7]
    for role, part in row { cast[role] = part.map(id => Size(id % 300)) }
    cast
  })

  written = longhand_of(seed, 300, casts, dish => "dish {dish % 5}")
  book = decode(in_first_format(written))
  expect book.size == rows.size and decode(encode(book)) == book
  for dish, recipe in written.recipes {
    expect book.name(dish) == recipe.name and book.cast(dish) == recipe.cast
  }
}

test "a cookbook with wide cells reads back" {
  book = plain_kitchen.invent(1, 300).compact()
  expect book.cells.width == 2 and decode(encode(book)) == book
}

// Cooks have files like these two, so never write them again to make a test pass. No two of the
// first recipe's cells are equal. They take one byte each in this file, and two in the next.
const narrow_file = """
  434f4f4b424f4f4be327b6b282971e5d880184e474e19cf2b8e9ec694463616b6544666f6f6c43706965447461727444
  736f757044737465774573616c61644570696c6166476372756d626c6567446f61747344706c756d4763757374617264
  4667696e676572456c656d6f6e46706563616e73446d696e746741004206014306050244060504034506050302044606
  04030201054700010203040506260102030405060708030901020001000200020101
  """

const wide_file = """
  434f4f4b424f4f4be0409ce582971e5d880284e474e19cf2b8e9ec694463616b6544666f6f6c43706965447461727444
  736f757044737465774573616c61644570696c6166476372756d626c6567446f61747344706c756d4763757374617264
  4667696e676572456c656d6f6e46706563616e73446d696e746741004206014306050244060504034506050302044606
  04030201054700010203040506260100020003000400050006000700080006002c010100020000000100000002000000
  020001000100
  """

test "a file in today's format keeps its meaning, and is written back as it was" {
  (file, name) = each(
    (from_hex(narrow_file), "plum and ginger crumble with mint no. 9"),
    (
      from_hex(wide_file),
      "plum and ginger crumble with mint and pecans and custard and lemon no. 300",
    ),
  )

  book = decode(file)
  expect listing(book) == [
    "{name}: oats (base), plum (star), custard (sauce), ginger (seasoning), lemon (tang), "
      + "pecans (crunch), mint (garnish)",
    "plum pie: oats (base), plum (star), mint (seasoning), lemon (crunch)",
  ]

  expect encode(book) == file
}

// The pie has four pairs, so these distances depend on its tiebreak too.
test "a file in today's format keeps its answers" {
  var printed = ""
  questions: List<Text> = ["what is like plum pie", "what plays ginger's part in plum pie"]
  answer.reply_to_each(Oracle(decode(from_hex(narrow_file))), questions, (_, reply) => {
    :answer(text) = reply else panic("the book has the dish and the ingredient")
    printed.add(text)
  })

  expect printed == """
    The dish most like plum pie is plum and ginger crumble with mint no. 9, 22.1σ above chance.
         22.1σ  3894 bits apart  plum and ginger crumble with mint no. 9
    In plum pie, the part of ginger is played by mint, 31.2σ above chance.
      The role of ginger in plum and ginger crumble with mint no. 9:
         31.2σ  3438 bits apart  seasoning
      The seasoning in plum pie:
         37.1σ  3145 bits apart  mint
          1.2σ  4937 bits apart  lemon (doubtful)
          0.3σ  4984 bits apart  oats (doubtful)

    """
}

// The kitchen never writes such books: dishes with no roles, twins, an ingredient in every role or
// twice on a shelf, and any number in a name.
test "a file with any cells and a right checksum is refused, or else every dish can be asked about" (
  seed: Int,
  shelves: [[u8; 2]; 7],
  rows: List<([u8; 7], u8, Size)>,
  flaw: (u8, u8)?,
) {
  var heading = Heading {
    seed,
    ingredients: ["egg", "ham", "rye"],
    shelves: [[]; 7],
    stems: ["pie"],
  }

  for role, shelf in shelves { heading.shelves[role] = shelf.map(id => Size(id % 3)) }

  var cells = cells_of(rows.first_items(4).map(((drawn, mentions, number)) => {
    var picks: cookbook.Picks = [0; 7]
    for role, pick in drawn { picks[role] = pick % 3 }
    recipe_of(picks, mentions % 7, number)
  }))

  var is_sound = true
  if flaw is some((at, value)) and at < cells.count() {
    cells.set(at, value)
    is_sound = value <= [2, 2, 2, 2, 2, 2, 2, 0, 6, 255][at % 10]
  }

  file = with_header(bytes.encode(Layout { heading, cell_width: cells.width }) + cells.bytes)
  expect refusal(file) == if is_sound { none } else { some(Unreadable.invalid) }
  if not is_sound { return }

  book = decode(file)
  questions: List<Text> = names_in(book).flat_map(name => [
    "what is in {name}",
    "what is like {name}",
    "ham is to {book.name(0)} as what is to {name}",
  ])

  answer.reply_to_each(Oracle(book), questions, (_, reply) => { expect reply is :answer(_) })
}
