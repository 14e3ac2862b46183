// Gives each invented dish a name that no other has. It mentions as few ingredients as it can, and
// is only numbered once they've run out. No name is ever spelled out: a number, its *key*, stands
// for the ingredients that it mentions.
import parallel
import ./cookbook { Heading, Recipe, Role, cells_per_recipe, mentioned_roles, roles_before_stem }
import ./numbers { Numbers }

// The names that dishes with one stem have taken. Nearly every key that mentions no more than one
// ingredient after the stem gets used, so each of those has a bit in `short`. `long` is a hash
// table of the rest, with 0 in its free slots, and has more slots than there are dishes. `numbered`
// has the last number given to each name that was needed again.
type Taken { short: List<u64>, long: List<Size>, numbered: Map<Int, Size> = Map() }

inline fn Taken.reserve_long(edit self, key: Size) -> Bool {
  var slot = Int((u64(key) *% 0x9e37_79b9_7f4a_7c15).mul_high(u64(@long.size)))
  while @long[slot] != 0 {
    if @long[slot] == key { return false }
    slot = if slot + 1 < @long.size { slot + 1 } else { 0 }
  }

  @long[slot] = key
  true
}

// Returns whether the name was free.
inline fn Taken.reserve(edit self, key: Size) -> Bool {
  if key / 64 >= @short.size { return @reserve_long(key) }
  bit = u64(1) << (key % 64)
  is_free = @short[key / 64] & bit == 0
  @short[key / 64] |= bit
  is_free
}

// Returns the name's `mentions` and `number`.
inline fn Taken.choose(edit self, heading: Heading, recipe: Recipe) -> [Size; 2] {
  var key = 0, scale = 1
  for place, role in mentioned_roles {
    shelf = heading.shelves[Int(role)]
    pick = recipe.picks[Int(role)]
    if place < roles_before_stem {
      key += scale * pick
      scale *= shelf.size + 1
    } else if pick > 0 {
      // "With almonds" reads the same whether they're the garnish or the crunch.
      key += scale * (shelf[pick - 1] + 1)
      scale *= heading.ingredients.size + 1
    }

    if pick > 0 and @reserve(key) { return [place + 1, 1] }
  }

  edit number = @numbered.get_or_insert(key, 1)
  number += 1
  [mentioned_roles.size, number]
}

// Returns the `mentions` and the `number` of each dish with this stem, in the book's order.
fn choose_names(heading: Heading, cells: Numbers, dish_stems: [u8], stem: u8) -> Numbers {
  short_keys = (heading.shelves[Int(Role.star)].size + 1)
    * (heading.shelves[Int(Role.seasoning)].size + 1) * (heading.ingredients.size + 1)

  dish_count = dish_stems.count(other => other == stem)
  var taken = Taken {
    short: List.filled(short_keys.ceil_div(64), 0),
    long: List.filled(dish_count * 3 / 2 + 1, 0),
  }

  var names = Numbers.new()
  var dish = dish_stems.find_or_end(stem)
  while dish < dish_stems.size {
    next = dish + 1 + dish_stems[dish + 1..].find_or_end(stem)
    cells.bytes.prefetch(next * cells_per_recipe)
    names.extend(taken.choose(heading, Recipe.at(cells, dish)))
    dish = next
  }

  names
}

// Takes recipes whose cells are a byte each, and names those whose stems are below `stem_count`,
// each of which must have a star. Dishes with different stems can't have the same name, so each
// stem is a job of its own.
pub fn name_dishes(heading: Heading, take rows: List<u8>, stem_count: Size) -> Numbers {
  // A job finds its dishes much sooner in this than among the cells.
  dish_stems = List.filled_by(
    rows.size / cells_per_recipe,
    dish => rows[dish * cells_per_recipe + cookbook.stem_cell],
  )

  var cells = Numbers.of(1, rows) else panic("any bytes are numbers of one byte")
  names = parallel.filled_by(stem_count, stem => choose_names(heading, cells, dish_stems, u8(stem)))

  var used = List<Size>.filled(stem_count, 0)
  for dish, stem in dish_stems {
    if stem >= stem_count { continue }
    [mentions, number] = names[stem].run<2>(used[stem])
    used[stem] += 2
    cells.set(dish * cells_per_recipe + cookbook.mentions_cell, mentions)
    cells.set(dish * cells_per_recipe + cookbook.number_cell, number)
  }

  cells
}
