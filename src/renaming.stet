// Gives an ingredient another name, and words the report. Its vector follows from its position, and
// an invented dish's name is spelt from its recipe, so only the heading's words have to change.
import parallel
import ./card { Flaw, max_name_size }
import ./cookbook { Cookbook, Name }
import ./ingredient_finder { IngredientFinder }
import ./lookup { UnknownName }
import ./wording

const dishes_per_job = 4096

pub type Objection =
  | unknown(UnknownName)
  | miswritten(Flaw)
  | taken(ingredient: Name)
  | clash(dish: Text)
  | too_long(dish: Text)

pub Objection is Shown {
  fn text(self) -> Text {
    match self {
      :unknown(name) => name.text()
      :miswritten(flaw) => flaw.text()
      :taken(name) => "The cookbook already has an ingredient called {name}."
      :clash(name) => "That would leave two dishes called {name}."
      :too_long(name) => "That would give {name} a name of more than {max_name_size} characters."
    }
  }
}

// `uses` is the number of dishes that use the ingredient.
pub type Report { old_name: Text, new_name: Name, uses: Size }

pub Report is Shown {
  fn text(self) -> Text {
    "Renamed {@old_name} to {@new_name} in {@uses.with_noun("recipe", "recipes")}."
  }
}

// Takes the names as the cook typed them, and returns the cookbook as it becomes.
pub fn rename(book: Cookbook, typed_old: Str, typed_new: Str) -> (Cookbook, Report)
    fails Objection {
  // The ingredient that had the old name has the new one, which no dish was using.
  claim if succeeds {
    not book.some_dish_uses(result.1.new_name)
      and result.1.new_name != result.1.old_name
      and any id: Size {
        result.0.renames(book, id, result.1.new_name)
          and book.heading.ingredients[id] == result.1.old_name
          and result.1.uses == user_count(book, id, book.size)
      }
  }

  // No dish is hidden behind another's name.
  claim if succeeds {
    every a in 0..book.size {
      every b in 0..book.size {
        if result.0.name(a) returns a_now
            and result.0.name(b) returns b_now
            and book.name(a) returns a_was
            and book.name(b) returns b_was {
          a_now != b_now or a_was == b_was
        }
      }
    }
  }

  // No dish's name grows too long for `add` to read it back.
  claim if succeeds {
    every dish in 0..book.size {
      if result.0.name(dish) returns now and book.name(dish) returns was {
        now.size <= max(200, was.size)
      }
    }
  }

  // A name is only taken if a dish uses it, or it's the old one.
  claim if fails :taken(name) {
    book.some_dish_uses(name) or name == wording.bare(wording.tidy(typed_old))
  }

  // No ingredient is offered as a correction unless a dish uses it.
  claim if fails :unknown(UnknownName { likely_meant: some(meant), .. }) {
    book.some_dish_uses(meant)
  }

  old_name = wording.bare(wording.tidy(typed_old))
  var finder = IngredientFinder(book)
  id = book.find_ingredient(old_name) else {
    likely_meant = finder.in_use().guess_at([old_name])[0]
    fail :unknown(UnknownName { kind: :ingredient, name: old_name, likely_meant })
  }

  new_name = card.parse_name(wording.tidy(typed_new)) catch flaw { fail :miswritten(flaw) }
  if new_name == old_name or finder.is_in_use(new_name) { fail :taken(new_name) }

  renamed = book.with_ingredient_called(id, new_name)
  users = dishes_with(book, id)
  followers = followers_among(book, renamed, users)
  prove every dish in 0..book.size {
    if renamed.name(dish) returns now and book.name(dish) returns was {
      now == was or followers.has(now)
    }
  } by {
    if not book.dish_uses(dish, id) {
      cookbook.other_dishes_keep_their_names(renamed, book, id, new_name, dish)
    }
  }

  // A question would only ever find the first of two dishes with one name.
  if find_clash(book, renamed, followers) is some(name) { fail :clash(name) }
  if find_overlong(book, followers) is some(dish) { fail :too_long(book.name(dish)) }
  (renamed, Report { old_name, new_name, uses: users.size })
}

// How many of the first `dishes` use an ingredient.
pub spec fn user_count(book: Cookbook, id: Size, dishes: Int) -> Int {
  if dishes <= 0 { return 0 }
  user_count(book, id, dishes - 1) + Int(book.dish_uses(dishes - 1, id))
}

fn dishes_with(book: Cookbook, id: Size) -> List<Size> {
  claim result.size == user_count(book, id, book.size)
  claim every dish in 0..book.size { result.has(dish) or not book.dish_uses(dish, id) }

  var dishes = List<Size>()
  for dish in 0..book.size {
    if book.dish_has(dish, id) { dishes.push(dish) }
  }

  dishes
}

// Returns each name that a dish has come to have, and a dish that has it.
fn followers_among(book: Cookbook, renamed: Cookbook, users: [Size]) -> Map<Text, Size> {
  claim every dish in users {
    renamed.name(dish) == book.name(dish) or result.has(renamed.name(dish))
  }

  var followers = Map<Text, Size>()
  for dish in users {
    name = renamed.name(dish)
    if name != book.name(dish) { followers[name] = dish }
  }

  followers
}

// Returns a dish whose name has grown, and is too long for `add`. One that an earlier release made
// too long may stay so.
fn find_overlong(book: Cookbook, followers: Map<Text, Size>) -> Size? {
  claim if result is none {
    every name, dish in followers {
      name.size <= max_name_size or name.size <= book.name(dish).size
    }
  }

  for name, dish in followers {
    if name.size > max_name_size and name.size > book.name(dish).size { return dish }
  }

  none
}

// Returns a name that two dishes have now, though theirs were different.
fn find_clash(book: Cookbook, renamed: Cookbook, followers: Map<Text, Size>) -> Text? {
  claim if result is none {
    every dish in 0..book.size {
      if followers.get(renamed.name(dish)) is some(other) { book.name(other) == book.name(dish) }
    }
  }

  clashes = parallel.filled_by(
    book.size.ceil_div(dishes_per_job),
    job => find_clash_in_job(book, renamed, followers, job),
  )
  prove every dish in 0..book.size {
    if clashes[dish / dishes_per_job] is none and followers.get(renamed.name(dish)) is some(other) {
      book.name(other) == book.name(dish)
    }
  }

  for clash in clashes {
    if clash is some(name) { return name }
  }

  none
}

fn find_clash_in_job(
  book: Cookbook,
  renamed: Cookbook,
  followers: Map<Text, Size>,
  job: Size,
) -> Text? {
  claim if result is none {
    every dish in job * dishes_per_job..min((job + 1) * dishes_per_job, book.size) {
      if followers.get(renamed.name(dish)) is some(other) { book.name(other) == book.name(dish) }
    }
  }

  for dish in job * dishes_per_job..min((job + 1) * dishes_per_job, book.size) {
    name = renamed.name(dish)
    if followers.get(name) is some(other) and book.name(other) != book.name(dish) { return name }
  }

  none
}
