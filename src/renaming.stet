// Gives an ingredient another name, and words the report. Its vector follows from its position, and
// an invented dish's name is spelt from its recipe, so only one word of the heading has to change.
import parallel
import ./answer { Unanswerable }
import ./card { Flaw }
import ./cookbook { Cookbook, Name }
import ./wording

const dishes_per_job = 4096

pub type Objection =
  | unknown(Unanswerable)
  | miswritten(Flaw)
  | known_already(ingredient: Name)
  | clash(dish: Text)

pub Objection is Shown {
  fn text(self) -> Text {
    match self {
      :unknown(reason) => reason.text()
      :miswritten(flaw) => flaw.text()
      :known_already(name) => "The cookbook already has an ingredient called {name}."
      :clash(name) => "That would leave two dishes called {name}."
    }
  }
}

// `uses` is the number of dishes that use the ingredient.
pub type Report { old_name: Text, new_name: Name, uses: Size }

pub Report is Shown {
  fn text(self) -> Text {
    "Renamed {@old_name} to {@new_name} in {@uses.with_noun("recipe", "recipes")}."
  }
}

// Takes the names as the cook typed them, and returns the cookbook as it becomes.
pub fn rename(book: Cookbook, typed_old: Str, typed_new: Str) -> (Cookbook, Report)
    fails Objection {
  old_name = wording.bare(wording.tidy(typed_old))
  id = answer.find_ingredient(book, old_name) catch reason { fail :unknown(reason) }
  new_name = card.parse_name(wording.tidy(typed_new)) catch flaw { fail :miswritten(flaw) }
  if book.heading.ingredients.has(new_name) { fail :known_already(new_name) }

  renamed = book.with_ingredient_called(id, new_name)
  users = dishes_with(book, id)
  check_no_clash(book, renamed, users)
  (renamed, Report { old_name, new_name, uses: users.size })
}

fn dishes_with(book: Cookbook, id: Size) -> List<Size> {
  var dishes = List<Size>()
  for dish in 0..book.size {
    if book.has(dish, id) { dishes.push(dish) }
  }

  dishes
}

// Fails if two dishes that had different names now have the same one, since a question would only
// ever find the first. No dish but the `users` of the ingredient can have a new name.
fn check_no_clash(book: Cookbook, renamed: Cookbook, users: [Size]) fails Objection {
  var followers = Map<Text, Size>()
  for dish in users {
    name = renamed.name(dish)
    if name != book.name(dish) { followers[name] = dish }
  }

  parallel.each_index(book.size.ceil_div(dishes_per_job), job => {
    for dish in job * dishes_per_job..min((job + 1) * dishes_per_job, book.size) {
      name = renamed.name(dish)
      if followers.get(name) is some(other) and book.name(other) != book.name(dish) {
        fail Objection.clash(name)
      }
    }
  })
}
