// Counts how a cookbook uses its ingredients, to tell which are in use, and to choose the dish that
// an analogy starts from.
import parallel
import ./cookbook { Cookbook, role_count }

// How many of the first `dishes` use an ingredient in a role.
spec fn times_in_role(book: Cookbook, ingredient: Size, role: Int, dishes: Int) -> Int {
  require 0 <= role < role_count
  claim result >= 0
  claim (result > 0) == any dish in 0..dishes { book.part(dish, role) == ingredient }

  if dishes <= 0 { return 0 }
  times_in_role(book, ingredient, role, dishes - 1) + Int(book.part(dishes - 1, role) == ingredient)
}

// Of the roles that an ingredient plays, those that `target` has are considered, or else them all.
spec fn is_considered(book: Cookbook, ingredient: Size, target: Size, role: Int) -> Bool {
  require 0 <= role < role_count

  times_in_role(book, ingredient, role, book.size) > 0
    and (book.part(target, role) is not none or every other in 0..role_count {
      times_in_role(book, ingredient, other, book.size) == 0 or book.part(target, other) is none
    })
}

// Whether `dish` uses the ingredient in a role that's considered, and no such role is commoner, or
// is as common and has the ingredient in an earlier dish.
spec fn is_first_in_commonest_role(
  book: Cookbook,
  ingredient: Size,
  target: Size,
  dish: Size,
) -> Bool {
  any role in 0..role_count {
    book.part(dish, role) == ingredient
      and is_considered(book, ingredient, target, role)
      and every other in 0..role_count {
        lead = times_in_role(book, ingredient, role, book.size)
          - times_in_role(book, ingredient, other, book.size)
        not is_considered(book, ingredient, target, other)
          or lead > 0
          or lead == 0 and times_in_role(book, ingredient, other, dish) == 0
      }
  }
}

// Whether `dish` uses the ingredient in a role that `target` has too.
spec fn can_answer(book: Cookbook, ingredient: Size, target: Size, dish: Int) -> Bool {
  any role in 0..role_count {
    book.part(dish, role) == ingredient and book.part(target, role) is not none
  }
}

// How many dishes use an ingredient in a role, and the first of them, if there are any.
data Usage { count: Size, first: Size }

spec fn Usage.is_of(self, book: Cookbook, ingredient: Size, role: Int, dishes: Int) -> Bool {
  require 0 <= role < role_count

  @count == times_in_role(book, ingredient, role, dishes)
    and (@count == 0
      or @first < dishes
        and book.part(@first, role) == ingredient
        and times_in_role(book, ingredient, role, @first) == 0)
}

// For each role, each ingredient's usage.
pub type Census { by_role: List<List<Usage>> }

pub spec fn Census.is_of(self, book: Cookbook) -> Bool {
  @by_role.size == role_count and every role, usages in @by_role {
    every id, usage in usages { usage.is_of(book, id, role, book.size) }
  }
}

pub fn Census.new(book: Cookbook) -> Census {
  claim result.is_of(book)

  Census { by_role: parallel.filled_by(role_count, role => count_role(book, role)) }
}

fn count_role(book: Cookbook, role: Size) -> List<Usage> {
  require role < role_count
  claim every id, usage in result { usage.is_of(book, id, role, book.size) }

  // Dishes that lack the role are counted in a spare place, which is quicker than skipping them.
  spare = book.heading.ingredients.size
  places: List<Size> = [spare] + book.heading.shelves[role]

  var usages = List.filled(spare + 1, Usage { count: 0, first: 0 })
  for dish in 0..book.size {
    // Each usage is right for the dishes so far.
    invariant every id in 0..spare { usages[id].is_of(book, id, role, dish) }

    edit usage = usages[places[book.pick_for(dish, role)]]
    if usage.count == 0 { usage.first = dish }
    usage.count += 1
  }

  usages.truncate(spare)
  usages
}

// Returns the names of the ingredients that some dish uses, in the book's order.
pub fn Census.ingredients_in_use(self, book: Cookbook) -> List<Str> {
  from book
  claim if @is_of(book) {
    every name: Text { result.has(name) == book.some_dish_uses(name) }
  }

  var names = List<Str>()
  for id, name in book.heading.ingredients {
    if @has_use_of(book, id) { names.push(name) }
  }

  names
}

fn Census.has_use_of(self, book: Cookbook, ingredient: Size) -> Bool {
  claim if @is_of(book) {
    result == any dish in 0..book.size { book.dish_uses(dish, ingredient) }
  }

  @by_role.any(usages => usages[ingredient].count > 0)
}

// Returns the dish to start from when asking what plays an ingredient's part in `target`, or none
// if no dish uses the ingredient.
pub fn Census.starting_dish(self, book: Cookbook, ingredient: Size, target: Size) -> Size? {
  claim if book.dish_uses(target, ingredient) { result == target }
  claim if @is_of(book) and not book.dish_uses(target, ingredient) and result is some(dish) {
    dish < book.size and is_first_in_commonest_role(book, ingredient, target, dish)
  }

  // A cook is never told that no dish uses an ingredient when one does.
  claim if @is_of(book) and result is none {
    every dish in 0..book.size { not book.dish_uses(dish, ingredient) }
  }

  // Nor is one sent to a role that the target lacks, if some other dish would have given one it
  // has.
  claim if @is_of(book) and result is some(chosen) {
    every dish in 0..book.size {
      if can_answer(book, ingredient, target, dish) { can_answer(book, ingredient, target, chosen) }
    }
  }

  if book.dish_has(target, ingredient) { return target }

  cast = book.cast(target)
  usages = @by_role.map(of_role => of_role[ingredient])
  played = List<Size>.filled_by(role_count, role => role).filter(role => usages[role].count > 0)
  in_target = played.filter(role => cast[role] is not none)
  considered = if in_target.is_empty() { played } else { in_target }
  best = try considered.min_by(role => (-usages[role].count, usages[role].first))
  prove if @is_of(book) {
    every role in 0..role_count { usages[role].is_of(book, ingredient, role, book.size) }
  }

  prove if @is_of(book) {
    every role in 0..role_count {
      considered.has(role) == is_considered(book, ingredient, target, role)
    }
  }

  prove every role in 0..role_count {
    if considered.has(role) {
      usages[role].count < usages[best].count
        or usages[role].count == usages[best].count and usages[best].first <= usages[role].first
    }
  }

  usages[best].first
}
