// Counts how a cookbook uses its ingredients, to choose the dish that an analogy starts from.
import parallel
import ./cookbook { Cookbook, role_count }

// How many dishes use an ingredient in a role, and the first of them, if there are any.
data Usage { count: Size, first: Size }

// For each role, each ingredient's usage.
pub type Census { by_role: List<List<Usage>> }

pub fn Census.new(book: Cookbook) -> Census {
  Census { by_role: parallel.filled_by(role_count, role => count_role(book, role)) }
}

fn count_role(book: Cookbook, role: Size) -> List<Usage> {
  // Dishes that lack the role are counted in a spare place, which is quicker than skipping them.
  spare = book.heading.ingredients.size
  places: List<Size> = [spare] + book.heading.shelves[role]

  var usages = List.filled(spare + 1, Usage { count: 0, first: 0 })
  for dish in 0..book.size {
    edit usage = usages[places[book.pick_for(dish, role)]]
    if usage.count == 0 { usage.first = dish }
    usage.count += 1
  }

  usages.truncate(spare)
  usages
}

// Returns the dish to start from when asking what plays an ingredient's part in `target`, or none
// if no dish uses the ingredient.
pub fn Census.starting_dish(self, book: Cookbook, ingredient: Size, target: Size) -> Size? {
  if book.has(target, ingredient) { return target }

  cast = book.cast(target)
  usages = @by_role.map(of_role => of_role[ingredient])
  played = List<Size>.filled_by(role_count, role => role).filter(role => usages[role].count > 0)
  in_target = played.filter(role => cast[role] is not none)
  considered = if in_target.is_empty() { played } else { in_target }
  usages[try considered.min_by(role => (-usages[role].count, usages[role].first))].first
}
