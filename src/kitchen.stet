// Invents cookbooks. Each opens with the classics, so that there are dishes a cook knows to ask
// about.
import arrays
import ./cookbook { Cookbook, Name, Recipe, role_count }

// After a heading, each line has a dish's name and a column for each role.
const classics: Str = embed "classics.txt"

// For each role in order, the name of the ingredient that plays it, or "" if none does.
type Columns = [Str; role_count]

// A cookbook that's being written. Ingredients are numbered as they're first used.
type Draft { ingredient_ids: Map<Name, Size> = Map(), recipes: List<Recipe> = [] }

fn Draft.add(edit self, name: Str, columns: Columns) {
  var cast: cookbook.Cast = [none; role_count]
  for role, ingredient in columns {
    next_id = @ingredient_ids.size
    if ingredient != "" {
      cast[role] = @ingredient_ids.get_or_insert(ingredient, next_id)
    }
  }

  @recipes.push(Recipe { name, cast })
}

pub fn invent(seed: Int, recipe_count: Size) -> Cookbook {
  var draft = Draft {}
  for line in classics.lines()[1..].first_items(recipe_count) {
    cells = line.split('|').map(cell => cell.trim())
    draft.add(cells[0], arrays.filled_by(role => cells[1 + role]))
  }

  Cookbook { seed, ingredients: draft.ingredient_ids.keys(), recipes: take draft.recipes }
}
