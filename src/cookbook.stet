// A cookbook as it's written: names, and which ingredient plays which role in each dish.
import bytes { Bytes }

// A saved cookbook depends on the order of these.
pub type Role = base | star | sauce | seasoning | tang | crunch | garnish

pub const role_count = Role.all.size

// Names are printed as they are, so they can't hold anything that a terminal would act on.
pub type Name = Text where not it.is_empty() and it.bytes.all(byte => ' ' <= byte <= '~')

// For each role in order, the ingredient that plays it, as a position in `Cookbook.ingredients`.
pub type Cast = [Size?; role_count]

pub data Recipe { name: Name, cast: Cast }

// `seed` chooses the vectors that stand for the roles and the ingredients.
pub data Cookbook { seed: Int, ingredients: List<Name>, recipes: List<Recipe> }
  where recipes.all(
    recipe => recipe.cast.all(part => part is not some(id) or id < ingredients.size)
  )

pub Cookbook is Bytes { is_saved = true }

// Returns a line such as "pesto: basil (base), parmesan (star)".
pub fn Cookbook.describe(self, recipe: Recipe) -> Text {
  parts = Role.all.filter_map(role => "{@ingredients[try recipe.cast[Int(role)]]} ({role.name})")
  "{recipe.name}: {parts.join(", ")}"
}

pub fn Recipe.has(self, ingredient: Size) -> Bool { @cast.any(part => part == ingredient) }

// Returns the first dish that uses an ingredient. That's only `avoiding` if no other does, since
// comparing a dish with itself tells a cook nothing.
pub fn Cookbook.dish_using(self, ingredient: Size, avoiding: Size) -> Size? {
  for dish, recipe in @recipes {
    if dish != avoiding and recipe.has(ingredient) { return dish }
  }

  if @recipes[avoiding].has(ingredient) { avoiding } else { none }
}
