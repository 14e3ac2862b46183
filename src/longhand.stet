// A cookbook with every name written out, which is how the first release saved one. Its files still
// have to open, so these types can't change.
import bytes { Bytes }
import ./cookbook { Cast, Cookbook, Name, Shelves, role_count }
import ./numbers { Numbers }

pub data Recipe { name: Name, cast: Cast }

pub data Longhand { seed: Int, ingredients: List<Name>, recipes: List<Recipe> }
  where recipes.all(
    recipe => recipe.cast.all(part => part is not some(id) or id < ingredients.size)
  )

pub Longhand is Bytes { is_saved = true }

// Each dish's whole name becomes a stem of its own.
pub fn Longhand.compact(self) -> Cookbook {
  var shelves: Shelves = [[]; role_count]
  var picks = List.filled(role_count, List<Size>.filled(@ingredients.size, 0))
  var cells = Numbers.new()
  for stem, recipe in @recipes {
    var row = cookbook.Recipe { picks: [0; role_count], stem, mentions: 0, number: 1 }
    for role, part in recipe.cast {
      id = part else continue
      if picks[role][id] == 0 {
        shelves[role].push(id)
        picks[role][id] = shelves[role].size
      }

      row.picks[role] = picks[role][id]
    }

    cells.extend(row.cells())
  }

  stems = @recipes.map(recipe => recipe.name)
  Cookbook.of(cookbook.Heading { seed: @seed, ingredients: @ingredients, shelves, stems }, cells)
    else panic("every pick was put on its shelf")
}
