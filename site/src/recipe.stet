// The experiment's design. Within one batch, the large beans have to differ in color from the small
// ones, or favoring them would leave no trace. So it's across batches that size and color vary
// independently: these eight recipes cross each trait's color with every other's.
import ./mix { Axis }

// A corner of the sheet of bean colors, as a direction along each dial.
pub table Lean | warmth: Int | light: Int {
  dark_green   | -1          | -1
  pale_green   | -1          | 1
  brown        | 1           | -1
  straw        | 1           | 1
}

// Which way each kind of bean leans from the rest, and the whole batch from the middle of the
// sheet. `contrast` is 1 where the dark beans are much darker than the pale ones, and browner. It's
// -1 where they're only a little darker, and greener. The recipes are named for kinds of coffee.
pub table Recipe | large: Lean | central: Lean | clustered: Lean | whole: Lean | contrast: Int {
  bourbon        | :straw      | :pale_green   | :straw          | :straw      | 1
  caturra        | :straw      | :brown        | :brown          | :pale_green | -1
  geisha         | :pale_green | :straw        | :brown          | :brown      | -1
  java           | :pale_green | :dark_green   | :straw          | :dark_green | 1
  kent           | :brown      | :dark_green   | :pale_green     | :brown      | -1
  mokka          | :brown      | :straw        | :dark_green     | :dark_green | 1
  pacamara       | :dark_green | :brown        | :dark_green     | :straw      | 1
  typica         | :dark_green | :pale_green   | :pale_green     | :pale_green | -1
}

// The large beans take each color once with a strong contrast, and once with a weak one.
claim every lean: Lean {
  Recipe.all.count(recipe => recipe.large == lean and recipe.contrast == 1) == 1
    and Recipe.all.count(recipe => recipe.large == lean and recipe.contrast == -1) == 1
}

// Among the recipes for any one ring of colors, each kind of bean takes each lean just as often as
// the opposite one. So whatever an eye makes of the colors alone, it can't pass for a pull by size,
// position or crowding.
claim every ring: Recipe {
  every lean: Lean {
    alike = Recipe.all.filter(it => it.whole == ring.whole and it.contrast == ring.contrast)
    alike.count(it => it.large == lean) == alike.count(it => is_opposite(it.large, lean))
      and alike.count(it => it.central == lean) == alike.count(it => is_opposite(it.central, lean))
      and alike.count(it => it.clustered == lean)
        == alike.count(it => is_opposite(it.clustered, lean))
  }
}

spec fn is_opposite(a: Lean, b: Lean) -> Bool { a.warmth == -b.warmth and a.light == -b.light }

pub type Factor = large | central | clustered | whole | contrast

spec fn way_of(lean: Lean, axis: Axis) -> Int {
  if axis == :warmth { lean.warmth } else { lean.light }
}

pub spec fn lean_of(recipe: Recipe, factor: Factor, axis: Axis) -> Int {
  match factor {
    :large => way_of(recipe.large, axis)
    :central => way_of(recipe.central, axis)
    :clustered => way_of(recipe.clustered, axis)
    :whole => way_of(recipe.whole, axis)
    :contrast => recipe.contrast
  }
}

// On each dial, every factor goes each way in four of the eight recipes.
claim every axis: Axis {
  every factor: Factor {
    Recipe.all.count(recipe => lean_of(recipe, factor, axis) == 1) == 4
  }
}

// On each dial, any two factors agree in four recipes and disagree in four, so they're
// uncorrelated.
pub proof fn factors_are_independent(a: Factor, b: Factor, axis: Axis) {
  claim a == b
    or Recipe.all.count(recipe => lean_of(recipe, a, axis) == lean_of(recipe, b, axis)) == 4
}
