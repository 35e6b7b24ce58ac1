// The recipes are independent over a whole harvest, but a report can be read after any batch. This
// carries their independence over to the batches that have been played, for a player who finishes
// one batch before starting the next.
import ./mix { Axis }
import ./notebook { Notebook, Trial, harvest_size }
import ./recipe { Factor, Recipe, lean_of }

// No recipe has been played two more times than another.
pub spec fn is_in_step(book: Notebook) -> Bool {
  every a: Recipe {
    every b: Recipe { book.times_played(a) <= book.times_played(b) + 1 }
  }
}

// A new notebook is in step, and stays so as the recipes that it picks are played.
pub proof fn stays_in_step(before: Notebook, after: Notebook, draw: Size, played: Trial) {
  require played.recipe == before.next_recipe(draw) and after.trials == before.trials + [played]
  claim if before.trials.is_empty() or is_in_step(before) { is_in_step(after) }
}

// The large beans lean each way in half of the batches after a whole harvest. Part of the way
// through, one way is at most four batches ahead, so after the first harvest each has a third.
pub proof fn size_leans_each_way(book: Notebook, axis: Axis, way: Int) {
  require is_in_step(book) and (way == 1 or way == -1)

  spec played = book.trials.size
  spec leaning = book.trials.count(trial => lean_of(trial.recipe, :large, axis) == way)
  claim -4 <= 2 * leaning - played <= 4
  claim if played % harvest_size == 0 { 2 * leaning == played }
  claim if played >= harvest_size { 3 * leaning >= played }

  about_half(book, recipe => lean_of(recipe, :large, axis) == way)
}

// The same goes for any two factors, such as the large beans' color and the whole batch's. They
// agree in half of the batches, give or take two.
pub proof fn factors_stay_independent(book: Notebook, a: Factor, b: Factor, axis: Axis) {
  require is_in_step(book) and a != b

  spec played = book.trials.size
  spec agreeing =
    book.trials.count(trial => lean_of(trial.recipe, a, axis) == lean_of(trial.recipe, b, axis))
  claim -4 <= 2 * agreeing - played <= 4
  claim if played % harvest_size == 0 { 2 * agreeing == played }

  // They agree in four of the recipes.
  recipe.factors_are_independent(a, b, axis)
  about_half(book, recipe => lean_of(recipe, a, axis) == lean_of(recipe, b, axis))
}

// What's true of four of the recipes is true of about half of the batches.
proof fn about_half(book: Notebook, holds: fn(Recipe) -> Bool) {
  require is_in_step(book) and Recipe.all.count(holds) == 4

  spec played = book.trials.size
  spec held = book.trials.count(trial => holds(trial.recipe))
  claim -4 <= 2 * held - played <= 4
  claim if played % harvest_size == 0 { 2 * held == played }
  claim if played >= harvest_size { 3 * held >= played }

  // Each recipe has been played `least` times, or once more.
  least = book.times_played(book.next_recipe(0))
  about_four_times(book, holds, least)
  about_four_times(book, recipe => not holds(recipe), least)
}

proof fn about_four_times(book: Notebook, holds: fn(Recipe) -> Bool, least: Int) {
  require Recipe.all.count(holds) == 4
  require every recipe: Recipe { least <= book.times_played(recipe) <= least + 1 }
  claim 4 * least <= book.trials.count(trial => holds(trial.recipe)) <= 4 * least + 4

  count_by_recipe(book.trials, holds)
}

pub proof fn count_by_recipe(trials: [Trial], holds: fn(Recipe) -> Bool) {
  claim trials.count(trial => holds(trial.recipe)) == Recipe.all.sum(recipe => if holds(recipe) {
    trials.count(trial => trial.recipe == recipe)
  } else {
    0
  })

  if trials.size > 0 { count_by_recipe(trials[1..], holds) }
}
