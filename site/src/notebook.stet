// The record of the batches that have been played, which also decides what's dealt next.
import json { Json }
import math
import ./batch { Batch }
import ./mix { Mix, Offset }
import ./recipe { Recipe }
import ./shade { Shade, is_distance }
import ./traits { Trait }

// A harvest is one batch of each recipe.
pub const harvest_size = Recipe.all.size

// How the beans that have each trait differed in color from the rest of their batch.
pub data Gaps { large: Offset, dark: Offset, central: Offset, clustered: Offset }
pub Gaps is Json

pub data Trial { recipe: Recipe, average: Shade, guess: Mix, gaps: Gaps }
pub Trial is Json

pub fn Trial.new(batch: Batch, guess: Mix) -> Trial {
  claim result.recipe == batch.recipe and result.average == batch.average and result.guess == guess
  claim every kind: Trait { result.gap(kind) == traits.gap(batch, kind) }
  claim result.miss() == batch.miss(guess.shade())

  gaps = Gaps {
    large: traits.gap(batch, :large),
    dark: traits.gap(batch, :dark),
    central: traits.gap(batch, :central),
    clustered: traits.gap(batch, :clustered),
  }

  Trial { recipe: batch.recipe, average: batch.average, guess, gaps }
}

pub fn Trial.gap(self, kind: Trait) -> Offset {
  match kind {
    :large => @gaps.large
    :dark => @gaps.dark
    :central => @gaps.central
    :clustered => @gaps.clustered
  }
}

// The error in points.
pub fn Trial.miss(self) -> F64 {
  claim is_distance(result, @guess.shade(), @average)

  @guess.shade().points_from(@average)
}

// The error along each dial.
pub fn Trial.error(self) -> Offset { @guess.offset_from(mix.nearest(@average)) }

pub type Notebook { pub readonly trials: List<Trial> = [] }
  // Other files can't write `trials`, and no method drops, changes or moves one.
  claim every method { @trials.starts_with(old @trials) }

pub Notebook is Json

pub fn Notebook.new(take trials: List<Trial> = []) -> Notebook { Notebook { trials } }

pub fn Notebook.add(edit self, trial: Trial) {
  claim @trials == old @trials + [trial]

  @trials.push(trial)
}

pub fn Notebook.times_played(self, recipe: Recipe) -> Int {
  @trials.count(trial => trial.recipe == recipe)
}

// Picks one of the recipes that have been played least, by the luck of `draw`. So a harvest has
// each recipe once, even if a batch is abandoned or the page is reloaded.
pub fn Notebook.next_recipe(self, draw: Size) -> Recipe {
  claim every other: Recipe { @times_played(result) <= @times_played(other) }

  fewest = Recipe.all.map(recipe => @times_played(recipe)).min() else panic("no recipes")
  due = Recipe.all.filter(recipe => @times_played(recipe) == fewest)
  due[draw % due.size]
}

// How many batches it will take to have played every recipe.
pub fn Notebook.recipes_left(self) -> Int { Recipe.all.count(recipe => @times_played(recipe) == 0) }

pub fn Notebook.has_just_finished_harvest(self) -> Bool {
  @trials.size > 0 and @trials.size % harvest_size == 0
}

pub data Misses { mean: F64, least: F64 }

// It's none if nothing has been played.
pub fn Notebook.misses(self) -> Misses? {
  points = @trials.map(trial => trial.miss())
  least = try points.min_by(miss => miss.ordered_bits())
  Misses { mean: math.sum(points) / F64(points.size), least }
}
