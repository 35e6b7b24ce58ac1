// The record of the batches that have been played, which also decides what's dealt next.
import json { Json }
import math
import ./batch { Batch }
import ./mix { Mix, Offset }
import ./recipe { Recipe }
import ./shade { Shade, is_distance }
import ./traits { Trait }

// A harvest is one batch of each recipe.
pub const harvest_size = Recipe.all.size

// How the beans that have each trait differed in color from the rest of their batch.
pub data Gaps { large: Offset, dark: Offset, central: Offset, clustered: Offset }
pub Gaps is Json

pub data Trial { recipe: Recipe, average: Shade, guess: Mix, gaps: Gaps }
pub Trial is Json

pub fn Trial.new(batch: Batch, guess: Mix) -> Trial {
  claim result.recipe == batch.recipe and result.average == batch.average and result.guess == guess
  claim every kind: Trait { result.gap(kind) == traits.gap(batch, kind) }
  claim result.miss() == batch.miss(guess.shade())

  gaps = Gaps {
    large: traits.gap(batch, :large),
    dark: traits.gap(batch, :dark),
    central: traits.gap(batch, :central),
    clustered: traits.gap(batch, :clustered),
  }

  Trial { recipe: batch.recipe, average: batch.average, guess, gaps }
}

pub fn Trial.gap(self, kind: Trait) -> Offset {
  match kind {
    :large => @gaps.large
    :dark => @gaps.dark
    :central => @gaps.central
    :clustered => @gaps.clustered
  }
}

// A player who missed the look leaves the bean as it started, which says nothing about the eye.
pub fn Trial.is_skipped(self) -> Bool {
  claim result == (@guess.warmth == 500 and @guess.light == 500)

  @guess == mix.middle
}

// The batches that an eye is judged by.
pub fn unskipped(trials: [Trial]) -> List<Trial> {
  claim result == trials.filter(trial => trial.guess.warmth != 500 or trial.guess.light != 500)

  trials.filter(trial => not trial.is_skipped())
}

pub fn count_skips(trials: [Trial]) -> Size {
  claim result == trials.size - unskipped(trials).size

  trials.count(trial => trial.is_skipped())
}

pub spec fn is_played(recipe: Recipe, trials: [Trial]) -> Bool {
  any trial in trials { trial.recipe == recipe }
}

// Every recipe has been played or skipped.
pub spec fn has_every_recipe(trials: [Trial]) -> Bool {
  every recipe: Recipe { is_played(recipe, trials) }
}

// Each batch is the same in both, or else is a skip of the same recipe, with any average and gaps.
pub spec fn differ_only_in_skips(a: [Trial], b: [Trial]) -> Bool {
  a.size == b.size and every i in 0..a.size {
    a[i] == b[i] or (a[i].is_skipped() and b[i].is_skipped() and a[i].recipe == b[i].recipe)
  }
}

// The error in points.
pub fn Trial.miss(self) -> F64 {
  claim is_distance(result, @guess.shade(), @average)

  @guess.shade().points_from(@average)
}

// The error along each dial.
pub fn Trial.error(self) -> Offset { @guess.offset_from(mix.nearest(@average)) }

// Which follow-up a batch was dealt for. Each kind's are numbered from 0, so two tabs agree on the
// next one. `restarts` is the notebook's, so that a batch which is still in play when another tab
// starts over can't join a later follow-up with the same number.
pub data FollowUp { kind: Trait, number: Size, restarts: Size }
pub FollowUp is Json

pub data FollowUpTrial { follow_up: FollowUp, trial: Trial }
pub FollowUpTrial is Json

// `trials` are the harvests' batches, and `restarts` counts the times that it's been started over.
pub type Notebook {
  pub readonly trials: List<Trial> = [],
  pub readonly follow_ups: List<FollowUpTrial> = [],
  pub readonly restarts: Size = 0,
}
  // Other files can't write the batches, and no method drops, changes or moves one.
  claim every method { @trials.starts_with(old @trials) }
  claim every method {
    @follow_ups.starts_with(old @follow_ups) and @restarts == old @restarts
  }

pub Notebook is Json

pub fn Notebook.new(take trials: List<Trial> = [], restarts: Size = 0) -> Notebook {
  Notebook { trials, follow_ups: [], restarts }
}

// `dealt_for` is none for a harvest's batch.
pub fn Notebook.add(edit self, trial: Trial, dealt_for: FollowUp? = none) {
  claim is_added(old self, self, trial, dealt_for)

  match dealt_for {
    some(follow_up) => @follow_ups.push(FollowUpTrial { follow_up, trial })
    none => @trials.push(trial)
  }
}

// Whether `after` has the trial once more than `before`, with what it was dealt for.
pub spec fn is_added(
  before: Notebook,
  after: Notebook,
  trial: Trial,
  dealt_for: FollowUp?,
) -> Bool {
  match dealt_for {
    some(follow_up) => after.trials == before.trials
      and after.follow_ups == before.follow_ups + [FollowUpTrial { follow_up, trial }]
    none => after.trials == before.trials + [trial] and after.follow_ups == before.follow_ups
  }
}

pub fn Notebook.guesses_for(self, id: FollowUp) -> List<Trial> {
  claim every trial in result {
    any saved in @follow_ups { saved.follow_up == id and saved.trial == trial }
  }

  claim every saved in @follow_ups { saved.follow_up != id or result.has(saved.trial) }

  @follow_ups.filter(saved => saved.follow_up == id).map(saved => saved.trial)
}

pub fn Notebook.times_played(self, recipe: Recipe) -> Int {
  @trials.count(trial => trial.recipe == recipe)
}

// Picks one of the recipes that have been played least, by the luck of `draw`. So a harvest has
// each recipe once, even if a batch is abandoned or the page is reloaded.
pub fn Notebook.next_recipe(self, draw: Size) -> Recipe {
  claim every other: Recipe { @times_played(result) <= @times_played(other) }

  fewest = Recipe.all.map(recipe => @times_played(recipe)).min() else panic("no recipes")
  due = Recipe.all.filter(recipe => @times_played(recipe) == fewest)
  due[draw % due.size]
}

// How many batches it will take to have played every recipe.
pub fn Notebook.recipes_left(self) -> Int {
  claim (result == 0) == has_every_recipe(@trials)

  Recipe.all.count(recipe => @times_played(recipe) == 0)
}

pub fn Notebook.has_just_finished_harvest(self) -> Bool {
  @trials.size > 0 and @trials.size % harvest_size == 0
}

pub data Misses { mean: F64, least: F64 }

// It's none if nothing has been played.
pub fn Notebook.misses(self) -> Misses? {
  points = @trials.map(trial => trial.miss())
  least = try points.min_by(miss => miss.ordered_bits())
  Misses { mean: math.sum(points) / F64(points.size), least }
}
