// Works out which beans pulled the player's eye.
//
// If a trait's half of the beans gets 70% of the weight in place of 50%, what the eye sees moves
// off the average by 20% of the gap between the halves. So the mixes are fitted to the four gaps,
// all at once, which keeps one trait from being blamed for another's pull.
import ./faults { is_often_at_end, is_one_color }
import ./finding { Finding, is_rounded }
import ./notebook { Notebook, Trial, count_skips, unskipped }
import ./recipe { Recipe }
import ./traits { Trait }
import ./variety {
  fewest_unskipped, goes_both_ways, is_ready, is_two_sided, is_varied, latest_ready,
}
import ./weighing { Axis }

// The batches that the report rests on. That's all but the skips, up to the latest batch at which
// size and color had varied separately. There are none if they never have.
pub fn counted(book: Notebook) -> List<Trial> {
  claim result.is_empty() == every end in 0..=book.trials.size { not is_ready(book.trials[..end]) }
  claim result.is_empty() or is_varied(result)
  claim if is_ready(book.trials) { result == unskipped(book.trials) }

  unskipped(book.trials[..latest_ready(book.trials)])
}

// How many later batches the report doesn't count yet, apart from skips.
pub fn not_yet_counted(book: Notebook) -> Size {
  claim result
    == if counted(book).is_empty() { 0 } else { unskipped(book.trials).size - counted(book).size }

  end = latest_ready(book.trials)
  if end == 0 { 0 } else { unskipped(book.trials[end..]).size }
}

// Returns a finding for each trait, or none until the batches have been varied enough and the mixes
// have followed them. A skip stands for its recipe, and is otherwise left out.
pub fn findings(book: Notebook) -> List<Finding>? {
  spec trials = counted(book)
  claim if result is not none {
    every recipe: Recipe {
      any trial in book.trials { trial.recipe == recipe }
    }
  }

  // Size can't be mistaken for a color, since the large beans really have differed each way, in the
  // very batches that the fit rests on.
  claim if result is not none { is_varied(trials) and is_varied_in_fit(trials) }

  // Mixes that were all the same color say nothing about an eye, good or bad.
  claim if result is not none {
    any trial in trials { trial.guess.shade() != trials[0].guess.shade() }
  }

  // Nothing else holds the findings back.
  claim (result is not none)
    == ((any end in 0..=book.trials.size { is_ready(book.trials[..end]) })
      and is_varied_in_fit(trials)
      and (any trial in trials { trial.guess.shade() != trials[0].guess.shade() })
      and weighing.best_fit(trials) is some(fit)
      and weighing.has_followed(fit))

  // Each trait gets its own estimate, in the order that the report's cards are in.
  claim if result is some(all) {
    weighing.best_fit(trials) is some(fit) and all.size == 4 and every kind: Trait {
      all[Int(kind)].kind == kind and is_rounded(all[Int(kind)], fit.pulls[Int(kind)])
    }
  }

  mixed = counted(book)
  if mixed.is_empty() or not stays_varied_in_fit(mixed) { return none }

  // The fit refuses these too, but only this check is exact enough to prove.
  if is_one_color(mixed) { return none }

  estimates = try weighing.pulls(mixed)
  Trait.all.map(kind => finding.of(kind, estimates[Int(kind)]))
}

pub type Obstacle = too_soon | too_many_skipped | dials_at_ends | not_followed

// Says why a notebook has no findings.
pub fn obstacle(book: Notebook) -> Obstacle {
  spec is_due = every recipe: Recipe {
    any trial in book.trials { trial.recipe == recipe }
  }

  claim (result == :too_many_skipped) == (is_due and unskipped(book.trials).size < 7)
  claim if not is_due { result == :too_soon }

  // Once there have been batches to judge by, no later one sends the player back to wait for some.
  claim (result is :too_soon | :too_many_skipped)
    == every end in 0..=book.trials.size { not is_ready(book.trials[..end]) }

  if book.recipes_left() == 0 and unskipped(book.trials).size < fewest_unskipped {
    return :too_many_skipped
  }

  mixed = counted(book)
  if mixed.is_empty() { return :too_soon }
  if is_one_color(mixed) { return :not_followed }
  if Axis.all.any(axis => is_often_at_end(mixed, axis)) { :dials_at_ends } else { :not_followed }
}

// While later batches aren't ready for a report, it stands as it did when they last were.
pub proof fn stands_as_it_did(earlier: Notebook, later: Notebook) {
  require later.trials.starts_with(earlier.trials) and is_ready(earlier.trials)
  require every end in earlier.trials.size + 1..=later.trials.size {
    not is_ready(later.trials[..end])
  }

  claim counted(later) == unskipped(earlier.trials)
  claim findings(later) == findings(earlier) and obstacle(later) == obstacle(earlier)
}

// How many skips the report says that it leaves out. That's none until there are enough other
// batches to work it out from.
pub fn left_out(book: Notebook) -> Size {
  if unskipped(book.trials).size < fewest_unskipped { 0 } else { count_skips(book.trials) }
}

spec fn is_varied_in_fit(trials: [Trial]) -> Bool {
  for_light = trials.filter(trial => 0 < trial.guess.light < 1000)
  for_warmth = trials.filter(trial => 0 < trial.guess.warmth < 1000)
  is_two_sided(for_light.map(trial => trial.gaps.large.light), 8)
    and is_two_sided(for_warmth.map(trial => trial.gaps.large.warmth), 8)
}

// The fit leaves out a dial that was at its end, so what's left may be one-sided. This asks for
// less than `is_varied` does, since a steady hand that goes three times too far may leave 2 in 12.
fn stays_varied_in_fit(trials: [Trial]) -> Bool {
  claim result == is_varied_in_fit(trials)

  for_light = trials.filter(trial => weighing.counts(trial, :light))
  for_warmth = trials.filter(trial => weighing.counts(trial, :warmth))
  prove identical(for_light, trials.filter(trial => 0 < trial.guess.light < 1000))
  prove identical(for_warmth, trials.filter(trial => 0 < trial.guess.warmth < 1000))
  goes_both_ways(for_light.map(trial => trial.gaps.large.light), one_in: 8)
    and goes_both_ways(for_warmth.map(trial => trial.gaps.large.warmth), one_in: 8)
}
