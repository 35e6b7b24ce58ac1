// Works out which beans pulled the player's eye.
//
// If a trait's half of the beans gets 70% of the weight in place of 50%, what the eye sees moves
// off the average by 20% of the gap between the halves. So the mixes are fitted to the four gaps,
// all at once, which keeps one trait from being blamed for another's pull.
import ./notebook { Notebook }
import ./recipe { Recipe }
import ./regression { Estimate }
import ./traits { Trait }
import ./weighing

// `pull` is the weight that the trait's half got beyond its fair 50%, in percentage points. It's
// negative if the other half got more. The truth is very likely within `margin` of it.
pub data Finding { kind: Trait, pull: Int, margin: Size }

pub type Verdict = blamed | suspected | even | unclear

// A pull that's surely no larger than this counts as none.
const negligible = 10

pub fn Finding.verdict(self) -> Verdict {
  // Nothing is blamed while a fair share is still in its range.
  claim (result == :blamed) == (@pull - @margin > 0 or @pull + @margin < 0)

  // No eye is called even unless its whole range is from 40% to 60%.
  claim (result == :even) == (-10 <= @pull - @margin <= 0 <= @pull + @margin <= 10)

  strength = @pull.abs()
  if strength > @margin { return :blamed }
  if strength + @margin <= negligible { return :even }
  if 3 * strength > 2 * @margin { :suspected } else { :unclear }
}

// Returns a finding for each trait, or none until the batches have been varied enough and the mixes
// have followed them.
pub fn findings(book: Notebook) -> List<Finding>? {
  spec trials = book.trials
  claim if result is not none {
    every recipe: Recipe {
      any trial in trials { trial.recipe == recipe }
    }
  }

  // Size can't be mistaken for a color, since the large beans really have differed each way.
  claim if result is not none {
    (any trial in trials { trial.gaps.large.light < 0 })
      and (any trial in trials { trial.gaps.large.light > 0 })
      and (any trial in trials { trial.gaps.large.warmth < 0 })
      and (any trial in trials { trial.gaps.large.warmth > 0 })
  }

  // Mixes that were all the same color say nothing about an eye, good or bad.
  claim if result is not none {
    any trial in trials { trial.guess.shade() != trials[0].guess.shade() }
  }

  // Nothing else holds the findings back.
  claim (result is not none)
    == (is_varied(book)
      and (any trial in trials { trial.guess.shade() != trials[0].guess.shade() })
      and weighing.best_fit(trials) is some(fit)
      and weighing.has_followed(fit))

  // Each trait gets its own estimate, in the order that the report's cards are in.
  claim if result is some(all) {
    weighing.best_fit(trials) is some(fit) and all.size == 4 and every kind: Trait {
      all[Int(kind)].kind == kind and is_rounded(all[Int(kind)], fit.pulls[Int(kind)])
    }
  }

  if not is_varied(book) { return none }

  // The fit refuses these too, but only this check is exact enough to prove.
  first_color = book.trials[0].guess.shade()
  if book.trials.all(trial => trial.guess.shade() == first_color) { return none }

  estimates = try weighing.pulls(book.trials)
  Trait.all.map(kind => to_finding(kind, estimates[Int(kind)]))
}

// This looks at how the beans turned out, as well as at the recipes that they were dealt by.
pub fn is_varied(book: Notebook) -> Bool {
  Recipe.all.all(recipe => book.trials.any(trial => trial.recipe == recipe))
    and book.trials.any(trial => trial.gaps.large.light < 0)
    and book.trials.any(trial => trial.gaps.large.light > 0)
    and book.trials.any(trial => trial.gaps.large.warmth < 0)
    and book.trials.any(trial => trial.gaps.large.warmth > 0)
}

// The dials' own rounding can look like a pull of a point or so, even in a perfect eye.
const least_margin = 2

// Whether the pull is the estimate to the nearest point, and the margin is no narrower than its
// own. Figures beyond 10,000 points are cut off, and aren't covered.
spec fn is_rounded(found: Finding, estimate: Estimate) -> Bool {
  (if estimate.value.abs() <= 100.0 { (F64(found.pull) - 100.0 * estimate.value).abs() <= 0.501 })
    and (if estimate.margin.abs() <= 100.0 { F64(found.margin) >= 100.0 * estimate.margin })
}

fn to_finding(kind: Trait, estimate: Estimate) -> Finding {
  claim result.kind == kind and is_rounded(result, estimate)

  Finding {
    kind,
    pull: (100.0 * estimate.value).round().to_int_clamped(-10_000, 10_000),
    margin: (100.0 * estimate.margin).ceil().to_int_clamped(least_margin, 10_000),
  }
}
