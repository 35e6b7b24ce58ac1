import random { Rng }
import ./batch
import ./eyes { favoring, reaching, remixed }
import ./recipe { Recipe }

// Sixteen deals of each recipe, as an eye sees them that counts the kind `times` over.
fn deals_by_recipe(kind: Trait, times: F64, focus: Trait?) -> List<List<Trial>> {
  Recipe.all.map(recipe => List.filled_by(16, seed => {
    dealt = batch.deal(recipe, 8 * seed + Int(recipe), focus: focus)
    Trial(dealt, favoring(dealt, kind, times))
  }))
}

// Expects the fit to find just what a steady player did, with a reach that's drawn for each dial.
fn expect_found(seen: [Trial], kind: Trait, pull: F64, focus: Trait?, edit rng: Rng) {
  reaches = Axis.all.map(_ => 0.25 + 1.25 * rng.float())
  trials = remixed(seen, guess => reaching(guess, reaches[0], reaches[1]))

  // A dial at its end may rightly leave too few readings.
  if trials.any(trial => not counts(trial, :warmth) or not counts(trial, :light)) { return }
  fit = best_fit(trials, focus: focus) else panic("there's no fit")
  for axis in Axis.all {
    // Where the averages hardly differ, the dials' rounding alone leaves a reach in some doubt.
    found = fit.reaches[Int(axis)]
    expect fit.follows(axis) and found.value.is_near(reaches[Int(axis)], 0.02 + found.margin)
  }

  for other in kinds_in(focus) {
    expect fit.pull(other).value.is_near(if other == kind { pull } else { 0.0 }, 0.03)
  }
}

// A follow-up's averages are drawn freely, so on either dial they can all go with the kind's color,
// or all against it.
test "the fit finds a steady player's pull and reaches in a follow-up, however its averages fall" {
  set_time_limit(2m)
  kind = each(Trait.all)
  (times, pull) = each((9.0, 0.4), (1.0 / 9.0, -0.4))
  deals = deals_by_recipe(kind, times, kind)
  var rng = random.new(9)
  for _ in 0..300 {
    (axis, goes_with) = (Axis.all[rng.below(2)], rng.chance(0.5))
    var seen = deals.map(of_recipe => {
      lined_up = of_recipe.filter(trial => {
        average = mix.nearest(trial.average).offset_from(mix.middle).along(axis)
        (average * trial.gap(kind).along(axis) > 0) == goes_with
      })

      lined_up[rng.below(lined_up.size)]
    })

    rng.shuffle(edit seen)
    expect_found(seen[rng.below(3)..], kind, pull, kind, edit rng)
  }
}

// Skips undo a harvest's balance, so that its averages can go with a kind's color too.
test "the fit finds a steady player's pull and reaches in any seven recipes or in six and a repeat" {
  set_time_limit(2m)
  kind = each(Trait.all)
  (times, pull) = each((9.0, 0.4), (1.0 / 9.0, -0.4))
  deals = deals_by_recipe(kind, times, none)
  var rng = random.new(9)
  for _ in 0..500 {
    var seen = deals.map(of_recipe => of_recipe[rng.below(8)])
    rng.shuffle(edit seen)
    expect_found(seen[2..] + [deals[rng.below(8)][8 + rng.below(8)]], kind, pull, none, edit rng)
  }
}
