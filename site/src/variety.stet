// Whether batches can be judged. Size and color have to have varied separately in them, and the
// mixes have to have varied with the batches.
//
// The beans come first: `latest_ready` tests the harvests', and `isolates` a follow-up's. Batches
// that pass go on to `fit_to_judge`, which tests their mixes in the same way for both.
import ./mix { Axis, Offset }
import ./notebook { Trial, has_every_recipe, is_played, unskipped }
import ./recipe { Recipe }
import ./traits { Trait }
import ./weighing { Fit }

pub const fewest_unskipped = 7

// There are seven batches or more. In a quarter of them each, the large beans were darker, paler,
// greener and browner than the small ones.
pub spec fn is_varied(trials: [Trial]) -> Bool {
  trials.size >= 7
    and is_two_sided(trials.map(trial => trial.gaps.large.light), 4)
    and is_two_sided(trials.map(trial => trial.gaps.large.warmth), 4)
}

// Every recipe has been played or skipped, and the batches that weren't skipped are varied.
pub spec fn is_ready(played: [Trial]) -> Bool {
  is_varied(unskipped(played)) and has_every_recipe(played)
}

// How many batches had been played when they were last ready for a report, or 0 if they never were.
// This looks at how the beans turned out, as well as at the recipes that they were dealt by. Even
// in the middle of a harvest, the dealing has the large beans go each way a third of the time, but
// skips can leave the rest one-sided.
pub fn latest_ready(played: [Trial]) -> Size {
  claim result <= played.size and (result == 0 or is_ready(played[..result]))
  claim every end in 0..=played.size {
    if is_ready(played[..end]) { 0 < end <= result }
  }

  var latest: Size = 0, lacking: List<Recipe> = Recipe.all, tally = Tally {}
  for at, trial in played {
    invariant latest <= at and (latest == 0 or is_ready(played[..latest]))
    invariant every end in 0..=at {
      if is_ready(played[..end]) { 0 < end <= latest }
    }

    invariant is_tally_of(tally, unskipped(played[..at]))
    invariant every recipe: Recipe { lacking.has(recipe) == not is_played(recipe, played[..at]) }

    lacking.retain(recipe => recipe != trial.recipe)
    if not trial.is_skipped() { tally.add(trial.gaps.large) }
    prove unskipped(played[..at + 1]) == unskipped(played[..at]) + unskipped([trial])
    proof shows_readiness(tally, lacking, played[..at + 1])
    if lacking.is_empty() and tally.is_enough() { latest = at + 1 }
  }

  latest
}

// In how many of some batches the large beans went each way.
data Tally { batches: Int = 0, darker: Int = 0, paler: Int = 0, greener: Int = 0, browner: Int = 0 }

fn Tally.add(edit self, gap: Offset) {
  @batches += 1
  if gap.light < 0 { @darker += 1 }
  if gap.light > 0 { @paler += 1 }
  if gap.warmth < 0 { @greener += 1 }
  if gap.warmth > 0 { @browner += 1 }
}

fn Tally.is_enough(self) -> Bool {
  rarest = min(min(@darker, @paler), min(@greener, @browner))
  @batches >= fewest_unskipped and 4 * rarest >= @batches
}

spec fn is_tally_of(tally: Tally, trials: [Trial]) -> Bool {
  tally.batches == trials.size
    and tally.darker == trials.count(trial => trial.gaps.large.light < 0)
    and tally.paler == trials.count(trial => trial.gaps.large.light > 0)
    and tally.greener == trials.count(trial => trial.gaps.large.warmth < 0)
    and tally.browner == trials.count(trial => trial.gaps.large.warmth > 0)
}

proof fn shows_readiness(tally: Tally, lacking: [Recipe], played: [Trial]) {
  require is_tally_of(tally, unskipped(played))
  require every recipe: Recipe { lacking.has(recipe) == not is_played(recipe, played) }
  claim is_ready(played) == (lacking.is_empty() and tally.is_enough())

  prove tally.is_enough() == is_varied(unskipped(played))

  if not lacking.is_empty() { prove not is_played(lacking[0], played) }
}

// The kind's half has been greener and browner than the other half, and darker and paler too unless
// it's the dark half. That's so of a quarter of the batches each, and of an eighth of those that
// count in the fit. For any kind but size, the large and small beans were much the same color.
pub spec fn keeps_size_from_color(kind: Trait, trials: [Trial]) -> Bool {
  for_warmth = trials.filter(trial => 0 < trial.guess.warmth < 1000)
  for_light = trials.filter(trial => 0 < trial.guess.light < 1000)
  is_two_sided(trials.map(trial => trial.gap(kind).warmth), 4)
    and is_two_sided(for_warmth.map(trial => trial.gap(kind).warmth), 8)
    and (if kind != :dark {
      is_two_sided(trials.map(trial => trial.gap(kind).light), 4)
        and is_two_sided(for_light.map(trial => trial.gap(kind).light), 8)
    })
    and (if kind != :large {
      every trial in trials {
        -100 <= trial.gaps.large.warmth <= 100 and -100 <= trial.gaps.large.light <= 100
      }
    })
}

// A gap that's left to chance is typically about 13, and a followed kind's is about 500.
const most_by_chance = 100

// Whether a follow-up's batches varied the color of this kind, and kept size out of it.
pub fn isolates(kind: Trait, trials: [Trial]) -> Bool {
  is_size_neutral = trials.all(trial => {
    max(trial.gaps.large.warmth.abs(), trial.gaps.large.light.abs()) <= most_by_chance
  })

  (kind == :large or is_size_neutral)
    and Axis.all.all(axis => leans_both_ways(kind, axis, trials, one_in: 4))
}

// Returns the fit that an eye may be judged by, or none if the mixes don't allow that. `focus` is
// the kind that the batches followed up, and is none for harvests.
pub fn fit_to_judge(trials: [Trial], focus: Trait? = none) -> Fit? {
  claim (result is not none)
    == (stays_varied_in_fit(focus else :large, trials) and mixes_have_followed(trials, focus))
  claim result is none or identical(result, weighing.best_fit(trials, focus: focus))

  if not stays_varied_in_fit(focus else :large, trials) { return none }

  // The fit refuses these too, but only this check is exact enough to prove.
  if is_one_color(trials) { return none }

  fit = try weighing.best_fit(trials, focus: focus)
  if Axis.all.all(axis => fit.follows(axis)) { fit } else { none }
}

// The mixes weren't all one color, the fit gives an answer, and both of its reaches are enough.
pub spec fn mixes_have_followed(trials: [Trial], focus: Trait?) -> Bool {
  (any trial in trials { trial.guess.shade() != trials[0].guess.shade() })
    and weighing.best_fit(trials, focus: focus) is some(fit)
    and weighing.has_followed(fit)
}

pub fn is_one_color(trials: [Trial]) -> Bool {
  claim result == every trial in trials { trial.guess.shade() == trials[0].guess.shade() }

  trials.all(trial => trial.guess.shade() == trials[0].guess.shade())
}

// The large beans went each way in an eighth of the batches that count in the fit for each dial.
pub spec fn is_varied_in_fit(trials: [Trial]) -> Bool {
  for_light = trials.filter(trial => 0 < trial.guess.light < 1000)
  for_warmth = trials.filter(trial => 0 < trial.guess.warmth < 1000)
  is_two_sided(for_light.map(trial => trial.gaps.large.light), 8)
    and is_two_sided(for_warmth.map(trial => trial.gaps.large.warmth), 8)
}

// The fit leaves out a dial that was at its end, so what's left may be one-sided. This asks for
// only an eighth each way, since a steady hand that goes three times too far may leave 2 in 12.
fn stays_varied_in_fit(kind: Trait, trials: [Trial]) -> Bool {
  claim if kind == :large { result == is_varied_in_fit(trials) }
  claim (result and isolates(kind, trials)) == keeps_size_from_color(kind, trials)

  Axis.all.all(axis => {
    in_fit = trials.filter(trial => weighing.counts(trial, axis))
    leans_both_ways(kind, axis, in_fit, one_in: 8)
  })
}

fn leans_both_ways(kind: Trait, axis: Axis, trials: [Trial], one_in: u8) -> Bool {
  // The dark half can't be the paler one, so only its hue is asked to vary.
  if kind == :dark and axis == :light { return true }
  goes_both_ways(trials.map(trial => trial.gap(kind).along(axis)), one_in)
}

// Whether at least one in `parts` of the gaps is below zero, and at least one in `parts` above.
spec fn is_two_sided(gaps: [Int], parts: Int) -> Bool {
  gaps.size > 0
    and parts * gaps.count(gap => gap < 0) >= gaps.size
    and parts * gaps.count(gap => gap > 0) >= gaps.size
}

fn goes_both_ways(gaps: [Int], one_in: u8) -> Bool {
  claim result == is_two_sided(gaps, one_in)

  fewer = min(gaps.count(gap => gap < 0), gaps.count(gap => gap > 0))
  fewer > 0 and Int(one_in) * fewer >= gaps.size
}
