// Whether size and color have varied separately, which they must have before either is blamed.
import ./mix { Offset }
import ./notebook { Trial, unskipped }
import ./recipe { Recipe }

pub const fewest_unskipped = 7

// Whether at least one in `parts` of the gaps is below zero, and at least one in `parts` above.
pub spec fn is_two_sided(gaps: [Int], parts: Int) -> Bool {
  gaps.size > 0
    and parts * gaps.count(gap => gap < 0) >= gaps.size
    and parts * gaps.count(gap => gap > 0) >= gaps.size
}

pub fn goes_both_ways(gaps: [Int], one_in: u8) -> Bool {
  claim result == is_two_sided(gaps, one_in)

  fewer = min(gaps.count(gap => gap < 0), gaps.count(gap => gap > 0))
  fewer > 0 and Int(one_in) * fewer >= gaps.size
}

// There are seven batches or more. In a quarter of them each, the large beans were darker, paler,
// greener and browner than the small ones.
pub spec fn is_varied(trials: [Trial]) -> Bool {
  trials.size >= 7
    and is_two_sided(trials.map(trial => trial.gaps.large.light), 4)
    and is_two_sided(trials.map(trial => trial.gaps.large.warmth), 4)
}

// Every recipe has been played or skipped, and the batches that weren't skipped are varied.
pub spec fn is_ready(played: [Trial]) -> Bool {
  is_varied(unskipped(played)) and every recipe: Recipe { is_played(recipe, played) }
}

spec fn is_played(recipe: Recipe, played: [Trial]) -> Bool {
  any trial in played { trial.recipe == recipe }
}

// How many batches had been played when they were last ready for a report, or 0 if they never were.
// This looks at how the beans turned out, as well as at the recipes that they were dealt by. Even
// in the middle of a harvest, the dealing has the large beans go each way a third of the time, but
// skips can leave the rest one-sided.
pub fn latest_ready(played: [Trial]) -> Size {
  claim result <= played.size and (result == 0 or is_ready(played[..result]))
  claim every end in 0..=played.size {
    if is_ready(played[..end]) { 0 < end <= result }
  }

  var latest: Size = 0, lacking: List<Recipe> = Recipe.all, tally = Tally {}
  for at, trial in played {
    invariant latest <= at and (latest == 0 or is_ready(played[..latest]))
    invariant every end in 0..=at {
      if is_ready(played[..end]) { 0 < end <= latest }
    }

    invariant is_tally_of(tally, unskipped(played[..at]))
    invariant every recipe: Recipe { lacking.has(recipe) == not is_played(recipe, played[..at]) }

    lacking.retain(recipe => recipe != trial.recipe)
    if not trial.is_skipped() { tally.add(trial.gaps.large) }
    prove unskipped(played[..at + 1]) == unskipped(played[..at]) + unskipped([trial])
    proof shows_readiness(tally, lacking, played[..at + 1])
    if lacking.is_empty() and tally.is_varied() { latest = at + 1 }
  }

  latest
}

// In how many of some batches the large beans went each way.
data Tally { batches: Int = 0, darker: Int = 0, paler: Int = 0, greener: Int = 0, browner: Int = 0 }

fn Tally.add(edit self, gap: Offset) {
  @batches += 1
  if gap.light < 0 { @darker += 1 }
  if gap.light > 0 { @paler += 1 }
  if gap.warmth < 0 { @greener += 1 }
  if gap.warmth > 0 { @browner += 1 }
}

fn Tally.is_varied(self) -> Bool {
  rarest = min(min(@darker, @paler), min(@greener, @browner))
  @batches >= fewest_unskipped and 4 * rarest >= @batches
}

spec fn is_tally_of(tally: Tally, trials: [Trial]) -> Bool {
  tally.batches == trials.size
    and tally.darker == trials.count(trial => trial.gaps.large.light < 0)
    and tally.paler == trials.count(trial => trial.gaps.large.light > 0)
    and tally.greener == trials.count(trial => trial.gaps.large.warmth < 0)
    and tally.browner == trials.count(trial => trial.gaps.large.warmth > 0)
}

proof fn shows_readiness(tally: Tally, lacking: [Recipe], played: [Trial]) {
  require is_tally_of(tally, unskipped(played))
  require every recipe: Recipe { lacking.has(recipe) == not is_played(recipe, played) }
  claim is_ready(played) == (lacking.is_empty() and tally.is_varied())

  prove tally.is_varied() == is_varied(unskipped(played))

  if not lacking.is_empty() { prove not is_played(lacking[0], played) }
}
