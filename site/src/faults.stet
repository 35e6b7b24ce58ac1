// Says which dials are to blame, when mixes can't be judged.
import ./mix { Axis }
import ./notebook { Trial }
import ./traits { Trait }
import ./variety { is_one_color }
import ./weighing

// `at_ends` were too often at an end, and `astray` didn't follow the batches.
pub data Faults { at_ends: List<Axis>, astray: List<Axis> }

// `focus` is the kind that the batches followed up, and is none for harvests.
pub fn of(trials: [Trial], focus: Trait? = none) -> Faults {
  // Some dial is always named, and none for both reasons.
  claim not (result.at_ends.is_empty() and result.astray.is_empty())
  claim every axis in result.at_ends { not result.astray.has(axis) }

  if is_one_color(trials) { return Faults { at_ends: [], astray: Axis.all } }

  at_ends = Axis.all.filter(axis => is_often_at_end(trials, axis))

  // One bad dial can spoil the fit for the other, so each is also tried by itself.
  fit = weighing.best_fit(trials, focus: focus)
  in_fit = Axis.all.filter(axis => not (fit?.follows(axis) else false))
  alone = Axis.all.filter(axis => not weighing.follows_alone(trials, axis, focus))
  astray = alone.filter(axis => in_fit.has(axis) and not at_ends.has(axis))
  if not at_ends.is_empty() or not astray.is_empty() { return Faults { at_ends, astray } }

  // No dial has failed both ways, so weaker evidence has to do.
  suspects: [Axis] = [alone, in_fit].first_where(axes => not axes.is_empty()) else Axis.all
  Faults { at_ends, astray: suspects }
}

// A steady hand that's withheld for its ends has lost more than an eighth of some dial's readings.
pub fn is_often_at_end(trials: [Trial], axis: Axis) -> Bool {
  8 * trials.count(trial => not weighing.counts(trial, axis)) > trials.size
}
