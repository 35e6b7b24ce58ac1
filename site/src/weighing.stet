// Tells the eye from the hand, by fitting this to each dial of each batch:
//
//     turn = reach * (average + each trait's pull * its gap) + offset
//
// Colors are measured from where the dials start. The sum in brackets is what the eye saw, and each
// dial has its own reach and offset for what the hand then did. A hand that goes halfway has a
// reach of 0.5.
//
// The light dial has one offset for batches of strong contrast, and one for weak. Brown beans are
// the darker ones in the first and the paler ones in the second, so with a single offset, an eye
// that favors brown would pass for one that favors dark.
import math
import ./mix { Axis }
import ./notebook { Trial }
import ./regression { Estimate, Observation }
import ./traits { Trait }

// The readings that share an offset.
type Condition = warmth | light_in_strong_contrast | light_in_weak_contrast

fn condition_of(trial: Trial, axis: Axis) -> Condition {
  if axis == :warmth { return :warmth }
  if trial.recipe.contrast > 0 { :light_in_strong_contrast } else { :light_in_weak_contrast }
}

// One dial in one batch.
data Reading { axis: Axis, condition: Condition, average: F64, gaps: List<F64>, turn: F64 }

// The kinds whose pulls are fitted. `focus` is the kind that's being followed up, if any. Darkness
// is then the only other kind whose halves differ.
fn kinds_in(focus: Trait?) -> List<Trait> {
  match focus {
    none => Trait.all
    some(:dark) => [:dark]
    some(kind) => [kind, :dark]
  }
}

// There's a pull for each of `kinds_in(focus)`, and a reach for each Axis, in those orders.
pub data Fit { focus: Trait?, pulls: List<Estimate>, reaches: List<Estimate> }

fn Fit.place_of(self, kind: Trait) -> Int {
  kinds_in(@focus).find(kind) else panic("that kind wasn't fitted")
}

pub fn Fit.pull(self, kind: Trait) -> Estimate { @pulls[@place_of(kind)] }

// The pulls and the reaches multiply each other, so each round improves on the last one's guess at
// both. It takes about three for a steady hand.
const rounds = 8

// The rule for "enough", as README.md gives it.
pub spec fn has_followed(fit: Fit) -> Bool {
  every reach in fit.reaches {
    reach.value > 0.1 and reach.value > 2.0 * reach.standard_error
  }
}

// It's none if the readings are too few, or can't tell the causes apart.
pub fn best_fit(trials: [Trial], focus: Trait? = none) -> Fit? {
  claim if result is some(fit) {
    fit.focus == focus and fit.pulls.size == kinds_in(focus).size and fit.reaches.size == 2
  }

  readings = readings_of(trials, focus)
  first = fit_from(Axis.all.map(_ => 1.0), readings, focus)
  if first is some(fit) and fit.reaches.all(is_following) and has_settled(fit, readings) {
    return first
  }

  // If the averages happen to go with a kind's color, the rounds can wander off from equal reaches.
  // So before a dial is doubted, they start again from the reach that each shows by itself.
  alone = Axis.all.map(axis => reach_alone(trials, axis, focus)?.value else 1.0)
  fits = [first, fit_from(alone, readings, focus)].filter_map(fit => fit)
  fits.min_by(fit => squared_error(fit, readings).ordered_bits())
}

// Improves on a first guess of these reaches, and of no pulls.
fn fit_from(reaches: [F64], readings: [Reading], focus: Trait?) -> Fit? {
  require reaches.size == 2
  claim if result is some(fit) {
    fit.focus == focus and fit.pulls.size == kinds_in(focus).size and fit.reaches.size == 2
  }

  var fit = Fit {
    focus,
    pulls: kinds_in(focus).map(_ => Estimate { value: 0.0 }),
    reaches: reaches.map(value => Estimate { value }),
  }

  for _ in 0..rounds { fit = try improved(fit, readings) }
  fit
}

// Whether another round would move no pull by as much as a tenth of a point.
fn has_settled(fit: Fit, readings: [Reading]) -> Bool {
  next = improved(fit, readings) else return false
  every i in 0..fit.pulls.size { (next.pulls[i].value - fit.pulls[i].value).abs() < 0.001 }
}

// How much of the turns a fit leaves unexplained, once each condition has its offset.
fn squared_error(fit: Fit, readings: [Reading]) -> F64 {
  values = fit.pulls.map(pull => pull.value)
  math.sum_of(Condition.all, condition => {
    errors = readings.filter(reading => reading.condition == condition).map(reading => {
      seen = reading.average + math.dot(values, reading.gaps)
      reading.turn - fit.reaches[Int(reading.axis)].value * seen
    })

    if errors.is_empty() { return 0.0 }
    offset = math.sum(errors) / F64(errors.size)
    math.sum_of(errors, error => (error - offset).powi(2))
  })
}

// Whether a follow-up's mixes rule out this pull, in points, at 99%. Doubt about the reaches
// matters more for a larger pull, and not at all for none, so each pull is tried with its own
// margin. This is Fieller's method, and it finds pulls that the best fit's margin would miss.
pub fn rules_out(trials: [Trial], kind: Trait, best: Fit, points: Int) -> Bool {
  place = best.place_of(kind)
  var supposed = copy best
  supposed.pulls[place].value = F64(points) / 100.0
  found = (improved(supposed, readings_of(trials, best.focus)) else return false).pulls[place]
  (found.value - supposed.pulls[place].value).abs() > found.margin
}

// Below this reach, the sliders' steps are too coarse to show what the eye saw.
const least_reach = 0.1

fn is_following(reach: Estimate) -> Bool {
  reach.value > least_reach and reach.value > 2.0 * reach.standard_error
}

pub fn Fit.follows(self, axis: Axis) -> Bool { is_following(@reaches[Int(axis)]) }

pub fn follows_alone(trials: [Trial], axis: Axis, focus: Trait?) -> Bool {
  reach_alone(trials, axis, focus) is some(reach) and is_following(reach)
}

// A dial's reach, going by its own readings. Those are too few to fit every pull to, so this allows
// only for an offset in each contrast, and for a kind that's followed up.
fn reach_alone(trials: [Trial], axis: Axis, focus: Trait?) -> Estimate? {
  // A pull by dark beans is already in the offsets.
  kinds: List<Trait> = if focus is some(kind) and kind != :dark { [kind] } else { [] }
  observations = trials.filter_map(trial => {
    reading = try reading_of(trial, axis, kinds)
    Observation {
      causes: [reading.average, 1.0, F64(trial.recipe.contrast)] + reading.gaps,
      outcome: reading.turn,
    }
  })

  (try regression.fit(observations, fewest_to_spare: 2))[0]
}

// A dial that was at an end doesn't count, since the hand may have meant to go further.
pub fn counts(trial: Trial, axis: Axis) -> Bool {
  setting = trial.guess.along(axis)
  setting != 0 and setting != mix.full_dial
}

fn readings_of(trials: [Trial], focus: Trait?) -> List<Reading> {
  kinds = kinds_in(focus)
  trials.flat_map(trial => Axis.all.filter_map(axis => reading_of(trial, axis, kinds)))
}

fn reading_of(trial: Trial, axis: Axis, kinds: [Trait]) -> Reading? {
  claim (result is not none) == counts(trial, axis)

  if not counts(trial, axis) { return none }

  Reading {
    axis,
    condition: condition_of(trial, axis),
    average: F64(mix.nearest(trial.average).offset_from(mix.middle).along(axis)),
    gaps: kinds.map(kind => F64(trial.gap(kind).along(axis))),
    turn: F64(trial.guess.offset_from(mix.middle).along(axis)),
  }
}

// This is a step of the Gauss-Newton method. Near the last fit, a product of reach and pull is
// close to `last reach * pull + reach * last pull - last reach * last pull`, which is linear. Since
// both are fitted at once, doubt about the reaches widens the pulls' margins.
fn improved(last: Fit, readings: [Reading]) -> Fit? {
  last_pulls = last.pulls.map(pull => pull.value)

  // A bold hand may leave no readings in a condition, and then there's no offset to find for it.
  conditions = Condition.all.filter(it => readings.any(reading => reading.condition == it))
  observations = readings.map(reading => {
    reach = last.reaches[Int(reading.axis)].value
    pulled = math.dot(last_pulls, reading.gaps)
    for_pulls = reading.gaps.map(gap => reach * gap)
    for_reaches = only_on(reading.axis, Axis.all, reading.average + pulled)
    for_offsets = only_on(reading.condition, conditions, 1.0)
    Observation {
      causes: for_pulls + for_reaches + for_offsets,
      outcome: reading.turn + reach * pulled,
      group: Int(reading.axis),
    }
  })

  estimates = try regression.fit(observations)
  Fit {
    focus: last.focus,
    pulls: estimates[..last.pulls.size],
    reaches: estimates[last.pulls.size..][..Axis.all.size],
  }
}

// A cause for each of `all`, of which only one is at work.
fn only_on<T: Equal>(chosen: T, all: [T], amount: F64) -> List<F64> {
  all.map(other => if other == chosen { amount } else { 0.0 })
}
