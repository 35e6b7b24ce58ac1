// What a follow-up's eight batches say about its one kind of bean.
import ./excess { Excess, least_margin }
import ./faults { Faults }
import ./notebook { Trial, count_skips, unskipped }
import ./traits { Trait }
import ./variety { keeps_size_from_color, mixes_have_followed }
import ./weighing { Fit }

// An eye that counts one half three times over gives it this many points beyond its fair share.
const threefold = 25

pub type Uneven = Excess where it.low > 0 or it.high < 0
pub type NearlyEven = Excess where -threefold < it.low <= 0 <= it.high < threefold

// Batches that the game has dealt are never `unvaried`, but saved text can hold anything.
pub type Outcome =
  | clear_pull(Uneven)
  | no_pull(NearlyEven)
  | cant_tell(Excess)
  | withheld(Faults)
  | too_many_skipped
  | unvaried

pub fn Outcome.excess(self) -> Excess? {
  match self {
    :clear_pull(uneven) => uneven
    :no_pull(near) => near
    :cant_tell(range) => range
    else => none
  }
}

pub fn of_range(range: Excess) -> Outcome {
  claim result.excess() == range
  claim (result is :clear_pull(_)) == (range.low > 0 or range.high < 0)
  claim (result is :cant_tell(_))
    == (range.low <= 0 <= range.high and (range.low <= -25 or 25 <= range.high))

  if Uneven.of(range) is some(uneven) { return :clear_pull(uneven) }
  if NearlyEven.of(range) is some(near) { :no_pull(near) } else { :cant_tell(range) }
}

pub const most_skips = 2

pub fn of(kind: Trait, played: [Trial]) -> Outcome {
  spec trials = unskipped(played)
  claim (result == :too_many_skipped) == (count_skips(played) > 2)

  // It's a clear pull exactly when the range leaves out a fair share.
  claim if result.excess() is some(range) {
    -50 <= range.low <= range.likely <= range.high <= 50
      and (result is :clear_pull(_)) == (range.low > 0 or range.high < 0)
  }

  // The range goes at least 2 points each way. Beyond that, it holds a fair share exactly when the
  // mixes leave one open.
  claim if result.excess() is some(range) and weighing.best_fit(trials, focus: kind) is some(fit) {
    range.low <= max(range.likely - 2, -50)
      and range.high >= min(range.likely + 2, 50)
      and (range.low <= 0 <= range.high)
        == (range.likely.abs() <= 2 or not weighing.rules_out(trials, kind, fit, 0))
  }

  // Where it holds a fair share, no pull is found exactly when the mixes also rule out a threefold
  // one both ways, with the estimate more than 2 points from either.
  claim if result.excess() is some(range) and weighing.best_fit(trials, focus: kind) is some(fit) {
    (result is :no_pull(_))
      == (range.low <= 0 <= range.high
        and range.likely.abs() < 23
        and weighing.rules_out(trials, kind, fit, -25)
        and weighing.rules_out(trials, kind, fit, 25))
  }

  // There's a share exactly when the batches have varied, and the mixes have followed them.
  claim (result.excess() is not none)
    == (count_skips(played) <= 2
      and keeps_size_from_color(kind, trials)
      and mixes_have_followed(trials, kind))

  if count_skips(played) > most_skips { return :too_many_skipped }
  mixed = unskipped(played)
  if not variety.isolates(kind, mixed) { return :unvaried }
  fit = variety.fit_to_judge(mixed, focus: kind)
    else return :withheld(faults.of(mixed, focus: kind))
  of_range(measure(kind, mixed, fit))
}

// The range begins as `least_range`, and grows each way until the next share is one that the mixes
// rule out. Further shares can look open again, but only since a hand that went backward would fit
// them.
//
// Darkness needs no wider range, as it does in a harvest: the dark half's hue is the same for its
// darkest beans as for the rest.
fn measure(kind: Trait, trials: [Trial], fit: Fit) -> Excess {
  likely = (100.0 * fit.pull(kind).value).round().to_int_clamped(-50, 50)
  is_ruled_out = weighing.rules_out(trials, kind, fit, _)
  (low, high) = least_range(likely, is_ruled_out)
  Excess { low: last_kept(low, -50, is_ruled_out), likely, high: last_kept(high, 50, is_ruled_out) }
}

// A verdict rests on a fair share, and failing that on the threefold ones. So besides its least
// margin, a range takes in those that the mixes leave open, even across shares that they rule out.
fn least_range(likely: Int, is_ruled_out: fn(Int) -> Bool) -> (Int, Int) {
  var low = max(likely - least_margin, -50), high = min(likely + least_margin, 50)
  if not is_ruled_out(0) { (low, high) = (min(low, 0), max(high, 0)) }
  if low <= 0 <= high {
    if not is_ruled_out(-threefold) { low = min(low, -threefold) }
    if not is_ruled_out(threefold) { high = max(high, threefold) }
  }

  (low, high)
}

// Finds how far a range goes from `start` toward `limit`.
fn last_kept(start: Int, limit: Int, is_ruled_out: fn(Int) -> Bool) -> Int {
  claim min(start, limit) <= result <= max(start, limit)
  claim every share in min(start, result)..=max(start, result) {
    share == start or not is_ruled_out(share)
  }

  step = if start < limit { 1 } else { -1 }
  var kept = start
  while kept != limit and not is_ruled_out(kept + step) { kept += step }

  kept
}
