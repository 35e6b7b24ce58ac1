import random { Rng }
import ./batch { Batch }
import ./eyes {
  Shares, deal_follow_up, draw_times, favoring, holds_dark_share, large_eye, nudged, played,
  played_by_color, reaching, remixed, rising, skipping, unsteady,
}
import ./mix { Mix }

fn range_of(kind: Trait, trials: [Trial]) -> Excess {
  of(kind, trials).excess() else panic("there's no result")
}

test "a steady eye's share is measured, for either half" {
  kind = each(Trait.all)
  batches = deal_follow_up(kind, 1)
  for (times, excess) in [(3.0, 25), (1.0 / 3.0, -25), (1.0, 0)] {
    range = Excess { low: excess - 2, likely: excess, high: excess + 2 }
    expect of(kind, played(batches, dealt => favoring(dealt, kind, times)))
      == if excess == 0 { :no_pull(range) } else { :clear_pull(range) }
  }
}

test "an eye that sees only one half gives it all of the weight" {
  trials =
    played(deal_follow_up(:large, 1), dealt => reaching(favoring(dealt, :large, 0.0), 0.8, 0.8))
  expect of(:large, trials) == :clear_pull(Excess { low: -50, likely: -50, high: -48 })
}

test "stopping short or overshooting doesn't change a follow-up's share" {
  set_time_limit(2m)
  kind = each(Trait.all)
  var rng = random.new(9)
  for seed in 0..10 {
    seen = played(deal_follow_up(kind, seed), dealt => favoring(dealt, kind, 3.0))
    for _ in 0..10 {
      reach = (0.25 + 1.25 * rng.float(), 0.25 + 1.25 * rng.float())
      offset = (F64(rng.between(-40, 40)), F64(rng.between(-40, 40)))
      habitual = remixed(seen, mix => reaching(nudged(mix, offset.0, offset.1), reach.0, reach.1))
      expect (range_of(kind, habitual).likely - 25).abs() <= 1
    }
  }
}

// Plays each follow-up 15 times, with a wobble of 5% on each dial.
fn unsteady_outcomes(
  kind: Trait,
  all: [List<Batch>],
  eye: fn([Batch]) -> List<Trial>,
) -> List<Outcome> {
  var rng = random.new(9), outcomes = List<Outcome>()
  for batches in all {
    seen = eye(batches)
    for _ in 0..15 {
      trials = unsteady(seen, (50.0, 50.0), edit rng)
      outcomes.push(of(kind, trials))
    }
  }

  outcomes
}

fn count_clear(outcomes: [Outcome]) -> Int { outcomes.count(found => found is :clear_pull(_)) }

fn count_holding_fair(outcomes: [Outcome]) -> Int {
  outcomes.count(found => found is :no_pull(_) | :cant_tell(_))
}

// Each eye has 600 runs, from 40 follow-ups.
test "a follow-up catches an eye that counts its kind twice, and seldom any other" {
  set_time_limit(3m)
  kind = each(Trait.all)
  all = List.filled_by(40, seed => deal_follow_up(kind, seed))
  twice = unsteady_outcomes(kind, all, it => played(it, dealt => favoring(dealt, kind, 2.0)))
  expect count_clear(twice) >= if kind == :dark { 300 } else { 480 }

  // Its share is two thirds.
  missed =
    twice.count(found => found.excess() is some(range) and not (range.low <= 17 <= range.high))
  expect missed <= 12

  for other in Trait.all {
    times = if other == kind { 1.0 } else { 3.0 }
    outcomes =
      unsteady_outcomes(kind, all, it => played(it, dealt => favoring(dealt, other, times)))
    expect count_clear(outcomes) <= 18 and count_holding_fair(outcomes) >= 540
  }

  for times in [3.0, 1.0 / 3.0] {
    outcomes = unsteady_outcomes(kind, all, it => {
      played_by_color(it, color => rising(color.warmth, times)).trials
    })

    expect count_clear(outcomes) <= 18 and count_holding_fair(outcomes) >= 540
  }
}

fn dark_shares(trials: [Trial]) -> Shares? {
  range = try of(:dark, trials).excess()
  Shares { about: 50 + range.likely, least: 50 + range.low, most: 50 + range.high }
}

test "a follow-up's range for darkness holds the true share, for a gradual pull or a sudden one" {
  set_time_limit(2m)
  var rng = random.new(9), held = 0
  for seed in 0..50 {
    batches = deal_follow_up(:dark, seed)
    (times, edge) = (draw_times(edit rng), rng.between(200, 800))
    if holds_dark_share(batches, color => rising(color.light, times), dark_shares) { held += 1 }
    if holds_dark_share(
      batches,
      color => if color.light < edge { times } else { 1.0 },
      dark_shares,
    ) {
      held += 1
    }
  }

  expect held >= 98
}

test "there's no result unless both dials follow, and the one at fault is named" {
  kind = each(Trait.all)
  for seed in 0..5 {
    seen = played(deal_follow_up(kind, seed), dealt => favoring(dealt, kind, 3.0))
    for reach in [0.0, 0.09, -1.0] {
      expect of(kind, remixed(seen, mix => reaching(mix, reach, 1.0)))
        == :withheld(Faults { at_ends: [], astray: [:warmth] })
      expect of(kind, remixed(seen, mix => reaching(mix, 1.0, reach)))
        == :withheld(Faults { at_ends: [], astray: [:light] })
      expect of(kind, remixed(seen, mix => reaching(mix, reach, reach)))
        == if reach == 0.0 {
          :too_many_skipped
        } else {
          :withheld(Faults { at_ends: [], astray: [:warmth, :light] })
        }
    }

    expect of(kind, remixed(seen, _ => Mix { warmth: 510, light: 500 }))
      == :withheld(Faults { at_ends: [], astray: [:warmth, :light] })

    expect of(kind, remixed(seen, mix => reaching(mix, 1.0, 50.0)))
      == :withheld(Faults { at_ends: [:light], astray: [] })
  }
}

test "there's no result if the half went only one way in the batches that count" {
  kind = each(Trait.all)
  var trials = played(deal_follow_up(kind, 1), dealt => favoring(dealt, kind, 3.0))
  for edit trial in trials {
    if trial.gap(kind).warmth > 0 { trial.guess.warmth = mix.full_dial }
  }

  expect of(kind, trials) == :withheld(Faults { at_ends: [:warmth], astray: [] })
}

test "there's no result from batches in which size went with a color" {
  var by_size = played(deal_follow_up(:large, 1), large_eye)
  expect of(:dark, by_size) == :unvaried
  for edit trial in by_size { trial.gaps.large.light = -trial.gaps.large.light.abs() }
  expect of(:large, by_size) == :unvaried
}

test "any follow-up gives a steady player a result" (seed: u32, kind: Trait) {
  range = range_of(kind, played(deal_follow_up(kind, seed), dealt => favoring(dealt, kind, 3.0)))
  expect 0 < range.low <= 25 <= range.high
}

test "any one or two skips leave a steady player's share as it was, and a third leaves no result" {
  set_time_limit(2m)
  kind = each(Trait.all)
  for seed in 0..3 {
    trials = played(deal_follow_up(kind, seed), dealt => favoring(dealt, kind, 3.0))
    for second in 0..8 {
      for first in 0..=second {
        range = range_of(kind, skipping(trials, [first, second]))
        expect 0 < range.low <= 25 <= range.high and (range.likely - 25).abs() <= 1
        for third in 0..first {
          if first < second {
            expect of(kind, skipping(trials, [first, second, third])) == :too_many_skipped
          }
        }
      }
    }
  }
}

// One batch in eight at an end wouldn't be too many.
test "a follow-up names a slider only from the batches that weren't skipped" {
  kind = each(Trait.all)
  var trials =
    skipping(played(deal_follow_up(kind, 1), dealt => favoring(dealt, kind, 3.0)), [2, 5])
  expect of(kind, remixed(trials, mix => reaching(mix, 0.0, 1.0)))
    == :withheld(Faults { at_ends: [], astray: [:warmth] })

  for edit trial in trials { trial.guess = reaching(trial.guess, 0.0, 1.0) }
  trials[0].guess.light = 0
  expect of(kind, trials) == :withheld(Faults { at_ends: [:light], astray: [:warmth] })
}

// Each has 600 runs, from 40 follow-ups.
test "skips don't get a pull found in a fair eye any more often than 3%" {
  set_time_limit(3m)
  kind = each(Trait.all)
  var rng = random.new(9), wronged = [0, 0]
  for seed in 0..40 {
    seen = played(deal_follow_up(kind, seed), dealt => favoring(dealt, kind, 1.0))
    for _ in 0..15 {
      trials = unsteady(seen, (50.0, 50.0), edit rng)
      var places = List.filled_by(8, i => i)
      rng.shuffle(edit places)
      for i in 0..2 {
        if of(kind, skipping(trials, places[..i + 1])) is :clear_pull(_) { wronged[i] += 1 }
      }
    }
  }

  expect wronged.all(count => count <= 18)
}

// Each eye has 1,000 runs, from 40 follow-ups.
test "with two skips, a threefold pull by large beans is usually clear, and seldom denied" {
  set_time_limit(2m)
  var rng = random.new(9), pulled = List<Outcome>(), fair = List<Outcome>()
  for seed in 0..40 {
    batches = deal_follow_up(:large, seed)
    for times in [3.0, 1.0] {
      seen = played(batches, dealt => favoring(dealt, :large, times))
      for _ in 0..25 {
        trials = unsteady(seen, (50.0, 50.0), edit rng)
        var places = List.filled_by(8, i => i)
        rng.shuffle(edit places)
        found = of(:large, skipping(trials, places[..2]))
        if times == 3.0 { pulled.push(found) } else { fair.push(found) }
      }
    }
  }

  ranges = pulled.filter_map(found => found.excess())
  expect count_clear(pulled) >= 750 and pulled.count(found => found is :no_pull(_)) <= 20
  expect 100 * ranges.count(range => range.low <= 25 <= range.high) >= 97 * ranges.size
  expect count_clear(fair) <= 30
}
