import random
import ./eyes { fair, favoring, harvest, large_eye, reaching, remixed, wobbling }
import ./harvest_report
import ./mix { Mix }
import ./notebook { Notebook }
import ./traits { Trait }

fn with_dial(guess: Mix, axis: Axis, from: Mix) -> Mix {
  if axis == :warmth {
    Mix { ..guess, warmth: from.warmth }
  } else {
    Mix { ..guess, light: from.light }
  }
}

test "a dial that's left alone or goes backward is named, and one that follows isn't" {
  (axis, kind) = (each(Axis.all), each(Trait.all))
  for seed in 0..5 {
    seen = harvest(seed, dealt => favoring(dealt, kind, 3.0)).trials
    for reach in [0.0, 0.05, -1.0] {
      trials = remixed(seen, guess => with_dial(guess, axis, reaching(guess, reach, reach)))
      expect harvest_report.of(Notebook(trials)).findings() is none
      expect of(trials) == Faults { at_ends: [], astray: [axis] }
    }
  }
}

// Eight unsteady mixes can fail to follow by chance, and random ones can seem to.
test "an unsteady dial that follows is seldom named for the other's fault" {
  (axis, scatter) = (each(Axis.all), each(0.0, 150.0))
  var rng = random.new(9), withheld = 0, exact = 0
  for seed in 0..10 {
    seen = harvest(seed, dealt => favoring(dealt, :large, 2.0)).trials
    for _ in 0..20 {
      trials = remixed(seen, guess => {
        following = wobbling(guess, (50.0, 50.0), edit rng)
        with_dial(following, axis, wobbling(mix.middle, (scatter, scatter), edit rng))
      })

      if harvest_report.of(Notebook(trials)).findings() is not none { continue }
      withheld += 1
      if of(trials).astray == [axis] { exact += 1 }
    }
  }

  expect withheld >= 150 and 100 * exact >= 90 * withheld
}

test "both dials are named if neither follows" {
  hand = each(0..3)
  book = harvest(1, dealt => {
    [mix.middle, Mix { warmth: 1000, light: 0 }, reaching(fair(dealt), -1.0, -1.0)][hand]
  })

  expect of(book.trials) == Faults { at_ends: [], astray: [:warmth, :light] }
}

test "each dial is named for its own fault" {
  (reach, at_ends, astray): ((F64, F64), List<Axis>, List<Axis>) = each(
    ((9.0, 1.0), [:warmth], []),
    ((1.0, 9.0), [:light], []),
    ((9.0, 9.0), [:warmth, :light], []),
    ((9.0, 0.0), [:warmth], [:light]),
  )

  book = harvest(1, dealt => reaching(large_eye(dealt), reach.0, reach.1))
  expect harvest_report.of(book).findings() is none
    and of(book.trials) == Faults { at_ends, astray }
}
