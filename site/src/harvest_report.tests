import random
import ./eyes {
  deal_harvests, draw_times, fair, favoring, harvest, harvests, large_eye, made_up_harvests, nudged,
  played, played_by_color, reaching, remixed, rising, skipping, unsteady, weighted,
}
import ./mix { Mix, Offset }
import ./notebook { Gaps }

fn findings(book: Notebook) -> List<Finding>? { of(book).findings() }

fn found_in(book: Notebook) -> List<Finding> { findings(book) else panic("there are no findings") }

fn blamed_in(book: Notebook) -> List<Trait> {
  found_in(book).filter(found => found.verdict() == :blamed).map(found => found.kind)
}

// Counting one half three times over gives it 75% of the weight, and a third as much gives it 25%.
test "an eye that favors one trait is measured, and nothing else is blamed" {
  kind = each(Trait.all)
  (times, pull) = each((3.0, 25), (1.0 / 3.0, -25))
  book = harvest(1, dealt => favoring(dealt, kind, times))
  expect blamed_in(book) == [kind]
  for found in found_in(book) {
    expect found.pull == if found.kind == kind { pull } else { 0 }
  }
}

test "an eye that goes by area is blamed for size alone" {
  book = harvest(each(0..3), dealt => {
    weighted(dealt, dealt.beans.map(bean => F64(bean.spot.radius).powi(2)))
  })

  expect blamed_in(book) == [Trait.large]
}

test "a perfect eye is found to be even" {
  expect found_in(harvest(2, fair)).all(found => found.verdict() == :even)
}

test "no bean is blamed for a habit of mixing dark" {
  expect blamed_in(harvest(3, dealt => nudged(fair(dealt), 40.0, -90.0))) == []
}

test "dark beans aren't blamed for an eye that favors brown ones" {
  set_time_limit(2m)
  for three in deal_harvests(60).chunks(24) {
    expect blamed_in(played_by_color(three, color => rising(color.warmth, 3.0))) == []
  }
}

// Over whole harvests, the dark beans are green as often as they're brown, and so get their 50%. A
// range may miss once in 100 by the luck of the deal, so each eye starts on a different harvest.
test "a taste for green or brown, gradual or sudden, is seldom blamed on darkness" {
  set_time_limit(2m)
  harvest_count = each(1, 4)
  all = deal_harvests(20 + harvest_count)
  var rng = random.new(9), blamed = 0
  for first in 0..20 {
    batches = all[8 * first..][..8 * harvest_count]
    (times, edge) = (draw_times(edit rng), rng.between(300, 700))
    gradual = played_by_color(batches, color => rising(color.warmth, times))
    sudden = played_by_color(batches, color => if color.warmth > edge { times } else { 1.0 })
    if blamed_in(gradual).has(:dark) { blamed += 1 }
    if findings(sudden) is not none and blamed_in(sudden).has(:dark) { blamed += 1 }
  }

  expect blamed <= 1
}

test "clustered beans aren't blamed for an eye that's caught by the very darkest ones" {
  book = played_by_color(deal_harvests(4), color => if color.light < 200 { 9.0 } else { 1.0 })
  expect blamed_in(book) == [Trait.dark]
}

test "no eye that goes by color alone gets size, position or crowding blamed" {
  set_time_limit(2m)
  batches = deal_harvests(each(1, 4))
  var rng = random.new(9)
  for _ in 0..40 {
    (for_warmth, for_light) = (draw_times(edit rng), draw_times(edit rng))
    corner = Mix { warmth: rng.between(300, 700), light: rng.between(200, 800) }
    book = played_by_color(batches, color => {
      (if color.warmth > corner.warmth { for_warmth } else { 1.0 })
        * (if color.light > corner.light { for_light } else { 1.0 })
    })

    expect findings(book) is none or blamed_in(book).all(kind => kind == :dark)
  }
}

expect findings(harvest(3, _ => mix.middle)) is none

test "there are no findings until every recipe has been played" {
  var trials = harvest(4, dealt => favoring(dealt, :large, 9.0)).trials
  _ = trials.remove(each(0..8))
  expect findings(Notebook(trials + trials + trials)) is none
}

test "there are no findings if the large beans were always the darker ones" {
  var trials = harvest(4, dealt => favoring(dealt, :dark, 3.0)).trials
  for edit trial in trials { trial.gaps.large.light = -trial.gaps.large.light.abs() }
  expect findings(Notebook(trials)) is none
}

// A dial at its end is left out of the fit, so this fit would never see large beans that were
// browner.
test "there are no findings if the large beans went only one way in the batches that count" {
  book = harvests(
    [6, 7, 8],
    dealt => reaching(nudged(favoring(dealt, :large, 9.0), 200.0, 62.0), 3.0, 0.7),
  )
  counted = book.trials.filter(trial => trial.guess.warmth < mix.full_dial)
  expect counted.size >= 6 and counted.all(trial => trial.gaps.large.warmth < 0)
  expect findings(book) is none
}

// One batch counts in which the large beans went one way, and `others` in which they went the
// other. In all the rest, the dial was at its end.
test "each way has to be an eighth of the batches that count, on each dial" {
  (is_light, sign) = (each(true, false), each(1, -1))
  book = harvests([6, 7, 8], fair)
  for (others, end, is_enough) in [(7, 0, true), (8, 0, false), (7, 1000, true), (8, 1000, false)] {
    var trials = copy book.trials, room = [1, others]
    for edit trial in trials {
      gap = if is_light { trial.gaps.large.light } else { trial.gaps.large.warmth }
      way = Int(sign * gap > 0)
      room[way] -= 1
      if room[way] >= 0 { continue }
      if is_light { trial.guess.light = end } else { trial.guess.warmth = end }
    }

    expect (findings(Notebook(trials)) is not none) == is_enough
  }
}

test "the ends are given as the reason once a dial has been at one in over an eighth of the batches" {
  var trials = remixed(harvest(1, fair).trials, guess => Mix { ..guess, warmth: 500 })
  trials[0].guess.light = each(0, 1000)
  expect of(Notebook(trials)).conclusion == :withheld(Faults { at_ends: [], astray: [:warmth] })
  trials[1].guess.light = 0
  expect of(Notebook(trials)).conclusion
    == :withheld(Faults { at_ends: [:light], astray: [:warmth] })
}

// Tabs that start a batch before any has finished may all be dealt the same recipe.
test "batches aren't counted once one recipe has swamped the others" {
  var book = harvest(1, fair)
  repeated = copy book.trials[each(0..8)]
  for _ in 0..8 { book.add(repeated) }
  expect findings(book) is not none and counted(book) == book.trials
  book.add(repeated)
  expect counted(book) == book.trials[..16] and of(book).batches_waiting == 1

  // With the repeats first, there's no earlier report to give.
  swamped = Notebook(book.trials.sorted_by(trial => trial != repeated))
  expect of(swamped).conclusion == :too_soon(0)
}

test "there are no findings unless both dials follow the batches" {
  trials = harvest(each(0..4), fair).trials
  backward =
    remixed(trials, guess => Mix { warmth: 1000 - guess.warmth, light: 1000 - guess.light })
  expect findings(Notebook(backward)) is none

  var rng = random.new(9)
  for setting in 0..=mix.full_dial by 10 {
    fixed = Mix { warmth: setting, light: rng.between(0, mix.full_dial) }
    expect findings(Notebook(remixed(trials, _ => fixed))) is none
    expect findings(Notebook(remixed(trials, guess => Mix { ..guess, warmth: setting }))) is none
    expect findings(Notebook(remixed(trials, guess => Mix { ..guess, light: setting }))) is none
  }
}

test "a steady hand has to go more than a tenth of the way, on each dial" {
  trials = harvest(1, fair).trials
  expect findings(Notebook(remixed(trials, seen => reaching(seen, 0.09, 1.0)))) is none
  expect findings(Notebook(remixed(trials, seen => reaching(seen, 1.0, 0.09)))) is none
  expect findings(Notebook(remixed(trials, seen => reaching(seen, 0.11, 0.11)))) is not none
}

// The averages are 100 from the middle. The hand goes halfway, and slips this far on each dial.
fn halfway_with_wobble(warmth: F64, light: F64) -> Notebook {
  made_up_harvests(100, (average, _, slip) => {
    nudged(reaching(average, 0.5, 0.5), warmth * slip, light * slip)
  })
}

// By hand, the warmth dial has 12 readings to spare, so its reach of 0.5 has a standard error of
// wobble / (100 * sqrt 12). That's half of the reach at a wobble of 86.6. The light dial has a
// second offset, and so 11 to spare, which makes that 82.9.
test "each dial's reach has to be more than twice its standard error" {
  fit = weighing.best_fit(halfway_with_wobble(86.0, 20.0).trials) else panic("no fit")
  for (reach, wobble, spare) in [(fit.reaches[0], 86.0, 12.0), (fit.reaches[1], 20.0, 11.0)] {
    expect reach.value.is_near(0.5, 1e-9)
    expect reach.standard_error.is_near(wobble / (100.0 * spare.sqrt()), 1e-9)
  }

  expect findings(halfway_with_wobble(86.0, 82.0)) is not none
  expect findings(halfway_with_wobble(87.0, 20.0)) is none
  expect findings(halfway_with_wobble(20.0, 83.0)) is none
}

// The proofs take the fit as they find it, so this is what shows that real batches get one.
test "any harvest gives a steady player findings" (seed: u32, kind: Trait) {
  book = harvest(seed, dealt => favoring(dealt, kind, 3.0))
  expect blamed_in(book) == [kind] and is_in_range(book, kind, 25)
}

// Plays the same batches `runs` times with an unsteady hand, and counts the runs that pass `test`.
fn count_runs(book: Notebook, wobble: (F64, F64), runs: Int, passes: fn(Notebook) -> Bool) -> Int {
  var rng = random.new(9), count = 0
  for _ in 0..runs {
    if passes(Notebook(unsteady(book.trials, wobble, edit rng))) { count += 1 }
  }

  count
}

test "mixes that are made at random seldom get findings" {
  book = harvests(each([5][..], [6, 7, 8][..]), _ => mix.middle)
  wobble = each(10.0, 150.0)
  expect count_runs(book, (wobble, wobble), 200, noisy => findings(noisy) is not none) <= 4
}

// Four traits at 99% each would wrongly blame one in about 4% of harvests.
test "a fair but unsteady eye is seldom blamed, even if it's worse on one dial" {
  wobble = each((60.0, 60.0), (90.0, 30.0), (30.0, 90.0))
  book = harvest(5, fair)
  weighed = count_runs(book, wobble, 500, noisy => findings(noisy) is not none)
  blamed =
    count_runs(book, wobble, 500, noisy => findings(noisy) is not none and blamed_in(noisy) != [])
  expect weighed >= 450 and 100 * blamed <= 7 * weighed
}

// The half harvest is as one-sided as it can be, with the large beans leaning one way throughout.
test "a fair but unsteady eye is as seldom blamed after a harvest and a half" {
  (warmth, light) = each((1, 0), (-1, 0), (0, 1), (0, -1))
  half = harvest(6, fair).trials.filter(trial => {
    trial.recipe.large.warmth == warmth or trial.recipe.large.light == light
  })

  book = Notebook(harvest(5, fair).trials + half)
  expect book.trials.size == 12
  expect count_runs(
    book,
    (60.0, 60.0),
    500,
    noisy => findings(noisy) is not none and blamed_in(noisy) == [],
  ) >= 465
}

test "a strong pull usually shows through an unsteady hand in three harvests" {
  kind = each(Trait.all)
  steady = harvests([6, 7, 8], dealt => favoring(dealt, kind, 3.0))
  expect count_runs(steady, (50.0, 50.0), 500, book => blamed_in(book).has(kind)) >= 350
}

// These are 600 runs, from 60 harvests. Darkness and crowding are the hardest to see, and a tilt
// that helps one hinders the other.
test "a strong pull shows in three harvests at least 70% of the time, over many deals" {
  set_time_limit(2m)
  batches = deal_harvests(60)
  var rng = random.new(9)
  for kind in Trait.all {
    var caught = 0
    for three in batches.chunks(24) {
      steady = played(three, dealt => favoring(dealt, kind, 3.0))
      for _ in 0..30 {
        book = Notebook(unsteady(steady, (50.0, 50.0), edit rng))
        if blamed_in(book).has(kind) { caught += 1 }
      }
    }

    expect caught >= 420
  }
}

fn is_in_range(book: Notebook, kind: Trait, pull: Int) -> Bool {
  found = (findings(book) else return false)[Int(kind)]
  (found.pull - pull).abs() <= found.margin
}

test "the range holds the share of a player who goes halfway, and wobbles by 3% of each dial" {
  book = harvests([6, 7, 8], dealt => reaching(large_eye(dealt), 0.5, 0.5))
  expect count_runs(book, (30.0, 30.0), 100, noisy => is_in_range(noisy, :large, 25)) >= 95
}

// Each dial gets its own reach, and its own steady offset. The boldest hands often hit the end of a
// dial, so they play for longer.
test "no steady habit of the hand changes a share" {
  set_time_limit(2m)
  (seeds, boldest) = each(([10][..], 1.25), ([11, 12, 13][..], 3.0))
  kind = each(Trait.all)
  (times, pull) = each((9.0, 40), (3.0, 25), (1.0, 0), (1.0 / 3.0, -25))
  book = harvests(seeds, dealt => favoring(dealt, kind, times))
  var rng = random.new(9)
  for _ in 0..50 {
    reach = (0.25 + (boldest - 0.25) * rng.float(), 0.25 + (boldest - 0.25) * rng.float())
    offset = (F64(rng.between(-40, 40)), F64(rng.between(-40, 40)))
    habitual = Notebook(remixed(book.trials, seen => {
      reaching(nudged(seen, offset.0, offset.1), reach.0, reach.1)
    }))

    for found in found_in(habitual) {
      truth = if found.kind == kind { pull } else { 0 }
      expect (found.pull - truth).abs() <= 2 and is_in_range(habitual, found.kind, truth)
    }
  }
}

// The share of all the ranges, over many unsteady runs, that hold the truth about an eye that
// counts large beans three times.
fn coverage(seeds: [Int], reach: (F64, F64), wobble: (F64, F64)) -> F64 {
  book = harvests(seeds, dealt => reaching(large_eye(dealt), reach.0, reach.1))
  var shown = 0, held = 0
  weighed = count_runs(book, wobble, 300, noisy => {
    all = findings(noisy) else return false
    for found in all {
      shown += 1
      if (found.pull - if found.kind == :large { 25 } else { 0 }).abs() <= found.margin {
        held += 1
      }
    }

    true
  })

  expect weighed >= 270
  F64(held) / F64(shown)
}

test "ranges hold the true shares about 99 times in 100, whether the hand is cautious or bold" {
  seeds = each([5][..], [6, 7, 8][..])
  reach = each((0.5, 0.5), (1.0, 1.0), (1.3, 1.3), (1.8, 1.8), (0.5, 1.2), (1.2, 0.5))
  expect coverage(seeds, reach, (30.0, 30.0)) >= 0.98
}

test "ranges hold the true shares as often, if the hand wobbles more on one dial" {
  seeds = each([5][..], [6, 7, 8][..])
  reach = each((1.0, 1.0), (1.2, 0.4), (0.4, 1.2))
  wobble = each((30.0, 5.0), (5.0, 30.0))
  expect coverage(seeds, reach, wobble) >= 0.98
}

// The eye is unsteady here, so a dial that's turned less also wobbles less.
test "a hand that's cautious on just one dial seldom gets a fair eye blamed" {
  book = harvest(5, dealt => reaching(fair(dealt), 1.0, 0.3))
  blamed = count_runs(book, (30.0, 9.0), 500, noisy => blamed_in(noisy) != [])
  expect blamed <= 35
}

test "a hand so bold that it hits the ends of the dials gets its share, and nothing else is blamed" {
  reach = each(1.5, 2.0, 2.5, 3.0)
  book = harvests([6, 7, 8], dealt => reaching(large_eye(dealt), reach, reach))
  long = Notebook(book.trials + book.trials + book.trials + book.trials)
  expect found_in(long).map(found => found.pull) == [25, 0, 0, 0]
  expect blamed_in(long) == [Trait.large]
}

test "there are findings even if the light dial counts only in batches of one contrast" {
  contrast = each(1, -1)
  var trials = harvests([6, 7, 8], large_eye).trials
  for edit trial in trials {
    if trial.recipe.contrast == contrast { trial.guess.light = 0 }
  }

  book = Notebook(trials)
  expect blamed_in(book) == [Trait.large] and is_in_range(book, :large, 25)
}

// These are 600 runs for each eye, from 30 harvests.
test "with one skip, a harvest still catches a strong pull, and seldom blames a fair eye" {
  set_time_limit(2m)
  var rng = random.new(9), caught = 0, wronged = 0
  for batches in deal_harvests(30).chunks(8) {
    for times in [3.0, 1.0] {
      steady = played(batches, dealt => favoring(dealt, :large, times))
      for _ in 0..20 {
        noisy = unsteady(steady, (20.0, 20.0), edit rng)
        book = Notebook(skipping(noisy, [rng.below(8)]))
        if findings(book) is none { continue }
        if times == 3.0 and blamed_in(book).has(:large) { caught += 1 }
        if times == 1.0 and blamed_in(book) != [] { wronged += 1 }
      }
    }
  }

  expect caught >= 480 and wronged <= 42
}

test "any two skips are made up for by a ninth batch of any recipe" {
  trials = harvests([1, 2], large_eye).trials
  for second in 0..8 {
    for first in 0..second {
      eight = skipping(trials[..8], [first, second])
      expect of(Notebook(eight)).conclusion == :too_many_skipped(2)
      for ninth in trials[8..] {
        book = Notebook(eight + [ninth])
        expect blamed_in(book) == [Trait.large] and is_in_range(book, :large, 25)
      }
    }
  }
}

// A skip unbalances the harvest, so this can't be ruled out by the recipes alone.
test "with one skip, a taste for green or brown is still seldom blamed on any kind" {
  set_time_limit(2m)
  var rng = random.new(9), blamed = 0
  for batches in deal_harvests(20).chunks(8) {
    (times, edge) = (draw_times(edit rng), rng.between(300, 700))
    gradual = played_by_color(batches, color => rising(color.warmth, times))
    sudden = played_by_color(batches, color => if color.warmth > edge { times } else { 1.0 })
    for whole in [gradual, sudden] {
      for place in 0..8 {
        book = Notebook(skipping(whole.trials, [place]))
        if findings(book) is not none and blamed_in(book) != [] { blamed += 1 }
      }
    }
  }

  // That's 1% of the 320.
  expect blamed <= 3
}

// Size and color have to vary separately in the batches that are judged, however many there are.
test "batches aren't judged while skips have left the large beans mostly one color" {
  trials = harvests([1, 2], large_eye).trials
  paler = List.filled_by(16, i => i).filter(i => trials[i].gaps.large.light > 0)
  three_paler = Notebook(skipping(trials, paler[3..]))
  expect findings(three_paler) is not none and counted(three_paler).size == 11
  two_paler = Notebook(skipping(trials, paler[2..]))
  expect counted(two_paler).size == 8 and of(two_paler).batches_waiting == 2
  book = Notebook(skipping(trials, paler[each(0, 1)..]))
  expect of(book).conclusion == :too_soon(0) and of(book).batches_waiting == 0
}

test "a skip doesn't stand in for a recipe that hasn't been played" {
  trials = harvest(1, fair).trials[..7]
  book = Notebook(skipping(trials + trials[..2], each([7][..], [0, 7, 8][..])))
  expect of(book).conclusion == :too_soon(1)
}
