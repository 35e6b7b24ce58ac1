import random
import test_tabs { BrowserTab, css }
import ./batch
import ./eyes {
  dark_share, deal_harvests, favoring, first_batches, harvest, harvests, large_eye, played_by_color,
  reaching, rising, shares_in, skipping, unsteady, with_large_pull,
}
import ./luck { Luck }
import ./mix { Mix }
import ./notebook { Notebook, Trial }
import ./players { NoLuck, lock_in, look, open_game, open_report, turn_dials }
import ./recipe { Recipe }

with test_tabs, Luck = NoLuck {}

test "a player who favors large beans is told so, but only after a whole harvest" {
  set_time_limit(3m)
  tab = open_game()
  for played, recipe in Recipe.all {
    tab.click("Your eye")
    expect tab.texts(css("h2")) == ["Too soon to blame any bean"]
      and tab.count(css(".verdict")) == 0
    expect tab.has_text(css(".lead"), "Play {8 - played} more batch")
    look(tab, "Rake another batch")
    expect tab.is_disabled("Your eye") and tab.is_visible("Batch {played + 1} of 8")
    turn_dials(tab, favoring(batch.deal(recipe, 0), :large, 4.0))
    lock_in(tab)
  }

  expect tab.is_visible("Batch 8 of 8") and tab.count(css(".pip.filled")) == 8
  tab.click("See what pulled your eye")
  expect tab.texts(css("h2")) == ["Large beans pull your eye"]
  expect tab.texts(css(".verdict")) == ["A clear pull", "Even", "Even", "Even"]
  tab.click("Back to the patio")
  expect tab.count(css("#outcome")) == 1
  look(tab, "Rake the next batch")
  expect tab.is_visible("Harvest 2 · Batch 1 of 8") and tab.count(css(".pip.filled")) == 0
}

// Counting the central beans a quarter as much leaves the outer ones 80% of the weight.
test "the sentence, the gauge and the scales all show a saved pull" {
  tab = open_report(harvest(1, dealt => favoring(dealt, :central, 0.25)))
  expect tab.texts(css("h2")) == ["Outer beans pull your eye"]
  expect tab.texts(css("#card-central p"))
    == ["Outer beans got about 80% of your weight, and very likely 78% to 82%."]

  gauge = tab.bounding_box(css("#card-central .gauge"))
  range = tab.bounding_box(css("#card-central .range"))
  dot = tab.bounding_box(css("#card-central .estimate"))
  expect ((range.x - gauge.x) / gauge.width).is_near(0.18, 0.002)
  expect (range.width / gauge.width).is_near(0.04, 0.002)
  expect ((dot.x + dot.width / 2.0 - gauge.x) / gauge.width).is_near(0.2, 0.002)

  [outer, central] = tab.bounding_boxes(css("#card-central .tile")) else panic("not two pans")
  expect outer.y > central.y + 20.0
}

test "the scales are level unless the harvests give a hint or a clear pull" {
  (pull, margin, label, is_level) = each(
    (17, 30, "Can't tell yet", true),
    (5, 5, "Even", true),
    (17, 20, "A hint", false),
    (17, 10, "A clear pull", false),
  )

  tab = open_report(with_large_pull(pull, margin))
  expect tab.texts(css("#card-large .verdict")) == [label]
  expect shares_in(tab.texts(css("#card-large p"))[0]).about == 50 + pull
  [small, large] = tab.bounding_boxes(css("#card-large .tile")) else panic("not two pans")
  expect if is_level { large.y == small.y } else { large.y > small.y + 10.0 }
}

test "the range holds the share of an eye that gives a bean more weight the darker it is" {
  batches = deal_harvests(3)
  expect dark_share(batches, color => rising(color.light, 0.2)).round() == 78.0
  tab = open_report(played_by_color(batches, color => rising(color.light, 0.2)))
  expect tab.texts(css("h2")) == ["Dark beans pull your eye"]
  shares = shares_in(tab.texts(css("#card-dark p"))[0])
  expect shares.holds(78) and (shares.about - 78).abs() <= 5

  gauge = tab.bounding_box(css("#card-dark .gauge"))
  range = tab.bounding_box(css("#card-dark .range"))
  dot = tab.bounding_box(css("#card-dark .estimate"))
  for (x, share) in [
    (range.x, shares.least),
    (dot.x + dot.width / 2.0, shares.about),
    (range.x + range.width, shares.most),
  ] {
    expect (100.0 * (x - gauge.x) / gauge.width).is_near(F64(share), 0.2)
  }
}

test "each card has its trait on the right, in its scales and under its gauge" {
  tab = open_game()
  tab.click("Your eye")
  expect tab.texts(css(".ends span:last-child")) == ["Large", "Dark", "Central", "Clustered"]
  beans = tab.bounding_boxes(css("#card-large ellipse"))
  (small, large) = (beans[0], beans[beans.size - 1])
  expect small.x < large.x and small.width < large.width
}

// Counting the large beans three times gives them 75% of the weight.
test "the share is the same whether the hand stops short, overshoots or goes all the way" {
  reach = each(0.5, 1.2, 1.0)
  tab = open_report(harvest(1, dealt => reaching(large_eye(dealt), reach, reach)))
  expect tab.texts(css("h2")) == ["Large beans pull your eye"]
  expect tab.texts(css(".verdict")) == ["A clear pull", "Even", "Even", "Even"]
  expect tab.texts(css("#card-large p"))
    == ["Large beans got about 75% of your weight, and very likely 73% to 77%."]
}

test "a fair eye is even, though the hand goes only halfway" {
  tab = open_report(harvest(1, dealt => reaching(favoring(dealt, :large, 1.0), 0.5, 0.5)))
  expect tab.texts(css("h2")) == ["Your eye weighs the beans evenly"]
}

test "seven batches are too soon, whether the hand goes halfway or nowhere" {
  reach = each(0.5, 0.0)
  book = harvest(1, dealt => reaching(large_eye(dealt), reach, reach))
  tab = open_report(Notebook(book.trials[..7]))
  expect tab.texts(css("h2")) == ["Too soon to blame any bean"] and tab.count(css(".verdict")) == 0
}

fn expect_no_weighing(tab: BrowserTab) {
  expect tab.texts(css("h2")) == ["Your mixes haven't followed the batches"]
  expect tab.texts(css(".lead")) == [
    "“Green to Brown” and “Dark to Pale” didn't follow the batches closely enough to tell what "
      + "your eye saw. "
      + "Play more batches, and move both sliders, or the pad, to the average that you see.",
  ]
  expect_no_share(tab)
}

fn expect_no_share(tab: BrowserTab) {
  expect tab.count(css(".verdict, .range, .estimate")) == 0
  expect tab.texts(css("article p")) == List<Text>.filled(4, "Not weighed yet.")
}

fn expect_too_many_skipped(tab: BrowserTab, count: Int) {
  expect tab.texts(css("h2")) == ["Too many batches were skipped"]
  expect tab.texts(css(".lead, .uncounted")) == [
    "{count} batches were skipped, and a report needs 7 that weren't. "
      + "Play more batches, and mix the average that you see.",
  ]
  expect_no_share(tab)
}

test "a harvest that's locked in untouched gets its points, but no verdict or share" {
  set_time_limit(3m)
  tab = open_game()
  var points = List<Text>()
  for played in 0..8 {
    look(tab, if played == 0 { "Rake the first batch" } else { "Rake the next batch" })
    lock_in(tab)
    points.append(tab.texts(css("#outcome b")))
  }

  tab.click("See what pulled your eye")
  expect_too_many_skipped(tab, 8)
  expect points.size == 8 and tab.texts(css(".history li")) == points
}

test "three harvests of the darkest brown get no verdict or share" {
  book = harvests([0, 1, 2], _ => Mix { warmth: 1000, light: 0 })
  tab = open_report(book)
  expect_no_weighing(tab)
  expect tab.count(css(".history li")) == 24
  expect tab.texts(css(".history li")) == book.trials.map(trial => trial.miss().to_fixed(1))
}

test "the report names only the slider that was never moved" {
  (reach, named, other) = each(
    ((0.0, 1.0), "Green to Brown", "Dark to Pale"),
    ((1.0, 0.0), "Dark to Pale", "Green to Brown"),
  )

  tab = open_report(harvest(1, dealt => reaching(favoring(dealt, :large, 1.0), reach.0, reach.1)))
  expect tab.texts(css("h2")) == ["Your mixes haven't followed the batches"]
  expect tab.texts(css(".lead"))[0].starts_with("“{named}” didn't follow the batches")
  expect not tab.screen().contains(other)
}

test "a hand that keeps hitting the ends of the sliders is told so" {
  book = harvest(1, dealt => reaching(large_eye(dealt), 3.0, 3.0))
  expect book.trials.count(trial => trial.guess.warmth is 0 | 1000) <= 1
  expect book.trials.count(trial => trial.guess.light is 0 | 1000) > 1
  tab = open_report(book)
  expect tab.texts(css("h2")) == ["Too many mixes went to the very end"]
  expect tab.texts(css(".lead")) == [
    "“Dark to Pale” went to the very end too often. "
      + "A slider that's at its end can't show how much further you'd have gone. "
      + "Play more batches, and keep away from the ends of the sliders and the edges of the pad.",
  ]
  expect tab.count(css(".verdict, .range, .estimate")) == 0
}

test "a harvest with any one batch skipped is worked out from the other seven" {
  set_time_limit(2m)
  tab = open_report(Notebook(skipping(harvest(1, large_eye).trials, [each(0..8)])))
  expect tab.texts(css("h2")) == ["Large beans pull your eye"]
  expect shares_in(tab.texts(css("#card-large p"))[0]).holds(75)
  expect tab.texts(css(".uncounted")) == ["1 skipped batch is left out."]
  expect tab.texts(css("#totals"))[0].starts_with("8 played,")
    and tab.count(css(".history li")) == 8
  expect tab.is_visible("Harvest 2 · Batch 1 of 8") and tab.count(css("article button")) == 4
}

test "the cards are the same as for a notebook without the skips, which counts none" {
  set_time_limit(2m)
  var rng = random.new(9)
  trials = unsteady(harvests([1, 2], large_eye).trials, (40.0, 40.0), edit rng)
  figures = css("h2, article p, .verdict")
  tab = open_report(Notebook(skipping(trials, [2, 13])))
  shown = tab.texts(figures)
  expect tab.count(css(".verdict")) == 4
  expect tab.texts(css(".uncounted")) == ["2 skipped batches are left out."]
  tab.close()

  without = open_report(Notebook(trials[..2] + trials[3..13] + trials[14..]))
  expect without.texts(figures) == shown and without.count(css(".uncounted")) == 0
}

test "after two skips, the report waits for a ninth batch" {
  set_time_limit(3m)
  tab = open_game()
  for played, recipe in Recipe.all[..] + [Recipe.bourbon] {
    tab.click("Your eye")
    if played == 5 {
      expect tab.texts(css("h2")) == ["Too soon to blame any bean"]
      expect tab.has_text(css(".lead"), "Play 3 more batches.")
        and tab.count(css(".uncounted")) == 0
    }

    if played == 8 { expect_too_many_skipped(tab, 2) }
    look(tab, "Rake another batch")
    if played >= 2 {
      turn_dials(tab, favoring(batch.deal(recipe, 0), :large, 3.0))
    }

    lock_in(tab)
  }

  tab.click("Your eye")
  expect tab.texts(css("h2")) == ["Large beans pull your eye"]
  expect tab.texts(css(".uncounted")) == ["2 skipped batches are left out."]
}

test "while later batches leave the large beans one-sided, the report stands as it last did" {
  set_time_limit(2m)
  var trials = skipping(first_batches(13), [4, 5])
  is_wild = each(false, true)
  if is_wild {
    trials[10].guess = Mix { warmth: 0, light: 990 }
    trials[11].guess = Mix { warmth: 970, light: 20 }
  }

  figures = css("h2, .lead, article p, .verdict")
  var after_ten = List<Text>()
  for played in 9..=if is_wild { 12 } else { 13 } {
    tab = open_report(Notebook(trials[..played]))
    expect tab.texts(css("h2")) == ["Large beans pull your eye"]
    if played == 10 { after_ten = tab.texts(figures) }
    if played is 11 | 12 { expect tab.texts(figures) == after_ten }
    notes: List<Text> = match played {
      11 => ["2 skipped batches are left out.", "1 later batch isn't counted yet."]
      12 => ["2 skipped batches are left out.", "2 later batches aren't counted yet."]
      else => ["2 skipped batches are left out."]
    }

    expect tab.texts(css(".report > header p"))[1..] == notes
    tab.close()
  }
}

test "a withheld report stands as it did too, and a later skip isn't said to be waiting" {
  var trials = skipping(first_batches(12), [4, 5, 11])
  for edit trial in trials { trial.guess.warmth = 500 }
  trials[10].guess.light = 0
  trials.push(trials[10])
  tab = open_report(Notebook(trials))
  expect tab.texts(css("h2")) == ["Your mixes haven't followed the batches"]
  lead = tab.texts(css(".lead"))[0]
  expect lead.starts_with("“Green to Brown” didn't follow") and not lead.contains("Pale")
  expect tab.texts(css(".uncounted"))
    == ["3 skipped batches are left out.", "2 later batches aren't counted yet."]
}

test "it's too soon for as long as the large beans have never varied enough" {
  set_time_limit(2m)
  played = each(10..=14)
  tab = open_report(Notebook(skipping(first_batches(played), [4, 5, 6])))
  expect tab.texts(css("h2"))
    == [if played < 14 { "Too soon to blame any bean" } else { "Large beans pull your eye" }]
  expect tab.texts(css(".report > header p"))[1..] == ["3 skipped batches are left out."]
}

// If the skips counted, one batch in nine at an end wouldn't be too many, and the light dial would
// hardly have followed.
test "a withheld report names a slider only from the batches that weren't skipped" {
  var trials = harvests([1, 2, 3], large_eye).trials
  is_at_end = each(true, false)
  if is_at_end {
    trials = skipping(trials[..9], [0, 8])
    trials[1].guess.light = 0
  } else {
    for edit trial in trials { trial.guess.warmth = 500 }
    trials = skipping(trials, List.filled_by(16, i => 8 + i))
  }

  tab = open_report(Notebook(trials))
  lead = tab.texts(css(".lead"))[0]
  if is_at_end {
    expect tab.texts(css("h2")) == ["Too many mixes went to the very end"]
    expect lead.starts_with("“Dark to Pale” went to the very end") and not lead.contains("Green")
  } else {
    expect tab.texts(css("h2")) == ["Your mixes haven't followed the batches"]
    expect lead.starts_with("“Green to Brown” didn't follow") and not lead.contains("Pale")
  }

  expect tab.texts(css(".uncounted"))
    == ["{if is_at_end { 2 } else { 16 }} skipped batches are left out."]
}

test "the method explains skips, batches that wait, and a follow-up that can't tell" {
  tab = open_report(Notebook())
  tab.click("How this is worked out")
  for words in ["that batch is skipped", "aren't counted yet", "“Can't tell” means"] {
    expect tab.texts(css("details p")).count(it => it.contains(words)) == 1
  }
}
