import random
import ./eyes {
  Shares, deal_harvests, draw_times, favoring, harvests, holds_dark_share, reaching, remixed,
  rising, shares_in, unsteady,
}
import ./notebook { Notebook, Trial }
import ./traits { Trait }

fn found(kind: Trait, pull: Int, margin: Size) -> Finding { Finding { kind, pull, margin } }

test "the headline names what's blamed, and a suspect only if nothing is" {
  suspect = found(:clustered, 18, 20)
  expect headline_from([
    found(:large, 30, 10),
    found(:dark, -30, 10),
    found(:central, 9, 5),
    suspect,
  ]) == "Large, pale and central beans pull your eye"
  expect headline_from([found(:large, 0, 30), suspect]) == "Clustered beans may be pulling your eye"
  expect headline_from([found(:large, 0, 30), found(:dark, 0, 3)])
    == "No kind of bean stands out yet"
  expect headline_from([found(:large, 1, 3), found(:dark, 0, 3)])
    == "Your eye weighs the beans evenly"
}

test "each kind's follow-ups bear on that kind alone" {
  (pull, fair) =
    (Excess { low: -30, likely: -20, high: -10 }, Excess { low: -5, likely: 0, high: 5 })
  all = [found(:large, 18, 20), found(:dark, 0, 3), found(:central, 30, 5), found(:clustered, 0, 3)]
  expect headline_from(all, outcomes: [[], [:clear_pull(pull)], [], []])
    == "Pale and central beans pull your eye"

  hints = [found(:large, 18, 20), found(:central, -18, 20)]
  expect headline_from(hints, outcomes: [[:no_pull(fair)], [], [], []])
    == "Outer beans may be pulling your eye"
}

test "a range that holds 50% drops a hint only if it leaves out 25% and 75%" {
  (hint, dropped) = ("Large beans may be pulling your eye", "No kind of bean stands out yet")
  (least, most, reads, heads) = each(
    (45, 75, "Can't tell", hint),
    (25, 55, "Can't tell", hint),
    (50, 100, "Can't tell", hint),
    (26, 74, "No pull found", dropped),
    (51, 100, "A clear pull", "Large beans pull your eye"),
  )

  latest = outcome.of_range(Excess { low: least - 50, likely: 3, high: most - 50 })
  harvests_say = [
    found(:large, 18, 20), found(:dark, 0, 3), found(:central, 0, 3), found(:clustered, 0, 3),
  ]
  expect outcome_label(latest) == reads
  expect headline_from(harvests_say, outcomes: [[latest], [], [], []]) == heads
}

expect detail(found(:large, -20, 12))
  == "Small beans got about 70% of your weight, and very likely 58% to 82%."

expect detail(found(:dark, 40, 300))
  == "Dark beans got about 80% of your weight, and very likely 0% to 100%."

expect detail(found(:dark, -32, 12))
  == "Pale beans got about 74% of your weight, and very likely 60% to 94%."

// What the card's sentence gives the dark half, when the hand wobbles this much.
fn read_dark_card(trials: [Trial], wobble: F64, edit rng: random.Rng) -> Shares {
  book = Notebook(unsteady(trials, (wobble, wobble), edit rng))
  all = harvest_report.of(book).findings() else panic("there are no findings")
  sentence = detail(all[Int(Trait.dark)])
  said = shares_in(sentence)
  if sentence.starts_with("Dark") { return said }
  Shares { about: 100 - said.about, least: 100 - said.most, most: 100 - said.least }
}

test "the range for darkness holds the true share, whether an eye's pull is gradual or sudden" {
  set_time_limit(2m)
  (harvest_count, wobble) = each((2, 0.0), (6, 0.0), (6, 30.0))
  all = deal_harvests(10 + harvest_count)
  var rng = random.new(9), held = 0
  for run in 0..50 {
    batches = all[8 * (run % 10)..][..8 * harvest_count]
    (times, edge) = (draw_times(edit rng), rng.between(200, 800))
    holds_gradual = holds_dark_share(
      batches,
      color => rising(color.light, times),
      trials => read_dark_card(trials, wobble, edit rng),
    )
    holds_sudden = holds_dark_share(
      batches,
      color => if color.light < edge { times } else { 1.0 },
      trials => read_dark_card(trials, wobble, edit rng),
    )
    held += Int(holds_gradual) + Int(holds_sudden)
  }

  expect held >= 98
}

test "no steady hand that follows the batches is told that it hasn't, however far it goes" {
  kind = each(Trait.all)
  seen = harvests(each([1][..], [2, 3][..]), dealt => favoring(dealt, kind, 3.0))
  var rng = random.new(9), withheld = 0
  for _ in 0..50 {
    reach = (0.25 + 5.0 * rng.float(), 0.25 + 5.0 * rng.float())
    book = Notebook(remixed(seen.trials, guess => reaching(guess, reach.0, reach.1)))
    conclusion = harvest_report.of(book).conclusion
    if conclusion is :weighed(_) { continue }
    withheld += 1
    expect headline(conclusion, [[], [], [], []]) != "Your mixes haven't followed the batches"
    expect not lead(conclusion).contains("didn't follow")
  }

  expect withheld > 0
}
