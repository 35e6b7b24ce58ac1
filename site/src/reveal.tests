import test_tabs { BrowserTab, css, wait }
import ./batch
import ./eyes { fair, harvest }
import ./luck { Luck }
import ./mix { Mix }
import ./notebook { Trial }
import ./players {
  NoLuck, color_of, lock_in, look, opaque, open_game, open_report, saved_trials, turn_dials,
}
import ./pose

with test_tabs, Luck = NoLuck {}

// The figures here were worked out apart from the page, from a list of the first batch's beans.
// Their average is at 626 on the warmth dial and 568 on the light one.
fn guess_too_pale() -> BrowserTab {
  tab = open_game()
  look(tab)
  turn_dials(tab, Mix { warmth: 700, light: 750 })
  lock_in(tab)
  tab
}

fn map_position(tab: BrowserTab, marker: Str) -> (F64, F64) {
  x = tab.attribute(css(marker), "cx")?.to_float() else panic("it has no x")
  y = tab.attribute(css(marker), "cy")?.to_float() else panic("it has no y")
  (x.round(), y.round())
}

test "the answer says how far off the guess was, and which way" {
  set_time_limit(2m)
  tab = guess_too_pale()
  expect tab.texts(css("#outcome h2")) == ["Way off 9.1 points from true"]
  expect tab.texts(css("#outcome p")) == [
    "Your bean is paler and browner than the average. It's closer than 123 of the 256 real beans, "
      + "the best of which is 2.1 points away.",
  ]

  expect map_position(tab, "circle.truth") == (235.0, 97.0)
  expect map_position(tab, "circle.yours") == (261.0, 61.0)
  expect tab.count(css(".dot")) == 256 and tab.count(css(".faint")) == 0
}

test "what's saved is the batch that was shown and the mix that was made, with the same points" {
  set_time_limit(2m)
  tab = guess_too_pale()
  [saved] = saved_trials(tab) else panic("not one trial")
  expect saved == Trial(batch.deal(:bourbon, 0), Mix { warmth: 700, light: 750 })
  expect mix.nearest(saved.average) == Mix { warmth: 626, light: 568 }
  tab.reload()
  tab.click("Your eye")
  expect tab.texts(css(".history li")) == ["9.1"]
}

test "picking a trait shows just those beans, back where they lay" {
  set_time_limit(2m)
  tab = guess_too_pale()
  tab.click("Dark")
  expect tab.texts(css(".story")) == [
    "The dark beans were darker and browner than the pale ones. Your mix leaned toward the pale ones.",
  ]

  tab.click("Large")
  wait(2s)
  expect tab.texts(css(".story")) == [
    "The large beans were paler and browner than the small ones. Your mix leaned toward the large ones.",
  ]

  expect tab.count(css(".faint")) == 128
  for i, bean in batch.deal(:bourbon, 0).beans[..24] {
    is_large = bean.spot.radius > 15
    expect (color_of(tab, pose.at_rest(bean)) == opaque(bean.shade)) == is_large
    expect tab.count(css(".faint:nth-of-type({i + 1})")) == if is_large { 0 } else { 1 }
  }
}

test "a trait that's left picked doesn't carry over to the next batch" {
  set_time_limit(2m)
  tab = guess_too_pale()
  tab.click("Central")
  look(tab, "Rake the next batch")
  lock_in(tab)
  expect tab.attribute("All", "aria-pressed") == "true"
  expect tab.count(css(".labels")) == 1
}

fn notes(tab: BrowserTab) -> List<Text> {
  ["Large", "Dark", "Central", "Clustered"].flat_map(kind => {
    tab.click(kind)
    tab.texts(css(".story"))
  })
}

const differences: List<Text> = [
  "The large beans were paler and browner than the small ones.",
  "The dark beans were darker and browner than the pale ones.",
  "The central beans were paler and greener than the outer ones.",
  "The clustered beans were paler and browner than the lone ones.",
]

test "a bean that's left as it started, or put back there, has no lean, and is a skip that's saved" {
  set_time_limit(2m)
  tab = open_game()
  look(tab)
  if each(false, true) {
    turn_dials(tab, Mix { warmth: 700, light: 750 })
    turn_dials(tab, mix.middle)
  }

  lock_in(tab)
  expect notes(tab) == differences.map(colors => "{colors} Your bean was left as it started.")
  expect tab.texts(css("#outcome h2")) == ["A shade off 3.6 points from true"]
  expect tab.texts(css("#outcome .uncounted"))
    == ["This batch is skipped, so it's left out of Your eye."]
  expect saved_trials(tab) == [Trial(batch.deal(:bourbon, 0), mix.middle)]
  tab.reload()
  expect saved_trials(tab) == [Trial(batch.deal(:bourbon, 0), mix.middle)]
  expect tab.is_visible("Batch 2 of 8")
}

test "one step of either slider gives a mix its lean, and it isn't skipped" {
  set_time_limit(2m)
  (warmth, light) = each((490, 500), (510, 500), (500, 490), (500, 510))
  tab = open_game()
  look(tab)
  turn_dials(tab, Mix { warmth, light })
  lock_in(tab)
  leans = ["the small ones", "neither", "neither", "the lone ones"]
  expect notes(tab) == List.filled_by(4, i => "{differences[i]} Your mix leaned toward {leans[i]}.")
  expect not tab.screen().contains("skipped") and not saved_trials(tab)[0].is_skipped()
}

// This deals `batch.deal(:bourbon, 0, focus: :central)`.
fn answer_position_follow_up(guess: Mix) -> BrowserTab {
  tab = open_report(harvest(1, fair))
  look(tab, "Follow up Position")
  turn_dials(tab, guess)
  lock_in(tab)
  tab
}

test "a mix leans toward neither of two halves that were almost the same" {
  set_time_limit(2m)
  (guess, for_alike, for_central) = each(
    (
      Mix { warmth: 560, light: 500 },
      "Your mix leaned toward neither.",
      "Your mix leaned toward the central ones.",
    ),
    (mix.middle, "Your bean was left as it started.", "Your bean was left as it started."),
  )

  [large, _, central, clustered] =
    notes(answer_position_follow_up(guess)) else panic("not four notes")
  expect large == "The large beans were almost the same as the small ones. {for_alike}"
  expect clustered == "The clustered beans were almost the same as the lone ones. {for_alike}"
  expect central == "The central beans were paler and browner than the outer ones. {for_central}"
}

test "a follow-up's wheel has only the labels that fit, and the next harvest's has all four" {
  set_time_limit(2m)
  tab = answer_position_follow_up(Mix { warmth: 560, light: 500 })
  expect tab.texts(css(".corner")) == ["Paler, browner", "Darker, greener"]
  look(tab, "Back to the harvest")
  lock_in(tab)
  expect tab.texts(css(".corner"))
    == ["Paler, greener", "Paler, browner", "Darker, greener", "Darker, browner"]
}
