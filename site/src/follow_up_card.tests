import test_tabs { BrowserTab, css, wait }
import ./batch { Batch }
import ./eyes {
  add_all, deal_follow_up, fair, favoring, first_batches, harvest, harvests, mixed_as, played,
  reaching, shares_in, skip, skipped_follow_up, skipping, steady_follow_up, with_large_pull,
  with_position_begun,
}
import ./luck { Luck }
import ./mix { Mix }
import ./notebook { FollowUp, Notebook, Trial }
import ./players {
  ClockLuck, lock_in, look, masthead, next_deal, offers, open_report, open_with, open_with_text,
  play_follow_up, results, saved_book,
}
import ./outcome
import ./recipe { Recipe }

with test_tabs, Luck = ClockLuck {}

const older_harvest: Str = embed "older/favors_large.json"

const every_offer: List<Text> = [
  "Follow up Size",
  "Follow up Darkness",
  "Follow up Position",
  "Follow up Crowding",
]

test "every card offers a follow-up once a harvest is done, even if the report is withheld" {
  (tab, expected) = match each(0..3) {
    0 => (open_with(Notebook(harvest(1, fair).trials[..7])), every_offer[..0])
    1 => (open_with_text(older_harvest), every_offer[..])
    else => (open_with(harvest(1, _ => mix.middle)), every_offer[..])
  }

  tab.click("Your eye")
  expect offers(tab) == expected
}

test "a follow-up shows nothing until its eighth batch, and leaves the harvests as they were" {
  set_time_limit(3m)
  book = Notebook(harvests([1, 2], fair).trials[..11])
  tab = open_report(book)
  harvests_say = css("article p, .verdict, #totals, .history li")
  before = tab.texts(harvests_say)
  for number in 1..=7 {
    play_follow_up(
      tab,
      if number == 1 { "Follow up Size" } else { "Rake the next batch" },
      :large,
      3.0,
    )
    expect masthead(tab) == "Size follow-up · Batch {number} of 8"
    expect tab.count(css(".pip.filled")) == number
  }

  tab.click("Your eye")
  expect tab.texts(css("#card-large .follow-ups > *"))
    == ["Follow-ups", "You're at batch 8 of 8.", "Continue Size follow-up"]
  expect tab.texts(css("h2")) == ["Your eye weighs the beans evenly"]

  play_follow_up(tab, "Continue Size follow-up", :large, 3.0)
  expect masthead(tab) == "Size follow-up · Batch 8 of 8"
  tab.click("See what pulled your eye")
  expect results(tab, :large) == ["A clear pull"] and offers(tab)[0] == "Follow up Size again"
  expect tab.texts(css("h2")) == ["Large beans pull your eye"]
  sentence = tab.texts(css("#card-large li span"))[0]
  expect sentence.starts_with("Large beans got about 75%") and shares_in(sentence).holds(75)
  expect tab.texts(harvests_say) == before and tab.texts(css("#totals"))[0].starts_with("11 played")

  tab.click("Back to the patio")
  look(tab, "Back to the harvest")
  expect masthead(tab) == "Harvest 2 · Batch 4 of 8"
  lock_in(tab)
  saved = saved_book(tab)
  expect saved.trials[..11] == book.trials and saved.follow_ups.size == 8
  expect saved.trials.size == 12 and book.times_played(saved.trials[11].recipe) == 1
}

test "a kind's results stay listed in order, and each says how many skips it left out" {
  var book = harvest(1, fair)
  stuck = played(deal_follow_up(:large, 2), _ => Mix { warmth: 510, light: 500 })
  add_all(
    edit book,
    :large,
    steady_follow_up(:large, 1.0 / 3.0)
      + steady_follow_up(:large, 1.0)
      + stuck
      + skipped_follow_up(),
  )
  add_all(edit book, :large, skipping(steady_follow_up(:large, 1.0), [7]) + skipping(stuck, [0, 1]))
  tab = open_report(book)
  expect results(tab, :large)
    == ["A clear pull", "No pull found", "No result", "No result", "No pull found", "No result"]
  expect tab.texts(css(".follow-ups li span")) == [
    "Small beans got about 75% of your weight, and very likely 73% to 77%.",
    "Large beans got about 50% of your weight, and very likely 48% to 52%.",
    "“Green to Brown” and “Dark to Pale” didn't follow the batches closely enough to tell what "
      + "your eye saw.",
    "8 batches were skipped, and a result allows for only 2.",
    "Large beans got about 50% of your weight, and very likely 48% to 52%. "
      + "1 skipped batch is left out.",
    "“Green to Brown” and “Dark to Pale” didn't follow the batches closely enough to tell what "
      + "your eye saw. 2 skipped batches are left out.",
  ]
}

test "a follow-up gets its result with two skips, but not with three" {
  set_time_limit(3m)
  tab = open_report(harvest(1, fair))
  harvests_say = css(".report > header p, article p, .verdict, #totals, .history li")
  before = tab.texts(harvests_say)
  for number in 1..=8 {
    button = if number == 1 { "Follow up Size" } else { "Continue Size follow-up" }
    expect results(tab, :large) == []
    if number is 3 | 8 {
      look(tab, button)
      lock_in(tab)
    } else {
      play_follow_up(tab, button, :large, 3.0)
    }

    expect masthead(tab) == "Size follow-up · Batch {number} of 8"
    expect tab.is_visible("This batch is skipped, so it's left out of Your eye.")
      == (number is 3 | 8)
    tab.click(if number == 8 { "See what pulled your eye" } else { "Your eye" })
  }

  expect results(tab, :large) == ["A clear pull"]
  sentence = tab.texts(css("#card-large li span"))[0]
  expect sentence.strip_suffix(" 2 skipped batches are left out.") is some(figures)
    and shares_in(figures).holds(75)

  var book = saved_book(tab)
  expect book.follow_ups.size == 8
  tab.close()
  add_all(edit book, :large, skipping(steady_follow_up(:large, 1.0), [0, 4, 5]))
  later = open_report(book)
  expect results(later, :large) == ["A clear pull", "No result"]
  expect later.texts(css("#card-large li span"))
    == [sentence, "3 batches were skipped, and a result allows for only 2."]
  expect later.texts(css("h2")) == ["Large beans pull your eye"]
  expect later.texts(harvests_say) == before and later.count(css(".uncounted")) == 0
}

fn with_size_follow_ups(take book: Notebook, trials: [Trial]) -> Notebook {
  add_all(edit book, :large, trials)
  book
}

fn headline_after(take book: Notebook, trials: [Trial]) -> Text {
  tab = open_report(with_size_follow_ups(book, trials))
  headline = tab.texts(css("h2"))[0]
  tab.close()
  headline
}

test "the headline heeds the latest follow-up that reads A clear pull or No pull found" {
  set_time_limit(2m)
  book = harvest(1, fair)
  (pulled, cured, untouched) =
    (steady_follow_up(:large, 3.0), steady_follow_up(:large, 1.0), skipped_follow_up())
  expect headline_after(book, pulled + untouched) == "Large beans pull your eye"
  expect headline_after(book, pulled + cured[..7]) == "Large beans pull your eye"
  expect headline_after(book, pulled + cured) == "Your eye weighs the beans evenly"
  expect headline_after(book, pulled + cured + untouched) == "Your eye weighs the beans evenly"
}

test "a follow-up settles a hint, but a fair one doesn't undo the harvests' clear pull" {
  set_time_limit(2m)
  (hinted, blamed) = (with_large_pull(17, 20), with_large_pull(17, 10))
  expect headline_after(hinted, []) == "Large beans may be pulling your eye"
  expect headline_after(hinted, skipped_follow_up()) == "Large beans may be pulling your eye"
  expect headline_after(hinted, steady_follow_up(:large, 1.0)) == "No kind of bean stands out yet"
  expect headline_after(blamed, steady_follow_up(:large, 1.0)) == "Large beans pull your eye"

  halfway = played(
    deal_follow_up(:large, 3),
    dealt => reaching(favoring(dealt, :large, 1.0 / 3.0), 0.5, 0.5),
  )
  expect outcome.of(:large, halfway).excess() is some(range) and range.low <= -25 <= range.high
  expect headline_after(hinted, halfway) == "Small beans pull your eye"
  expect headline_after(blamed, halfway) == "Small beans pull your eye"
}

// Expects the latest Size follow-up to favor large beans, with a range that holds these shares.
fn expect_latest(tab: BrowserTab, label: Str, shares: [Int]) {
  sentence = tab.texts(css("#card-large li:last-child span"))[0]
  expect results(tab, :large).last() == label and sentence.starts_with("Large beans got about")
  expect shares.all(share => shares_in(sentence.cut('.').0).holds(share))
}

// These eyes count large beans three times over, and wobble by 2%. The second is one of the few
// whose mixes rule out the true share too, by a point.
test "mixes that rule out a fair share are a clear pull, though they leave a far share open" {
  whole = mixed_as(deal_follow_up(:large, 618), [
    (760, 530), (720, 440), (720, 510), (670, 530), (480, 520), (410, 520), (500, 490), (440, 550),
  ])
  with_skips = mixed_as(deal_follow_up(:large, 669), [
    (710, 520),
    skip,
    (720, 460),
    skip,
    (520, 510),
    (460, 500),
    (510, 460),
    (460, 490),
  ])
  (trials, share) = each((whole, 75), (with_skips, 78))
  tab = open_report(with_size_follow_ups(harvest(1, fair), steady_follow_up(:large, 3.0) + trials))
  expect_latest(tab, "A clear pull", [share])
  expect tab.texts(css("h2")) == ["Large beans pull your eye"]
}

// The eye counts large beans nine times over, and the hand goes 1.3 and 0.4 of the way. In these
// deals, the average is green just when the large beans are brown.
test "a steady eye gets its share, though the averages happen to run against the large beans" {
  batches = List.filled_by(
    8,
    i => batch.deal(Recipe.all[i], 8 * [14, 19, 24, 0, 17, 23, 7, 2][i] + i, focus: :large),
  )
  trials = mixed_as(batches, [
    (672, 520), (656, 358), (588, 394), (613, 528), (373, 552), (319, 373), (364, 483), (421, 608),
  ])
  tab = open_report(with_size_follow_ups(harvest(1, fair), trials))
  expect_latest(tab, "A clear pull", [90])
  expect not tab.screen().contains("Green to Brown") and not tab.screen().contains("Dark to Pale")
}

test "a follow-up that settles nothing reads Can't tell, and doesn't overrule one that did" {
  set_time_limit(2m)
  vague = mixed_as(deal_follow_up(:large, 3), [
    (650, 450),
    skip,
    (400, 300),
    (490, 450),
    (300, 490),
    (280, 520),
    skip,
    (470, 660),
  ])
  tab = open_report(with_size_follow_ups(harvest(1, fair), steady_follow_up(:large, 3.0) + vague))
  expect_latest(tab, "Can't tell", [50, 75])
  sentence = tab.texts(css("#card-large li span"))[1]
  expect shares_in(sentence.cut('.').0).about == 62
  expect sentence.ends_with(" 2 skipped batches are left out.")
  expect tab.texts(css("h2")) == ["Large beans pull your eye"]
  tab.close()

  later = open_report(
    with_size_follow_ups(
      harvest(1, fair),
      steady_follow_up(:large, 3.0) + vague + steady_follow_up(:large, 1.0),
    )
  )
  expect results(later, :large) == ["A clear pull", "Can't tell", "No pull found"]
  expect later.texts(css("h2")) == ["Your eye weighs the beans evenly"]
}

test "a report that's withheld keeps its headline, though a follow-up finds a pull" {
  expect headline_after(
    harvest(1, _ => Mix { warmth: 510, light: 500 }),
    steady_follow_up(:large, 3.0),
  ) == "Your mixes haven't followed the batches"
  expect headline_after(harvest(1, _ => mix.middle), steady_follow_up(:large, 3.0))
    == "Too many batches were skipped"
}

test "the headline names what two kinds' follow-ups found, and the cards keep to the harvests" {
  var book = harvest(1, fair)
  add_all(edit book, :dark, steady_follow_up(:dark, 1.0 / 3.0))
  add_all(edit book, :clustered, steady_follow_up(:clustered, 3.0))
  tab = open_report(book)
  expect tab.texts(css("h2")) == ["Pale and clustered beans pull your eye"]
  expect tab.texts(css(".verdict")) == ["Even", "Even", "Even", "Even"]
  expect results(tab, :dark) == ["A clear pull"]
  expect tab.texts(css("#card-dark li span"))
    == ["Pale beans got about 75% of your weight, and very likely 73% to 77%."]
}

test "the headline heeds a follow-up while later batches are waiting" {
  var book = Notebook(skipping(first_batches(12), [4, 5]))
  add_all(edit book, :central, steady_follow_up(:central, 1.0 / 3.0))
  tab = open_report(book)
  expect tab.texts(css("h2")) == ["Large and outer beans pull your eye"]
  expect tab.texts(css(".report > header p"))[1..]
    == ["2 skipped batches are left out.", "2 later batches aren't counted yet."]
}

test "a report that's too soon stays so, though a follow-up finds a pull" {
  tab = open_report(
    with_size_follow_ups(
      Notebook(skipping(first_batches(10), [4, 5, 6])),
      steady_follow_up(:large, 3.0),
    )
  )
  expect results(tab, :large) == ["A clear pull"]
  expect tab.texts(css("h2")) == ["Too soon to blame any bean"]
  expect tab.texts(css(".lead"))
    == ["Keep playing. Size and color have to vary separately before either can be blamed."]
  expect tab.texts(css("article p")) == List<Text>.filled(4, "Not weighed yet.")
}

test "follow-ups are offered after eight batches, though a repeat has left a recipe unplayed" {
  tab = open_report(Notebook(first_batches(7) + first_batches(1)))
  expect masthead(tab) == "Harvest 2 · Batch 1 of 8"
  expect tab.texts(css("h2")) == ["Too soon to blame any bean"]
  expect tab.texts(css(".lead"))[0].starts_with("Play 1 more batch.")
  expect offers(tab) == every_offer
  expect tab.texts(css(".offer")) == List<Text>.filled(4, "Play 8 batches made to test this alone.")
}

test "a follow-up with no result names each slider for its own fault" {
  trials = steady_follow_up(:large, 3.0).map(trial => {
    Trial {
      ..trial,
      guess: Mix { warmth: 500, light: if trial.guess.light > 500 { 1000 } else { 0 } },
    }
  })

  tab = open_report(with_size_follow_ups(harvest(1, fair), trials))
  expect results(tab, :large) == ["No result"]
  expect tab.texts(css("#card-large li span")) == [
    "“Dark to Pale” went to the very end too often. "
      + "A slider that's at its end can't show how much further you'd have gone. "
      + "“Green to Brown” didn't follow the batches closely enough to tell what your eye saw.",
  ]
}

test "a saved follow-up in which size went with a color has no result, and is passed over" {
  var book = harvest(1, fair)
  add_all(edit book, :dark, steady_follow_up(:dark, 3.0) + steady_follow_up(:large, 3.0))
  tab = open_report(book)
  expect results(tab, :dark) == ["A clear pull", "No result"]
  expect tab.texts(css("#card-dark li span"))[1]
    == "Its batches didn't vary size and color separately."
  expect tab.texts(css("h2")) == ["Dark beans pull your eye"]
}

test "each kind keeps its place through the harvest and a reload, until Start over" {
  set_time_limit(3m)
  tab = open_report(harvest(1, fair))
  for button in ["Follow up Size", "Rake the next batch", "Rake the next batch"] {
    play_follow_up(tab, button, :large, 1.0)
  }

  look(tab, "Back to the harvest")
  lock_in(tab)
  expect masthead(tab) == "Harvest 2 · Batch 1 of 8"
  tab.click("Your eye")
  for button in ["Follow up Crowding", "Rake the next batch"] {
    play_follow_up(tab, button, :clustered, 1.0)
  }

  tab.click("Rake the next batch")
  wait(1s)
  tab.reload()
  for (heading, number) in [("Size", 4), ("Crowding", 3)] {
    tab.click("Your eye")
    tab.click("Continue {heading} follow-up")
    expect masthead(tab) == "{heading} follow-up · Batch {number} of 8"
    tab.reload()
  }

  for button in ["Your eye", "Start over", "Forget them", "Your eye"] { tab.click(button) }
  expect saved_book(tab).follow_ups == [] and tab.count(css(".follow-ups")) == 0
}

// The most is near what a browser has room for.
test "after many follow-ups, every result is listed, and a guess is added to just its own" {
  set_time_limit(3m)
  count = each(3, 1000)
  var book = harvest(1, fair)
  trials = steady_follow_up(:large, 3.0)
  for number in 0..count {
    id = FollowUp { kind: :large, number, restarts: 0 }
    for trial in trials { book.add(trial, dealt_for: id) }
  }

  tab = open_report(book)
  expect results(tab, :large) == List<Text>.filled(count, "A clear pull")
  dealt = next_deal(tab, :large)
  look(tab, "Follow up Size again")
  lock_in(tab)
  book.add(Trial(dealt, mix.middle), dealt_for: FollowUp {
    kind: :large,
    number: count,
    restarts: 0,
  })

  expect saved_book(tab) == book
}

test "random use never breaks the page, once follow-ups are offered" {
  set_time_limit(2m)
  tab = open_report(with_position_begun(7))
  tab.run_random_steps(40)
}
