import test_tabs { BrowserTab, css, wait }
import ./batch { Batch }
import ./eyes {
  add_all, deal_follow_up, fair, favoring, first_batches, harvest, harvests, mixed_as, played,
  reaching, shares_in, skip, skipped_follow_up, skipping, steady_follow_up, with_large_pull,
}
import ./luck { Luck }
import ./mix { Mix }
import ./notebook { FollowUp, Notebook, Trial }
import ./players {
  ClockLuck, is_in_window, lock_in, look, open_game, open_report, open_with, open_with_text,
  saved_book, turn_dials,
}
import ./outcome
import ./recipe { Recipe }
import ./wheel

with test_tabs, Luck = ClockLuck {}

fn masthead(tab: BrowserTab) -> Text { tab.texts(css(".count"))[0] }

fn offers(tab: BrowserTab) -> List<Text> { tab.texts(css("article button")) }

fn results(tab: BrowserTab, kind: Trait) -> List<Text> { tab.texts(css("#card-{kind.name} li b")) }

// The batch that the page would deal now, for a follow-up of this kind.
fn next_deal(tab: BrowserTab, kind: Trait) -> Batch {
  (book, draw) = (saved_book(tab), Luck.draw())
  batch.deal(follow_up.next_recipe(book, follow_up.due(book, kind), draw), draw, focus: kind)
}

// Plays a follow-up's batch, with an eye that counts its kind `times` over.
fn play(tab: BrowserTab, button: Str, kind: Trait, times: F64) {
  dealt = next_deal(tab, kind)
  look(tab, button)
  turn_dials(tab, favoring(dealt, kind, times))
  lock_in(tab)
}

const older_harvest: Str = embed "older/favors_large.json"

const every_offer: List<Text> = [
  "Follow up Size",
  "Follow up Darkness",
  "Follow up Position",
  "Follow up Crowding",
]

test "every card offers a follow-up once a harvest is done, even if the report is withheld" {
  (tab, expected) = match each(0..3) {
    0 => (open_with(Notebook(harvest(1, fair).trials[..7])), every_offer[..0])
    1 => (open_with_text(older_harvest), every_offer[..])
    else => (open_with(harvest(1, _ => mix.middle)), every_offer[..])
  }

  tab.click("Your eye")
  expect offers(tab) == expected
}

test "a follow-up shows nothing until its eighth batch, and leaves the harvests as they were" {
  set_time_limit(3m)
  book = Notebook(harvests([1, 2], fair).trials[..11])
  tab = open_report(book)
  harvests_say = css("article p, .verdict, #totals, .history li")
  before = tab.texts(harvests_say)
  for number in 1..=7 {
    play(tab, if number == 1 { "Follow up Size" } else { "Rake the next batch" }, :large, 3.0)
    expect masthead(tab) == "Size follow-up · Batch {number} of 8"
    expect tab.count(css(".pip.filled")) == number
  }

  tab.click("Your eye")
  expect tab.texts(css("#card-large .follow-ups > *"))
    == ["Follow-ups", "You're at batch 8 of 8.", "Continue Size follow-up"]
  expect tab.texts(css("h2")) == ["Your eye weighs the beans evenly"]

  play(tab, "Continue Size follow-up", :large, 3.0)
  expect masthead(tab) == "Size follow-up · Batch 8 of 8"
  tab.click("See what pulled your eye")
  expect results(tab, :large) == ["A clear pull"] and offers(tab)[0] == "Follow up Size again"
  expect tab.texts(css("h2")) == ["Large beans pull your eye"]
  sentence = tab.texts(css("#card-large li span"))[0]
  expect sentence.starts_with("Large beans got about 75%") and shares_in(sentence).holds(75)
  expect tab.texts(harvests_say) == before and tab.texts(css("#totals"))[0].starts_with("11 played")

  tab.click("Back to the patio")
  look(tab, "Back to the harvest")
  expect masthead(tab) == "Harvest 2 · Batch 4 of 8"
  lock_in(tab)
  saved = saved_book(tab)
  expect saved.trials[..11] == book.trials and saved.follow_ups.size == 8
  expect saved.trials.size == 12 and book.times_played(saved.trials[11].recipe) == 1
}

// This goes by each label's words, and by the quarter of the canvas that it's drawn in.
fn expect_labels_to_fit(tab: BrowserTab, dealt: Batch) {
  (patio, boxes) = (tab.bounding_box(css("#patio")), tab.bounding_boxes(css(".corner")))
  expect boxes.size >= 2
  for i, words in tab.texts(css(".corner")) {
    is_top = boxes[i].y < patio.y + patio.height / 2.0
    is_left = boxes[i].x < patio.x + patio.width / 2.0
    var seated = 0, fitting = 0
    for at, seat in wheel.seat_beans(dealt) {
      if (seat.y() < 500.0) != is_top or (seat.x() < 500.0) != is_left { continue }
      offset = mix.nearest(dealt.beans[at].shade).offset_from(fair(dealt))
      seated += 1
      if (if words.starts_with("Paler") { offset.light > 0 } else { offset.light < 0 })
          and (if words.ends_with("browner") { offset.warmth > 0 } else { offset.warmth < 0 }) {
        fitting += 1
      }
    }

    expect 2 * fitting > seated
  }
}

test "in 20 batches of each kind of follow-up, two labels or more show, and each fits its quarter" {
  set_time_limit(5m)
  kind = each(Trait.all)
  tab = open_with(harvest(1, fair))
  for _ in 0..20 {
    tab.click("Your eye")
    dealt = next_deal(tab, kind)
    look(tab, offers(tab)[Int(kind)])
    lock_in(tab)
    expect_labels_to_fit(tab, dealt)
  }
}

test "a kind's results stay listed in order, and each says how many skips it left out" {
  var book = harvest(1, fair)
  stuck = played(deal_follow_up(:large, 2), _ => Mix { warmth: 510, light: 500 })
  add_all(
    edit book,
    :large,
    steady_follow_up(:large, 1.0 / 3.0)
      + steady_follow_up(:large, 1.0)
      + stuck
      + skipped_follow_up(),
  )
  add_all(edit book, :large, skipping(steady_follow_up(:large, 1.0), [7]) + skipping(stuck, [0, 1]))
  tab = open_report(book)
  expect results(tab, :large)
    == ["A clear pull", "No pull found", "No result", "No result", "No pull found", "No result"]
  expect tab.texts(css(".follow-ups li span")) == [
    "Small beans got about 75% of your weight, and very likely 73% to 77%.",
    "Large beans got about 50% of your weight, and very likely 48% to 52%.",
    "“Green to Brown” and “Dark to Pale” didn't follow the batches closely enough to tell what "
      + "your eye saw.",
    "8 batches were skipped, and a result allows for only 2.",
    "Large beans got about 50% of your weight, and very likely 48% to 52%. "
      + "1 skipped batch is left out.",
    "“Green to Brown” and “Dark to Pale” didn't follow the batches closely enough to tell what "
      + "your eye saw. 2 skipped batches are left out.",
  ]
}

test "a follow-up gets its result with two skips, but not with three" {
  set_time_limit(3m)
  tab = open_report(harvest(1, fair))
  harvests_say = css(".report > header p, article p, .verdict, #totals, .history li")
  before = tab.texts(harvests_say)
  for number in 1..=8 {
    button = if number == 1 { "Follow up Size" } else { "Continue Size follow-up" }
    expect results(tab, :large) == []
    if number is 3 | 8 {
      look(tab, button)
      lock_in(tab)
    } else {
      play(tab, button, :large, 3.0)
    }

    expect masthead(tab) == "Size follow-up · Batch {number} of 8"
    expect tab.is_visible("This batch is skipped, so it's left out of Your eye.")
      == (number is 3 | 8)
    tab.click(if number == 8 { "See what pulled your eye" } else { "Your eye" })
  }

  expect results(tab, :large) == ["A clear pull"]
  sentence = tab.texts(css("#card-large li span"))[0]
  expect sentence.strip_suffix(" 2 skipped batches are left out.") is some(figures)
    and shares_in(figures).holds(75)

  var book = saved_book(tab)
  expect book.follow_ups.size == 8
  tab.close()
  add_all(edit book, :large, skipping(steady_follow_up(:large, 1.0), [0, 4, 5]))
  later = open_report(book)
  expect results(later, :large) == ["A clear pull", "No result"]
  expect later.texts(css("#card-large li span"))
    == [sentence, "3 batches were skipped, and a result allows for only 2."]
  expect later.texts(css("h2")) == ["Large beans pull your eye"]
  expect later.texts(harvests_say) == before and later.count(css(".skips")) == 0
}

fn with_size_follow_ups(take book: Notebook, trials: [Trial]) -> Notebook {
  add_all(edit book, :large, trials)
  book
}

fn headline_after(take book: Notebook, trials: [Trial]) -> Text {
  tab = open_report(with_size_follow_ups(book, trials))
  headline = tab.texts(css("h2"))[0]
  tab.close()
  headline
}

test "the headline heeds the latest follow-up that has a result" {
  set_time_limit(2m)
  book = harvest(1, fair)
  (pulled, cured, untouched) =
    (steady_follow_up(:large, 3.0), steady_follow_up(:large, 1.0), skipped_follow_up())
  expect headline_after(book, pulled + untouched) == "Large beans pull your eye"
  expect headline_after(book, pulled + cured[..7]) == "Large beans pull your eye"
  expect headline_after(book, pulled + cured) == "Your eye weighs the beans evenly"
  expect headline_after(book, pulled + cured + untouched) == "Your eye weighs the beans evenly"
}

test "a follow-up settles a hint, but a fair one doesn't undo the harvests' clear pull" {
  set_time_limit(2m)
  (hinted, blamed) = (with_large_pull(17, 20), with_large_pull(17, 10))
  expect headline_after(hinted, []) == "Large beans may be pulling your eye"
  expect headline_after(hinted, skipped_follow_up()) == "Large beans may be pulling your eye"
  expect headline_after(hinted, steady_follow_up(:large, 1.0)) == "No kind of bean stands out yet"
  expect headline_after(blamed, steady_follow_up(:large, 1.0)) == "Large beans pull your eye"

  halfway = played(
    deal_follow_up(:large, 3),
    dealt => reaching(favoring(dealt, :large, 1.0 / 3.0), 0.5, 0.5),
  )
  expect outcome.of(:large, halfway).excess() is some(range) and range.low <= -25 <= range.high
  expect headline_after(hinted, halfway) == "Small beans pull your eye"
  expect headline_after(blamed, halfway) == "Small beans pull your eye"
}

// Expects the latest Size follow-up to favor large beans, with a range that holds these shares.
fn expect_latest(tab: BrowserTab, label: Str, shares: [Int]) {
  sentence = tab.texts(css("#card-large li:last-child span"))[0]
  expect results(tab, :large).last() == label and sentence.starts_with("Large beans got about")
  expect shares.all(share => shares_in(sentence.cut('.').0).holds(share))
}

// These eyes count large beans three times over, and wobble by 2%. The second is one of the few
// whose mixes rule out the true share too, by a point.
test "mixes that rule out a fair share are a clear pull, though they leave a far share open" {
  whole = mixed_as(deal_follow_up(:large, 618), [
    (760, 530), (720, 440), (720, 510), (670, 530), (480, 520), (410, 520), (500, 490), (440, 550),
  ])
  with_skips = mixed_as(deal_follow_up(:large, 669), [
    (710, 520),
    skip,
    (720, 460),
    skip,
    (520, 510),
    (460, 500),
    (510, 460),
    (460, 490),
  ])
  (trials, share) = each((whole, 75), (with_skips, 78))
  tab = open_report(with_size_follow_ups(harvest(1, fair), steady_follow_up(:large, 3.0) + trials))
  expect_latest(tab, "A clear pull", [share])
  expect tab.texts(css("h2")) == ["Large beans pull your eye"]
}

// The eye counts large beans nine times over, and the hand goes 1.3 and 0.4 of the way. In these
// deals, the average is green just when the large beans are brown.
test "a steady eye gets its share, though the averages happen to run against the large beans" {
  batches = List.filled_by(
    8,
    i => batch.deal(Recipe.all[i], 8 * [14, 19, 24, 0, 17, 23, 7, 2][i] + i, focus: :large),
  )
  trials = mixed_as(batches, [
    (672, 520), (656, 358), (588, 394), (613, 528), (373, 552), (319, 373), (364, 483), (421, 608),
  ])
  tab = open_report(with_size_follow_ups(harvest(1, fair), trials))
  expect_latest(tab, "A clear pull", [90])
  expect not tab.screen().contains("Green to Brown") and not tab.screen().contains("Dark to Pale")
}

test "a follow-up that settles nothing reads Can't tell, and doesn't overrule one that did" {
  set_time_limit(2m)
  vague = mixed_as(deal_follow_up(:large, 3), [
    (650, 450),
    skip,
    (400, 300),
    (490, 450),
    (300, 490),
    (280, 520),
    skip,
    (470, 660),
  ])
  tab = open_report(with_size_follow_ups(harvest(1, fair), steady_follow_up(:large, 3.0) + vague))
  expect_latest(tab, "Can't tell", [50, 75])
  sentence = tab.texts(css("#card-large li span"))[1]
  expect shares_in(sentence.cut('.').0).about == 62
  expect sentence.ends_with(" 2 skipped batches are left out.")
  expect tab.texts(css("h2")) == ["Large beans pull your eye"]
  tab.close()

  later = open_report(
    with_size_follow_ups(
      harvest(1, fair),
      steady_follow_up(:large, 3.0) + vague + steady_follow_up(:large, 1.0),
    )
  )
  expect results(later, :large) == ["A clear pull", "Can't tell", "No pull found"]
  expect later.texts(css("h2")) == ["Your eye weighs the beans evenly"]
}

test "a report that's withheld keeps its headline, though a follow-up finds a pull" {
  expect headline_after(
    harvest(1, _ => Mix { warmth: 510, light: 500 }),
    steady_follow_up(:large, 3.0),
  ) == "Your mixes haven't followed the batches"
  expect headline_after(harvest(1, _ => mix.middle), steady_follow_up(:large, 3.0))
    == "Too many batches were skipped"
}

test "the headline names what two kinds' follow-ups found, and the cards keep to the harvests" {
  var book = harvest(1, fair)
  add_all(edit book, :dark, steady_follow_up(:dark, 1.0 / 3.0))
  add_all(edit book, :clustered, steady_follow_up(:clustered, 3.0))
  tab = open_report(book)
  expect tab.texts(css("h2")) == ["Pale and clustered beans pull your eye"]
  expect tab.texts(css(".verdict")) == ["Even", "Even", "Even", "Even"]
  expect results(tab, :dark) == ["A clear pull"]
  expect tab.texts(css("#card-dark li span"))
    == ["Pale beans got about 75% of your weight, and very likely 73% to 77%."]
}

test "the headline heeds a follow-up while later batches are waiting" {
  var book = Notebook(skipping(first_batches(12), [4, 5]))
  add_all(edit book, :central, steady_follow_up(:central, 1.0 / 3.0))
  tab = open_report(book)
  expect tab.texts(css("h2")) == ["Large and outer beans pull your eye"]
  expect tab.texts(css(".report > header p"))[1..]
    == ["2 skipped batches are left out.", "2 later batches aren't counted yet."]
}

test "a report that's too soon stays so, though a follow-up finds a pull" {
  tab = open_report(
    with_size_follow_ups(
      Notebook(skipping(first_batches(10), [4, 5, 6])),
      steady_follow_up(:large, 3.0),
    )
  )
  expect results(tab, :large) == ["A clear pull"]
  expect tab.texts(css("h2")) == ["Too soon to blame any bean"]
  expect tab.texts(css(".lead"))
    == ["Keep playing. Size and color have to vary separately before either can be blamed."]
  expect tab.texts(css("article p")) == List<Text>.filled(4, "Not weighed yet.")
}

test "follow-ups are offered after eight batches, though a repeat has left a recipe unplayed" {
  tab = open_report(Notebook(first_batches(7) + first_batches(1)))
  expect masthead(tab) == "Harvest 2 · Batch 1 of 8"
  expect tab.texts(css("h2")) == ["Too soon to blame any bean"]
  expect tab.texts(css(".lead"))[0].starts_with("Play 1 more batch.")
  expect offers(tab) == every_offer
  expect tab.texts(css(".offer")) == List<Text>.filled(4, "Play 8 batches made to test this alone.")
}

test "a follow-up with no result names each slider for its own fault" {
  trials = steady_follow_up(:large, 3.0).map(trial => {
    Trial {
      ..trial,
      guess: Mix { warmth: 500, light: if trial.guess.light > 500 { 1000 } else { 0 } },
    }
  })

  tab = open_report(with_size_follow_ups(harvest(1, fair), trials))
  expect results(tab, :large) == ["No result"]
  expect tab.texts(css("#card-large li span")) == [
    "“Dark to Pale” went to the very end too often. "
      + "A slider that's at its end can't show how much further you'd have gone. "
      + "“Green to Brown” didn't follow the batches closely enough to tell what your eye saw.",
  ]
}

test "a saved follow-up in which size went with a color has no result, and is passed over" {
  var book = harvest(1, fair)
  add_all(edit book, :dark, steady_follow_up(:dark, 3.0) + steady_follow_up(:large, 3.0))
  tab = open_report(book)
  expect results(tab, :dark) == ["A clear pull", "No result"]
  expect tab.texts(css("#card-dark li span"))[1]
    == "Its batches didn't vary size and color separately."
  expect tab.texts(css("h2")) == ["Dark beans pull your eye"]
}

test "each kind keeps its place through the harvest and a reload, until Start over" {
  set_time_limit(3m)
  tab = open_report(harvest(1, fair))
  for button in ["Follow up Size", "Rake the next batch", "Rake the next batch"] {
    play(tab, button, :large, 1.0)
  }

  look(tab, "Back to the harvest")
  lock_in(tab)
  expect masthead(tab) == "Harvest 2 · Batch 1 of 8"
  tab.click("Your eye")
  for button in ["Follow up Crowding", "Rake the next batch"] { play(tab, button, :clustered, 1.0) }
  tab.click("Rake the next batch")
  wait(1s)
  tab.reload()
  for (heading, number) in [("Size", 4), ("Crowding", 3)] {
    tab.click("Your eye")
    tab.click("Continue {heading} follow-up")
    expect masthead(tab) == "{heading} follow-up · Batch {number} of 8"
    tab.reload()
  }

  for button in ["Your eye", "Start over", "Forget them", "Your eye"] { tab.click(button) }
  expect saved_book(tab).follow_ups == [] and tab.count(css(".follow-ups")) == 0
}

fn with_position_begun(count: Int) -> Notebook {
  var book = harvest(1, fair)
  add_all(edit book, :central, steady_follow_up(:central, 3.0)[..count])
  book
}

// Both tabs are dealt the same batch, which this returns. The first mixes it well, and the second
// badly.
fn play_in_both(first: BrowserTab, second: BrowserTab) -> Batch {
  dealt = next_deal(first, :central)
  for tab in [first, second] {
    tab.click("Your eye")
    tab.click("Continue Position follow-up")
  }

  wait(5s)
  turn_dials(first, favoring(dealt, :central, 3.0))
  turn_dials(second, Mix { warmth: 100, light: 900 })
  lock_in(first)
  lock_in(second)
  dealt
}

test "two tabs that both play the eighth batch save both guesses, and get one result" {
  set_time_limit(2m)
  book = with_position_begun(7)
  (first, second) = (open_with(book), open_game())
  dealt = play_in_both(first, second)
  saved = saved_book(first)
  expect saved.trials == book.trials and saved.follow_ups.size == 9
  expect saved.follow_ups[8].trial == Trial(dealt, Mix { warmth: 100, light: 900 })
  expect saved.follow_ups.all(
    it => it.follow_up == FollowUp { kind: :central, number: 0, restarts: 0 }
  )
  for tab in [first, second] {
    expect masthead(tab) == "Position follow-up · Batch 8 of 8"
    tab.click("See what pulled your eye")
    expect tab.texts(css(".follow-ups li span"))
      == ["Central beans got about 75% of your weight, and very likely 73% to 77%."]
    expect offers(tab)[2] == "Follow up Position again"
  }
}

test "two tabs that both play the seventh batch get no result until the missing one is played" {
  set_time_limit(2m)
  (first, second) = (open_with(with_position_begun(6)), open_game())
  _ = play_in_both(first, second)
  first.click("Your eye")
  expect saved_book(first).follow_ups.size == 8 and results(first, :central) == []
  play(second, "Rake the next batch", :central, 3.0)
  expect results(first, :central) == ["A clear pull"]
}

test "a batch that's in play when another tab starts over is saved, but brings nothing back" {
  set_time_limit(2m)
  (first, second) = (open_with(with_position_begun(7)), open_game())
  first.click("Your eye")
  look(first, "Continue Position follow-up")
  for button in ["Your eye", "Start over", "Forget them"] { second.click(button) }
  lock_in(first)
  saved = saved_book(first)
  expect saved.trials == [] and saved.follow_ups.size == 1
  expect follow_up.counted(saved, follow_up.due(saved, :central)) == []
  look(first, "Back to the harvest")
  expect masthead(first) == "Batch 1 of 8"
}

// The most is near what a browser has room for.
test "after many follow-ups, every result is listed, and a guess is added to just its own" {
  set_time_limit(3m)
  count = each(3, 1000)
  var book = harvest(1, fair)
  trials = steady_follow_up(:large, 3.0)
  for number in 0..count {
    id = FollowUp { kind: :large, number, restarts: 0 }
    for trial in trials { book.add(trial, dealt_for: id) }
  }

  tab = open_report(book)
  expect results(tab, :large) == List<Text>.filled(count, "A clear pull")
  dealt = next_deal(tab, :large)
  look(tab, "Follow up Size again")
  lock_in(tab)
  book.add(Trial(dealt, mix.middle), dealt_for: FollowUp {
    kind: :large,
    number: count,
    restarts: 0,
  })

  expect saved_book(tab) == book
}

test "random use never breaks the page, once follow-ups are offered" {
  set_time_limit(2m)
  tab = open_report(with_position_begun(7))
  tab.run_random_steps(40)
}

test "a follow-up fits screens of every shape" {
  set_time_limit(3m)
  (width, height) = each((320, 520), (620, 400), (667, 320), (820, 600), (1366, 650))
  var book = harvest(1, fair)
  add_all(
    edit book,
    :clustered,
    steady_follow_up(:clustered, 3.0) + steady_follow_up(:clustered, 1.0)[..2],
  )
  tab = open_with(book)
  tab.resize(width, height)
  tab.click("Your eye")
  expect not tab.overflows_horizontally(css("html"))
  tab.click("Continue Crowding follow-up")
  wait(1s)
  expect not tab.overflows_horizontally(css("html")) and is_in_window(tab, "#patio", height)

  // A small phone that's upright scrolls down to the sliders, as it does in a harvest.
  wait(4s)
  if width > height {
    expect is_in_window(tab, "#patio", height) and is_in_window(tab, ".mixer", height)
  }

  lock_in(tab)
  expect is_in_window(tab, "#patio", height) and is_in_window(tab, "#outcome h2", height)
}
