// Two tabs that play at once, and share one notebook.
import test_tabs { BrowserTab, css, wait }
import ./batch { Batch }
import ./eyes { favoring, with_position_begun }
import ./follow_up
import ./luck { Luck }
import ./mix { Mix }
import ./notebook { FollowUp, Trial }
import ./players {
  ClockLuck, NoLuck, lock_in, look, masthead, next_deal, offers, open_game, open_with,
  play_follow_up, results, saved_book, saved_trials, turn_dials,
}

with test_tabs, Luck = ClockLuck {}

test "two tabs that play at once both keep their batches" with Luck = NoLuck {} {
  set_time_limit(2m)
  first = open_game()
  second = open_game()
  look(first)
  look(second)
  lock_in(second)
  lock_in(first)
  expect saved_trials(first).size == 2 and second.is_visible("Batch 2 of 8")
}

// Both tabs are dealt the same batch, which this returns. The first mixes it well, and the second
// badly.
fn play_in_both(first: BrowserTab, second: BrowserTab) -> Batch {
  dealt = next_deal(first, :central)
  for tab in [first, second] {
    tab.click("Your eye")
    tab.click("Continue Position follow-up")
  }

  wait(5s)
  turn_dials(first, favoring(dealt, :central, 3.0))
  turn_dials(second, Mix { warmth: 100, light: 900 })
  lock_in(first)
  lock_in(second)
  dealt
}

test "two tabs that both play the eighth batch save both guesses, and get one result" {
  set_time_limit(2m)
  book = with_position_begun(7)
  (first, second) = (open_with(book), open_game())
  dealt = play_in_both(first, second)
  saved = saved_book(first)
  expect saved.trials == book.trials and saved.follow_ups.size == 9
  expect saved.follow_ups[8].trial == Trial(dealt, Mix { warmth: 100, light: 900 })
  expect saved.follow_ups.all(
    it => it.follow_up == FollowUp { kind: :central, number: 0, restarts: 0 }
  )
  for tab in [first, second] {
    expect masthead(tab) == "Position follow-up · Batch 8 of 8"
    tab.click("See what pulled your eye")
    expect tab.texts(css(".follow-ups li span"))
      == ["Central beans got about 75% of your weight, and very likely 73% to 77%."]
    expect offers(tab)[2] == "Follow up Position again"
  }
}

test "two tabs that both play the seventh batch get no result until the missing one is played" {
  set_time_limit(2m)
  (first, second) = (open_with(with_position_begun(6)), open_game())
  _ = play_in_both(first, second)
  first.click("Your eye")
  expect saved_book(first).follow_ups.size == 8 and results(first, :central) == []
  play_follow_up(second, "Rake the next batch", :central, 3.0)
  expect results(first, :central) == ["A clear pull"]
}

test "a batch that's in play when another tab starts over is saved, but brings nothing back" {
  set_time_limit(2m)
  (first, second) = (open_with(with_position_begun(7)), open_game())
  first.click("Your eye")
  look(first, "Continue Position follow-up")
  for button in ["Your eye", "Start over", "Forget them"] { second.click(button) }
  lock_in(first)
  saved = saved_book(first)
  expect saved.trials == [] and saved.follow_ups.size == 1
  expect follow_up.counted(saved, follow_up.due(saved, :central)) == []
  look(first, "Back to the harvest")
  expect masthead(first) == "Batch 1 of 8"
}
