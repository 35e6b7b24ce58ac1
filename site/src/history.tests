import test_tabs { css }
import ./batch
import ./eyes { first_batches }
import ./luck { Luck }
import ./mix
import ./notebook { Notebook }
import ./players { NoLuck, lock_in, look, open_game, open_report, open_with, saved_trials }
import ./shade { Shade }

with test_tabs, Luck = NoLuck {}

// Each guess is the middle of the sheet, and its average is this many points darker.
fn missing_by(points: [Int]) -> Notebook {
  sample = Trial(batch.deal(:java, 1), mix.middle)
  guess = mix.middle.shade()
  trials = points.map(miss => {
    Trial { ..sample, average: Shade { ..guess, lightness: guess.lightness - 100 * miss } }
  })

  Notebook(trials)
}

test "the history gives each miss, their mean and the best" {
  book = missing_by([4, 1, 10])
  tab = open_with(book)
  expect tab.is_visible("Batch 4 of 8") and tab.count(css(".pip.filled")) == 3
  tab.click("Your eye")
  expect tab.texts(css(".history li")) == ["4.0", "1.0", "10.0"]
  expect tab.texts(css("#totals")) == ["3 played, 5.0 points off on average, 1.0 at best"]
  expect tab.attribute(css("li:last-child .truth"), "fill") == "{book.trials[2].average.color()}ff"
  expect tab.attribute(css("li:last-child .yours"), "fill") == "{mix.middle.shade().color()}ff"
}

test "a long history lists the latest batches, but counts them all" {
  tab = open_report(missing_by([1] + List.filled(23, 2) + [28]))
  expect tab.texts(css(".history li")) == List<Text>.filled(23, "2.0") + ["28.0"]
  expect tab.texts(css("#totals")) == ["25 played, 3.0 points off on average, 1.0 at best"]
}

test "each listed batch has its number, and the list says so once it has only the latest" {
  (played, first) = each((24, 1), (25, 2))
  tab = open_report(Notebook(first_batches(played)))
  expect tab.count(css(".history li")) == 24
  for place in 0..24 {
    bean = css(".history li:nth-child({place + 1}) [role=img]")
    expect tab.attribute(bean, "aria-label") == "Batch {first + place}"
  }

  key = "Each bean is the true average on the left, and your mix on the right."
  expect tab.texts(css(".history > p"))
    == [if played == 24 { "{key}" } else { "{key} These are your latest 24." }]
}

// The most is near what a browser has room for. No two of the batches are alike.
test "saving a batch adds that one, and leaves every earlier one as it was" {
  set_time_limit(2m)
  count = each(24, 400, 8000)
  sample = Trial(batch.deal(:java, 1), mix.middle)
  earlier = List.filled_by(count, i => {
    Trial { ..sample, guess: mix.Mix { warmth: i % 1000, light: i / 1000 } }
  })

  tab = open_with(Notebook(earlier))
  look(tab, "Rake the next batch")
  lock_in(tab)
  saved = saved_trials(tab)
  expect saved.size == count + 1
  expect saved == earlier + [Trial(batch.deal(:bourbon, 0), mix.middle)]
}

test "starting over asks first" {
  tab = open_report(missing_by([4, 1]))
  tab.click("Start over")
  tab.press("escape")
  expect saved_trials(tab).size == 2
  tab.click("Start over")
  tab.click("Forget them")
  expect saved_trials(tab) == [] and tab.is_visible("Batch 1 of 8")
}

test "a reload keeps the finished batches, and drops a half-mixed one" {
  set_time_limit(2m)
  tab = open_game()
  look(tab)
  lock_in(tab)
  look(tab, "Rake the next batch")
  tab.reload()
  expect saved_trials(tab).size == 1 and tab.is_visible("Batch 2 of 8")
}

data SteadyLuck { always: Size }

SteadyLuck is Luck {
  fn draw(self) -> Size { @always }
}

// The draw of 11 picks the fourth of eight recipes, and then the fifth of the seven that are left.
test "luck picks the beans, and the recipe from among those that are due"
    with Luck = SteadyLuck { always: 11 } {
  set_time_limit(2m)
  tab = open_game()
  for button in ["Rake the first batch", "Rake the next batch"] {
    look(tab, button)
    lock_in(tab)
  }

  expect saved_trials(tab)
    == [Trial(batch.deal(:java, 11), mix.middle), Trial(batch.deal(:mokka, 11), mix.middle)]
}

test "the game goes on if what was saved is damaged, or if nothing more can be saved" {
  set_time_limit(2m)
  tab = open_game()
  tab.store(:local, "average-bean", `{"trials": [{"recipe": "tea"}]}`)
  tab.reload()
  tab.set_storage_full(true)
  look(tab)
  lock_in(tab)
  expect tab.count(css("#outcome")) == 1 and tab.count(css(".pip.filled")) == 1
}
