import json
import test_tabs { BrowserTab, css }
import ./batch
import ./eyes { harvest }
import ./luck { Luck }
import ./mix
import ./notebook { Trial }
import ./players { NoLuck, lock_in, look, open_game, open_with_text, saved_trials }

with test_tabs, Luck = NoLuck {}

fn is_told(tab: BrowserTab) -> Bool {
  tab.is_visible("Your saved batches couldn't be read, so the game is starting afresh.")
}

fn sound_text() -> Text { json.encode(harvest(1, _ => mix.middle)) }

fn cut_text() -> Text {
  whole = sound_text()
  whole[..whole.size / 2]
}

test "a player whose notebook was cut off is told so, until a new batch is saved" {
  set_time_limit(2m)
  tab = open_with_text(cut_text())
  expect is_told(tab) and tab.is_visible("Batch 1 of 8")
  expect tab.attribute("Rake the first batch", "aria-describedby") == "unreadable"

  // A batch that's abandoned saves nothing.
  look(tab)
  tab.reload()
  other = open_game()
  expect is_told(tab) and is_told(other)

  look(tab)
  lock_in(tab)
  tab.reload()
  expect not is_told(tab) and not is_told(other) and tab.is_visible("Rake the next batch")
  expect saved_trials(tab) == [Trial(batch.deal(:bourbon, 0), mix.middle)]

  start_over(tab)
  tab.reload()
  expect not is_told(tab) and tab.is_visible("Rake the first batch")
}

fn start_over(tab: BrowserTab) {
  for button in ["Your eye", "Start over", "Forget them"] { tab.click(button) }
}

test "a notebook that's damaged in other ways gets the same sentence" {
  set_time_limit(2m)
  damaged: List<Text> = [
    "",
    "null",
    sound_text().replace("bourbon", "tea"),
    sound_text().replace(`"warmth":500`, `"warmth":5000`),
  ]

  expect is_told(open_with_text(each(damaged)))
}

test "nobody is told so on a first visit, with a sound notebook, or after starting over" {
  set_time_limit(2m)
  first = open_game()
  expect not is_told(first) and first.is_visible("Rake the first batch")
  first.close()

  tab = open_with_text(sound_text())
  expect not is_told(tab) and tab.is_visible("Rake the next batch")
  start_over(tab)
  expect not is_told(tab)
  tab.reload()
  expect not is_told(tab) and tab.is_visible("Rake the first batch")
}

test "the sentence is in the window as the page opens, on screens of every shape" {
  set_time_limit(2m)
  (width, height) = each((320, 520), (390, 800), (740, 260), (1366, 650))
  tab = open_with_text(cut_text())
  tab.resize(width, height)
  tab.reload()
  box = tab.bounding_box(css("#unreadable"))
  expect box.y >= 0.0 and box.y + box.height <= F64(height)
}
