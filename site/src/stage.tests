import test_tabs { BrowserTab, css }
import ./luck { Luck }
import ./players { NoLuck, lock_in, look, open_game }

with test_tabs, Luck = NoLuck {}

fn spoken(tab: BrowserTab) -> Text? { tab.attribute(css("#patio[role=img]"), "aria-label") }

test "a screen reader is told what the canvas shows, at each step of a batch" {
  set_time_limit(2m)
  tab = open_game()
  expect spoken(tab) == "A patio of 256 coffee beans in shades of green, straw and brown"
  look(tab)
  expect spoken(tab) == "Your bean, with the batch face down around it"
  lock_in(tab)
  expect spoken(tab)
    == "The beans, sorted around one whose halves are the true average and your mix"
  tab.click("Clustered")
  expect spoken(tab) == "The patio, with only the clustered beans face up"
}
