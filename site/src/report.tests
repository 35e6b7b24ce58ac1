import test_tabs { css }
import ./batch
import ./eyes { favoring, harvest }
import ./luck { Luck }
import ./players { NoLuck, lock_in, look, open_game, open_with, turn_dials }
import ./recipe { Recipe }

with test_tabs, Luck = NoLuck {}

test "a player who favors large beans is told so, but only after a whole harvest" {
  set_time_limit(3m)
  tab = open_game()
  for played, recipe in Recipe.all {
    tab.click("Your eye")
    expect tab.texts(css("h2")) == ["Too soon to blame any bean"]
      and tab.count(css(".verdict")) == 0
    expect tab.has_text(css(".lead"), "Play {8 - played} more batch")
    look(tab, "Rake another batch")
    expect tab.is_disabled("Your eye") and tab.is_visible("Batch {played + 1} of 8")
    turn_dials(tab, favoring(batch.deal(recipe, 0), :large, 4.0))
    lock_in(tab)
  }

  expect tab.is_visible("Batch 8 of 8") and tab.count(css(".pip.filled")) == 8
  tab.click("See what pulled your eye")
  expect tab.texts(css("h2")) == ["Large beans pull your eye"]
  expect tab.texts(css(".verdict")) == ["A clear pull", "Even", "Even", "Even"]
  tab.click("Back to the patio")
  expect tab.count(css("#outcome")) == 1
  look(tab, "Rake the next batch")
  expect tab.is_visible("Harvest 2 · Batch 1 of 8") and tab.count(css(".pip.filled")) == 0
}

// Counting the central beans a quarter as much leaves the outer ones 80% of the weight.
test "the sentence, the gauge and the scales all show a saved pull" {
  tab = open_with(harvest(1, dealt => favoring(dealt, :central, 0.25)))
  tab.click("Your eye")
  expect tab.texts(css("h2")) == ["Outer beans pull your eye"]
  expect tab.texts(css("#card-central p"))
    == ["Outer beans got about 80% of your weight, and very likely 78% to 82%."]

  gauge = tab.bounding_box(css("#card-central .gauge"))
  range = tab.bounding_box(css("#card-central .range"))
  dot = tab.bounding_box(css("#card-central .estimate"))
  expect ((range.x - gauge.x) / gauge.width).is_near(0.18, 0.002)
  expect (range.width / gauge.width).is_near(0.04, 0.002)
  expect ((dot.x + dot.width / 2.0 - gauge.x) / gauge.width).is_near(0.2, 0.002)

  [outer, central] = tab.bounding_boxes(css("#card-central .tile")) else panic("not two pans")
  expect outer.y > central.y + 20.0
}

test "each card has its trait on the right, in its scales and under its gauge" {
  tab = open_game()
  tab.click("Your eye")
  expect tab.texts(css(".ends span:last-child")) == ["Large", "Dark", "Central", "Clustered"]
  beans = tab.bounding_boxes(css("#card-large ellipse"))
  (small, large) = (beans[0], beans[beans.size - 1])
  expect small.x < large.x and small.width < large.width
}
