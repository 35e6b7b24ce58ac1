import test_tabs { BrowserTab, css, wait }
import ./batch
import ./eyes { add_all, fair, harvest, steady_follow_up }
import ./mix { Mix }
import ./notebook { Trial }
import ./players {
  ClockLuck, NoLuck, color_of, is_in_window, lock_in, look, opaque, open_game, open_with,
  saved_trials, turn_dials,
}
import ./pose
import ./recipe { Recipe }
import ./wheel

with test_tabs, Luck = NoLuck {}

test "every bean shows its own color during the look, and none does afterward" {
  set_time_limit(2m)
  beans = batch.deal(:bourbon, 0).beans.map(pose.at_rest)
  tab = open_game()
  tab.resize(1800, 1200)
  tab.click("Rake the first batch")
  wait(2s)
  for bean in beans { expect color_of(tab, bean) == opaque(bean.shade) }

  wait(3s)

  for bean in beans {
    color = color_of(tab, bean)
    if bean.distance_from_center() > 260.0 {
      expect color.r == color.g and color.g == color.b
    } else {
      // These have been cleared away, to make room for the player's bean.
      expect color != opaque(bean.shade)
    }
  }
}

// With reduced motion, the look ends with the beans still face up.
test "no bean's color is left on the canvas as mixing begins, or comes back while it goes on" {
  set_time_limit(2m)
  outer = batch.deal(:bourbon, 0).beans
    .map(pose.at_rest)
    .filter(bean => bean.distance_from_center() > 300.0)
  beans = [
    outer.min_by(bean => bean.x.ordered_bits()),
    outer.max_by(bean => bean.x.ordered_bits()),
  ].filter_map(bean => bean)
  tab = open_game()
  tab.resize(1200, 900)
  tab.set_reduced_motion(each(true, false))
  tab.click("Rake the first batch")
  wait(1500ms)
  expect beans.map(bean => color_of(tab, bean)) == beans.map(bean => opaque(bean.shade))
  while not tab.is_visible("Mix the average bean") { wait(100ms) }
  for step in 0..4 {
    if step == 1 { turn_dials(tab, Mix { warmth: 900, light: 200 }) }
    if step == 2 { tab.resize(1300, 1000) }
    if step == 3 { wait(5s) }
    expect beans
      .map(bean => color_of(tab, bean))
      .all(color => color.r == color.g and color.g == color.b)
    expect tab.count(css(".dot, .pip.filled, #outcome")) == 0
  }
}

fn dials(tab: BrowserTab) -> (Text, Text) {
  (tab.value("Green to Brown"), tab.value("Dark to Pale"))
}

fn point_at_pad(tab: BrowserTab, across: F64, down: F64) {
  box = tab.bounding_box(css(".pad"))
  tab.point_at(css(".pad"), box.width * across, box.height * down)
}

test "the pad and the sliders both color the player's bean" {
  set_time_limit(2m)
  tab = open_game()
  look(tab)
  yours = pose.centerpiece(mix.middle.shade(), 150.0)
  expect color_of(tab, yours) == opaque(mix.middle.shade())

  turn_dials(tab, Mix { warmth: 900, light: 200 })
  expect color_of(tab, yours) == opaque(Mix { warmth: 900, light: 200 }.shade())

  point_at_pad(tab, 0.25, 0.25)
  expect dials(tab) == ("900", "200")
  tab.pointer_down()
  expect dials(tab) == ("250", "750")
  point_at_pad(tab, 1.1, 1.1)
  tab.pointer_up()
  point_at_pad(tab, 0.5, 0.5)
  expect dials(tab) == ("1000", "0")
  expect color_of(tab, yours) == opaque(Mix { warmth: 1000, light: 0 }.shade())
}

test "a touch that's interrupted lets go of the pad" {
  set_time_limit(2m)
  tab = open_game()
  look(tab)
  tab.finger_down(css(".pad"), 20.0, 20.0)
  touched = dials(tab)
  expect touched != ("500", "500")
  tab.cancel_touch()
  point_at_pad(tab, 0.9, 0.9)
  expect dials(tab) == touched
}

test "either finger goes on dragging when the other is lifted from the pad" {
  set_time_limit(2m)
  (lifted, kept) = each((1, 2), (2, 1))
  tab = open_game()
  look(tab)
  box = tab.bounding_box(css(".pad"))
  tab.finger_down(css(".pad"), 20.0, 20.0, finger: 1)
  tab.finger_down(css(".pad"), box.width * 0.5, box.height * 0.5, finger: 2)
  tab.finger_up(finger: lifted)
  tab.finger_move(css(".pad"), box.width * 0.75, box.height * 0.75, finger: kept)
  expect dials(tab) == ("750", "250")
}

test "a guess is saved once, and the next batch starts with a fresh bean" {
  set_time_limit(2m)
  tab = open_game()
  look(tab)
  turn_dials(tab, Mix { warmth: 300, light: 700 })
  lock_in(tab)
  expect saved_trials(tab).map(trial => trial.guess) == [Mix { warmth: 300, light: 700 }]
  look(tab, "Rake the next batch")
  expect dials(tab) == ("500", "500")
  expect saved_trials(tab).size == 1
}

test "the beans sort themselves around the true average, which is beside the guess" {
  set_time_limit(2m)
  dealt = batch.deal(:bourbon, 0)
  guess = Mix { warmth: 200, light: 300 }
  tab = open_game()
  tab.resize(1800, 1200)
  look(tab)
  turn_dials(tab, guess)
  lock_in(tab)

  // An upright bean is read on its left, and one that's upside down on its right.
  hub = pose.centerpiece(dealt.average, 105.0)
  expect color_of(tab, hub) == opaque(dealt.average)
  expect color_of(tab, pose.Pose { ..hub, angle: -hub.angle }) == opaque(guess.shade())
  expect tab.bounding_box(css("span", text: "True")).x
    < tab.bounding_box(css("span", text: "Yours")).x

  expect tab.texts(css(".corner.top")) == ["Paler, greener", "Paler, browner"]
  expect tab.texts(css(".corner.left")) == ["Paler, greener", "Darker, greener"]

  for i, seat in wheel.seat_beans(dealt) {
    bean = pose.Pose {
      ..pose.at_rest(dealt.beans[i]),
      x: seat.x(),
      y: seat.y(),
      angle: -seat.angle,
    }

    expect color_of(tab, bean) == opaque(bean.shade)
  }
}

test "a whole batch can be played from the keyboard, and holding Enter skips nothing" {
  set_time_limit(2m)
  tab = open_game()
  tab.key_down("enter")
  wait(5s)
  tab.key_repeat("enter")
  tab.key_up("enter")
  tab.press("right")
  tab.press("tab")
  tab.press("down")
  expect dials(tab) == ("510", "490")

  tab.key_down("enter")
  wait(1s)
  tab.key_repeat("enter")
  tab.key_up("enter")
  expect saved_trials(tab).map(trial => trial.guess) == [Mix { warmth: 510, light: 490 }]
  expect tab.is_focused("Rake the next batch")
}

test "a double press saves one guess, and doesn't skip the answer" {
  set_time_limit(2m)
  tab = open_game()
  look(tab)
  tab.press("enter")
  tab.press("enter")
  expect tab.is_disabled("Rake the next batch") and saved_trials(tab).size == 1
}

test "the next batch's button doesn't take the focus from one that the player has moved to" {
  set_time_limit(2m)
  button = each("Large", "All", "Clustered", "Your eye")
  tab = open_game()
  look(tab)
  tab.press("enter")
  tab.focus(button)
  wait(1s)
  expect tab.is_focused(button) and tab.is_enabled("Rake the next batch")
}

test "however a guess is locked in, and whatever follows, each batch is saved once" {
  set_time_limit(3m)
  tab = open_game()
  for played, guess in [Mix { warmth: 300, light: 700 }, Mix { warmth: 800, light: 100 }] {
    tab.click(if played == 0 { "Rake the first batch" } else { "Rake the next batch" })
    tab.press("enter")
    wait(5s)
    expect saved_trials(tab).size == played
    turn_dials(tab, guess)
    if played == 0 {
      tab.double_click("That's the average")
    } else {
      tab.press_in("That's the average", "enter")
    }

    wait(1s)
    for button in ["Large", "All", "Your eye", "Back to the patio"] { tab.click(button) }
    wait(1s)
    expect saved_trials(tab)[played..] == [Trial(batch.deal(Recipe.all[played], 0), guess)]
  }

  tab.reload()
  expect saved_trials(tab).size == 2
}

test "the look waits while the tab is hidden" {
  set_time_limit(2m)
  tab = open_game()
  tab.click("Rake the first batch")
  wait(1s)
  tab.hide()
  wait(1m)
  tab.show()
  wait(1s)
  expect tab.is_visible("Take in all of them")
  wait(3s)
  expect tab.is_visible("Mix the average bean")
}

test "the whole patio is in the window during a look, on screens of every shape" {
  set_time_limit(3m)
  (width, height) = each((320, 520), (390, 800), (667, 320), (740, 260), (820, 1180), (1366, 650))
  tab = open_game()
  tab.resize(width, height)
  look(tab)
  expect not tab.overflows_horizontally(css("html"))
  lock_in(tab)
  tab.click("Clustered")
  expect not tab.overflows_horizontally(css("html"))

  tab.click("Rake the next batch")
  wait(1s)
  box = tab.bounding_box(css("#patio"))
  expect box.x >= 0.0 and box.x + box.width <= F64(width)
  expect box.y > -1.0 and box.y + box.height < F64(height) + 1.0

  wait(4s)
  lock_in(tab)
  tab.click("Your eye")
  expect not tab.overflows_horizontally(css("html"))
}

test "the patio and all the controls are in the window while mixing, on a phone held sideways" {
  set_time_limit(3m)
  (width, height) = each((667, 320), (740, 260), (844, 390))
  tab = open_game()
  tab.resize(width, height)
  for button in ["Rake the first batch", "Rake the next batch"] {
    look(tab, button)
    for part in ["#patio", ".slider:nth-of-type(2)", ".slider:nth-of-type(3)", ".mixer .go"] {
      expect is_in_window(tab, part, height)
    }

    // From this height up, the page hasn't even had to scroll by itself.
    if height >= 320 { expect is_in_window(tab, ".masthead", height) }
    lock_in(tab)
  }
}

test "the sorted beans and the points are both in the window once a guess is in" {
  set_time_limit(3m)
  (width, height) = each((320, 520), (375, 553), (390, 800), (740, 260), (844, 290), (1366, 650))
  tab = open_game()
  tab.resize(width, height)
  look(tab)
  lock_in(tab)
  expect is_in_window(tab, "#patio", height) and is_in_window(tab, "#outcome h2", height)
  expect is_in_window(tab, "#outcome .uncounted", height)
}

test "a follow-up fits screens of every shape" with Luck = ClockLuck {} {
  set_time_limit(3m)
  (width, height) = each((320, 520), (620, 400), (667, 320), (820, 600), (1366, 650))
  var book = harvest(1, fair)
  add_all(
    edit book,
    :clustered,
    steady_follow_up(:clustered, 3.0) + steady_follow_up(:clustered, 1.0)[..2],
  )
  tab = open_with(book)
  tab.resize(width, height)
  tab.click("Your eye")
  expect not tab.overflows_horizontally(css("html"))
  tab.click("Continue Crowding follow-up")
  wait(1s)
  expect not tab.overflows_horizontally(css("html")) and is_in_window(tab, "#patio", height)

  // A small phone that's upright scrolls down to the sliders, as it does in a harvest.
  wait(4s)
  if width > height {
    expect is_in_window(tab, "#patio", height) and is_in_window(tab, ".mixer", height)
  }

  lock_in(tab)
  expect is_in_window(tab, "#patio", height) and is_in_window(tab, "#outcome h2", height)
}

test "the patio is never larger than the window" {
  set_time_limit(2m)
  tab = open_game()
  for width in [280, 600, 620, 740, 1100, 2400] {
    for height in [180, 240, 280, 400, 700, 1400] {
      tab.resize(width, height)
      box = tab.bounding_box(css("#patio"))
      expect box.width <= F64(width) and box.height <= F64(height)
    }
  }
}

test "with reduced motion, the beans are shown and sorted without any sweep or flight" {
  set_time_limit(2m)
  last = batch.deal(:bourbon, 0).beans
      .filter(bean => bean.spot.radius > 15)
      .max_by(bean => bean.spot.x)
    else panic("no beans")

  tab = open_game()
  tab.set_reduced_motion(true)
  tab.click("Rake the first batch")
  wait(200ms)
  expect color_of(tab, pose.at_rest(last)) == opaque(last.shade)
  wait(2400ms)
  tab.click("That's the average")
  expect tab.count(css(".labels")) == 1
}

test "random use never breaks the page" {
  set_time_limit(2m)
  open_game().run_random_steps(40)
}

test "Enter still locks in a guess after the pad has been pressed" {
  set_time_limit(2m)
  tab = open_game()
  look(tab)
  tab.click(css(".pad"))
  tab.press("enter")
  expect saved_trials(tab).size == 1
}

// The proof that beans don't overlap is about their circles, so each has to be painted inside its
// own.
test "a bean is painted where it lies, and no larger than its spot" {
  set_time_limit(2m)
  tab = open_game()
  tab.click("Rake the first batch")
  wait(2s)
  scale = tab.bounding_box(css("#patio")).width / 1000.0
  for bean in batch.deal(:bourbon, 0).beans.filter(bean => not bean.spot.is_in_heap)[60..68] {
    angle = pose.at_rest(bean).angle + 0.4
    for (reach, is_inside) in [(0.6, true), (1.15, false)] {
      distance = F64(bean.spot.radius) * reach
      x = (F64(bean.spot.x) + distance * angle.cos()) * scale
      y = (F64(bean.spot.y) + distance * angle.sin()) * scale
      color = tab.color_at(css("#patio"), x, y)
      expect (color.g - color.b > 12) == is_inside
    }
  }
}

test "the pad shows the color that pressing it gives" {
  set_time_limit(2m)
  tab = open_game()
  look(tab)
  box = tab.bounding_box(css(".pad"))

  // This is the middle of one of the pad's cells, near its brown corner.
  shown = tab.color_at(css(".pad canvas"), box.width * 35.5 / 40.0, box.height * 34.5 / 40.0)
  expect shown == opaque(Mix { warmth: 888, light: 137 }.shade())
}
