// The words that go with the canvas: its description, and the wheel's labels.
import test_tabs { BrowserTab, css }
import ./batch { Batch }
import ./eyes { fair, harvest }
import ./luck { Luck }
import ./mix
import ./players { ClockLuck, NoLuck, lock_in, look, next_deal, offers, open_game, open_with }
import ./traits { Trait }

with test_tabs, Luck = NoLuck {}

fn spoken(tab: BrowserTab) -> Text? { tab.attribute(css("#patio[role=img]"), "aria-label") }

test "a screen reader is told what the canvas shows, at each step of a batch" {
  set_time_limit(2m)
  tab = open_game()
  expect spoken(tab) == "A patio of 256 coffee beans in shades of green, straw and brown"
  look(tab)
  expect spoken(tab) == "Your bean, with the batch face down around it"
  lock_in(tab)
  expect spoken(tab)
    == "The beans, sorted around one whose halves are the true average and your mix"
  tab.click("Clustered")
  expect spoken(tab) == "The patio, with only the clustered beans face up"
}

// This goes by each label's words, and by the quarter of the canvas that it's drawn in.
fn expect_labels_to_fit(tab: BrowserTab, dealt: Batch) {
  (patio, boxes) = (tab.bounding_box(css("#patio")), tab.bounding_boxes(css(".corner")))
  expect boxes.size >= 2
  for i, words in tab.texts(css(".corner")) {
    is_top = boxes[i].y < patio.y + patio.height / 2.0
    is_left = boxes[i].x < patio.x + patio.width / 2.0
    var seated = 0, fitting = 0
    for at, seat in wheel.seat_beans(dealt) {
      if (seat.y() < 500.0) != is_top or (seat.x() < 500.0) != is_left { continue }
      offset = mix.nearest(dealt.beans[at].shade).offset_from(fair(dealt))
      seated += 1
      if (if words.starts_with("Paler") { offset.light > 0 } else { offset.light < 0 })
          and (if words.ends_with("browner") { offset.warmth > 0 } else { offset.warmth < 0 }) {
        fitting += 1
      }
    }

    expect 2 * fitting > seated
  }
}

test "in 20 batches of each kind of follow-up, two labels or more show, and each fits its quarter"
    with Luck = ClockLuck {} {
  set_time_limit(5m)
  kind = each(Trait.all)
  tab = open_with(harvest(1, fair))
  for _ in 0..20 {
    tab.click("Your eye")
    dealt = next_deal(tab, kind)
    look(tab, offers(tab)[Int(kind)])
    lock_in(tab)
    expect_labels_to_fit(tab, dealt)
  }
}
