// Helpers that play the page, and read its canvas.
import json
import test_tabs { BrowserTab, TestColor, css, open_blank_tab, open_tab, wait }
import ./batch { Batch }
import ./eyes { favoring }
import ./follow_up
import ./luck { Luck }
import ./mix { Mix }
import ./notebook { Notebook, Trial }
import ./pose { Pose }
import ./shade { Shade }
import ./traits { Trait }

// Every draw comes out as 0, so a test can deal the same batch that the page does.
pub data NoLuck {}

pub NoLuck is Luck {
  fn draw(self) -> Size { 0 }
}

// A draw is the time in seconds, so a test can know it, but each batch gets another.
pub data ClockLuck {}

pub ClockLuck is Luck {
  fn draw(self) -> Size { Clock.now().ms() / 1000 }
}

pub fn open_game() -> BrowserTab {
  tab = open_tab("/")
  tab.set_frame_rate(5)
  tab
}

// The color of a bean on the canvas, read between its crease and its rim.
pub fn color_of(tab: BrowserTab, bean: Pose) -> TestColor {
  scale = tab.bounding_box(css("#patio")).width / 1000.0
  aside = bean.radius * 0.35
  x = (bean.x - aside * bean.angle.sin()) * scale
  y = (bean.y + aside * bean.angle.cos()) * scale
  tab.color_at(css("#patio"), x, y)
}

pub fn opaque(shade: Shade) -> TestColor {
  color = shade.color()
  TestColor { r: color.red(), g: color.green(), b: color.blue(), a: 255 }
}

pub fn is_in_window(tab: BrowserTab, selector: Str, height: Int) -> Bool {
  box = tab.bounding_box(css(selector))
  box.y > -1.0 and box.y + box.height < F64(height) + 1.0
}

// Starts a batch by pressing `button`, and waits for the look to end.
pub fn look(tab: BrowserTab, button: Str = "Rake the first batch") {
  tab.click(button)
  wait(5s)
}

pub fn turn_dials(tab: BrowserTab, to: Mix) {
  tab.type("Green to Brown", "{(to.warmth + 5) / 10 * 10}")
  tab.type("Dark to Pale", "{(to.light + 5) / 10 * 10}")
}

pub fn lock_in(tab: BrowserTab) {
  tab.click("That's the average")
  wait(3s)
}

pub fn saved_book(tab: BrowserTab) -> Notebook {
  text = tab.stored(:local, "average-bean") else return Notebook()
  json.try_decode<Notebook>(text) else panic("the notebook can't be read")
}

pub fn saved_trials(tab: BrowserTab) -> List<Trial> { saved_book(tab).trials }

// Opens the page as someone who has played before.
pub fn open_with(book: Notebook) -> BrowserTab { open_with_text(json.encode(book)) }

pub fn open_report(book: Notebook) -> BrowserTab {
  tab = open_with(book)
  tab.click("Your eye")
  tab
}

pub fn open_with_text(saved: Str) -> BrowserTab {
  tab = open_blank_tab()
  tab.store(:local, "average-bean", saved)
  tab.visit("/")
  tab.set_frame_rate(5)
  tab
}

pub fn masthead(tab: BrowserTab) -> Text { tab.texts(css(".count"))[0] }

pub fn offers(tab: BrowserTab) -> List<Text> { tab.texts(css("article button")) }

pub fn results(tab: BrowserTab, kind: Trait) -> List<Text> {
  tab.texts(css("#card-{kind.name} li b"))
}

// The batch that the page would deal now, for a follow-up of this kind.
pub fn next_deal(tab: BrowserTab, kind: Trait) -> Batch {
  (book, draw) = (saved_book(tab), Luck.draw())
  batch.deal(follow_up.next_recipe(book, follow_up.due(book, kind), draw), draw, focus: kind)
}

// Plays a follow-up's batch, with an eye that counts its kind `times` over.
pub fn play_follow_up(tab: BrowserTab, button: Str, kind: Trait, times: F64) {
  dealt = next_deal(tab, kind)
  look(tab, button)
  turn_dials(tab, favoring(dealt, kind, times))
  lock_in(tab)
}
