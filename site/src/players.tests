// Helpers that play the page, and read its canvas.
import test_tabs { BrowserTab, TestColor, css, open_tab, wait }
import ./luck { Luck }
import ./pose { Pose }
import ./shade { Shade }

// Every draw comes out as 0, so a test can deal the same batch that the page does.
pub data NoLuck {}

pub NoLuck is Luck {
  fn draw(self) -> Size { 0 }
}

pub fn open_game() -> BrowserTab {
  tab = open_tab("/")
  tab.set_frame_rate(5)
  tab
}

// The color of a bean on the canvas, read between its crease and its rim.
pub fn color_of(tab: BrowserTab, bean: Pose) -> TestColor {
  scale = tab.bounding_box(css("#patio")).width / 1000.0
  aside = bean.radius * 0.35
  x = (bean.x - aside * bean.angle.sin()) * scale
  y = (bean.y + aside * bean.angle.cos()) * scale
  tab.color_at(css("#patio"), x, y)
}

pub fn opaque(shade: Shade) -> TestColor {
  color = shade.color()
  TestColor { r: color.red(), g: color.green(), b: color.blue(), a: 255 }
}
