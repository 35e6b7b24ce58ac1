import test_tabs { css, wait }
import ./batch
import ./players { NoLuck, color_of, opaque, open_game }
import ./pose

with test_tabs, Luck = NoLuck {}

test "every bean shows its own color during the look, and none does afterward" {
  set_time_limit(2m)
  beans = batch.deal(:bourbon, 0).beans.map(pose.at_rest)
  tab = open_game()
  tab.resize(1800, 1200)
  tab.click("Rake the first batch")
  wait(2s)
  for bean in beans { expect color_of(tab, bean) == opaque(bean.shade) }

  wait(3s)
  for bean in beans {
    color = color_of(tab, bean)
    expect color.r == color.g and color.g == color.b
  }
}
