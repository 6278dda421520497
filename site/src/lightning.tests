// When the page shows lightning.
import test_tabs { becomes_true, css }
import ./testing/steps { open_page, wait_for_paint }

with test_tabs

test "a storm flashes after dark, unless the person has asked for less motion" {
  tab = open_page()
  tab.type("Hour", "0")
  wait_for_paint(tab)
  expect not becomes_true(10s, () => tab.count(css(".striking")) == 1)
  tab.set_reduced_motion(false)
  expect becomes_true(10s, () => tab.count(css(".striking")) == 1)
}

test "there's no lightning by day, or from a cloud that isn't a storm" {
  set_time_limit(2m)
  (preset, time) = each(("Thunderhead", "720"), ("Towers", "0"), ("Under a lid", "0"))
  tab = open_page()
  tab.click(preset)
  tab.type("Hour", time)
  wait_for_paint(tab)
  tab.set_reduced_motion(false)
  expect not becomes_true(10s, () => tab.count(css(".striking")) == 1)
}
