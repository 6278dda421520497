import test_tabs { css, open_tab, wait }
import ./testing/pixels { cloud_at, outline }
import ./testing/steps { open_page, open_still, wait_for_paint }

with test_tabs

test "the hour colors the sky and the land" {
  tab = open_tab("/")
  wait(100ms)
  expect tab.texts(css(".hour p > *")) == ["5:45 pm", "Afternoon"]
  expect tab.color_at(css("#backdrop"), 500.0, 5.0).b > 160
  expect tab.color_at(css("#backdrop"), 250.0, 640.0).g > 60
  expect tab.color_at(css("#foreground"), 20.0, 720.0).g > 55
  tab.type("Hour", "60")
  wait(100ms)
  expect tab.texts(css(".hour p > *")) == ["1:00 am", "Moonlight"]
  expect tab.color_at(css("#backdrop"), 500.0, 5.0).b < 40
  expect tab.color_at(css("#backdrop"), 250.0, 640.0).g < 50
  expect tab.color_at(css("#foreground"), 20.0, 720.0).g < 40
}

test "the page opens on a tower of cloud, and a preset grows another" {
  set_time_limit(2m)
  tab = open_still()
  expect cloud_at(tab, 0.45, 0.5) == 255 and cloud_at(tab, 0.02, 0.02) == 0
  storm = outline(tab)
  tab.click("Fair puffs")
  wait_for_paint(tab)
  expect tab.texts(css(".presets [aria-pressed=true]")) == ["Fair puffs"]
  expect outline(tab) != storm
}

test "the hour recolors the cloud, and leaves its outline exactly as it was" {
  set_time_limit(2m)
  tab = open_still()
  (before, by_day) = (outline(tab), tab.color_at(css("#cloud"), 420.0, 400.0))
  tab.type("Hour", "1210")
  wait_for_paint(tab)
  expect outline(tab) == before
  expect tab.color_at(css("#cloud"), 420.0, 400.0).r < by_day.r - 40
}

test "a change that's taken back while it's being painted leaves the first picture" {
  set_time_limit(2m)
  tab = open_still()
  before = outline(tab)
  tab.click("Fair puffs")
  wait(60ms)
  tab.click("Thunderhead")
  wait_for_paint(tab)
  expect outline(tab) == before
}

test "on a phone the painting stays in view while the controls are used" {
  tab = open_page()
  (width, height) = each((360, 740), (740, 360))
  tab.resize(width, height)
  tab.click("New bubbles")
  wait_for_paint(tab)
  frame = tab.bounding_box(css(".picture"))
  expect frame.y == 0.0 and frame.width >= 360.0 and frame.height > 250.0
  expect cloud_at(tab, 0.45, 0.6) == 255
  expect not tab.overflows_horizontally(css("html, .desk"))
}

test "in a short window, tabbing to the humidity brings it out from behind the buttons" {
  tab = open_page()
  tab.resize(1280, 560)
  tab.press_in("Wind at 16 km", "tab")
  expect tab.is_focused("Humidity")
  expect not tab.bounding_box(css("#humidity")).overlaps(tab.bounding_box(css(".tools")))
}

test "each control is in sight when Tab reaches it, at any height of window" {
  set_time_limit(3m)
  tab = open_page()
  for height in 300..=620 by 40 {
    tab.resize(700, height)
    tab.press_in("Hour", "tab")
    buttons = tab.bounding_box(css(".tools"))
    while not tab.is_focused("New bubbles") {
      control = tab.bounding_box(css(":focus"))
      expect 0.0 <= control.y + control.height / 2.0 <= buttons.y
      tab.press("tab")
    }
  }
}

test "the page survives being used at random" {
  set_time_limit(3m)
  tab = open_page()
  tab.resize(700, 500)
  tab.set_frame_rate(4)
  tab.run_random_steps(30)
}
