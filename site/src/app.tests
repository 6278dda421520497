import test_tabs { css, open_tab, wait }

with test_tabs

test "the hour colors the sky" {
  tab = open_tab("/")
  wait(100ms)
  expect tab.texts(css(".hour p > *")) == ["5:45 pm", "Afternoon"]
  expect tab.color_at(css("#sky"), 500.0, 5.0).b > 160
  tab.type("Hour", "60")
  wait(100ms)
  expect tab.texts(css(".hour p > *")) == ["1:00 am", "Moonlight"]
  expect tab.color_at(css("#sky"), 500.0, 5.0).b < 40
}
