import test_tabs { css, open_tab, wait }

with test_tabs

const layer = css("#cloud")

test "three seconds into its growth, the storm doesn't hang under its base" {
  set_time_limit(2m)
  tab = open_tab("/")
  wait(3s)

  // The horizon is at row 588.
  rows = List.filled_by(50, i => 530 + i)
  expect rows.last_where(row => tab.color_at(layer, 400.0, F64(row)).a > 200) == 551
}
