// How scrolling the controls gets on with using them.
import test_tabs { BrowserTab, css, wait }
import ./helpers { open_page, stormy_day }

with test_tabs

const chart = css(".chart")

fn humidities(tab: BrowserTab) -> Text { tab.texts(css(".humidity text")).join(" ") }

fn scroll_to_foot(tab: BrowserTab) {
  tab.scroll_by(css(".desk"), 0.0, 5000.0)
  wait(100ms)
}

fn dot_of(label: Str) -> Text { css("[aria-label='{label}'] circle:not(.halo)") }

// Moves the pointer to a point of the window. The painting is at its corner, and never scrolls.
fn move_to(tab: BrowserTab, x: F64, y: F64) { tab.point_at(css(".easel"), x, y) }

// Presses the middle of a dot, and gives that point of the window.
fn take_hold(tab: BrowserTab, label: Str) -> (F64, F64) {
  dot = tab.bounding_box(dot_of(label))
  tab.hover(dot_of(label))
  tab.pointer_down()
  (dot.x + dot.width / 2.0, dot.y + dot.height / 2.0)
}

// Gives the humidities after a dot has been dragged 50 pixels left, a pixel at a time.
fn after_drag(tab: BrowserTab, label: Str, rise: F64 = 0.0) -> Text {
  (x, y) = take_hold(tab, label)
  frame = tab.bounding_box(chart)
  for step in 1..=50 {
    move_to(tab, x - F64(step), y - rise * F64(step) / 50.0)
    expect tab.bounding_box(chart) == frame
  }

  tab.pointer_up()
  humidities(tab)
}

test "a level drag that takes layers out of the caption stays with its dot, scrolled or not" {
  set_time_limit(3m)
  (width, height, is_scrolled) =
    each((1280, 720, false), (1280, 720, true), (1366, 650, true), (1440, 700, true))
  tab = open_page(address: "/?sky={stormy_day}_90_100_90_55_55_55_55_55")
  tab.resize(width, height)
  if is_scrolled { scroll_to_foot(tab) }
  expect after_drag(tab, "Humidity at 4 km") == "55 90 51 90 55 55 55 55 55"
}

test "so does a drag that drifts upward" {
  set_time_limit(2m)
  tab = open_page(address: "/?sky={stormy_day}_55_55_96_55_55_55_55_55")
  tab.resize(1280, 720)
  if each(false, true) { scroll_to_foot(tab) }
  expect after_drag(tab, "Humidity at 6 km", rise: 12.0) == "55 55 55 47 55 55 55 55 55"
}
