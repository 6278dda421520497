// How scrolling the controls gets on with using them.
import random
import test_tabs { BrowserTab, css, open_blank_tab, wait }
import ./plot { Point }
import ./testing/dots { shifted }
import ./testing/pointer { chart, finger_on, humidities, middle_of, mouse_on, whole_window }
import ./testing/skies { stormy_day }
import ./testing/steps { open_page }

with test_tabs

fn scroll_to_foot(tab: BrowserTab) {
  tab.scroll_by(css(".desk"), 0.0, 5000.0)
  wait(100ms)
}

fn dot_of(label: Str) -> Text { css("[aria-label='{label}'] circle:not(.halo)") }

// Presses the middle of a dot, and gives that point of the window.
fn take_hold(tab: BrowserTab, label: Str) -> Point {
  // Hovering scrolls it into view.
  tab.hover(dot_of(label))
  dot = middle_of(tab, dot_of(label))
  mouse_on(tab, whole_window).press(dot)
  dot
}

// Gives the humidities after a dot has been dragged 50 pixels left, a pixel at a time.
fn after_drag(tab: BrowserTab, label: Str, rise: F64 = 0.0) -> Text {
  dot = take_hold(tab, label)
  frame = tab.bounding_box(chart)
  for step in 1..=50 {
    along = F64(step)
    mouse_on(tab, whole_window).move_to(shifted(dot, right: -along, down: -rise * along / 50.0))
    expect tab.bounding_box(chart) == frame
  }

  tab.pointer_up()
  humidities(tab)
}

test "a level drag that takes layers out of the caption stays with its dot, scrolled or not" {
  set_time_limit(3m)
  (width, height, is_scrolled) =
    each((1280, 720, false), (1280, 720, true), (1366, 650, true), (1440, 700, true))
  tab = open_page(address: "/?sky={stormy_day}_90_100_90_55_55_55_55_55")
  tab.resize(width, height)
  if is_scrolled { scroll_to_foot(tab) }
  expect after_drag(tab, "Humidity at 4 km") == "55 90 51 90 55 55 55 55 55"
}

test "so does a drag that drifts upward" {
  set_time_limit(2m)
  tab = open_page(address: "/?sky={stormy_day}_55_55_96_55_55_55_55_55")
  tab.resize(1280, 720)
  if each(false, true) { scroll_to_foot(tab) }
  expect after_drag(tab, "Humidity at 6 km", rise: 12.0) == "55 55 55 47 55 55 55 55 55"
}

// The values of all 27 dots and arrows but one.
fn all_but(tab: BrowserTab, label: Str) -> List<Text> {
  tab.texts(css(".handle:not([aria-label='{label}']) text"))
}

// Takes a dot to the far left, the far right and back, and gives the address at each stop.
fn swing(tab: BrowserTab, label: Str) -> List<Text> {
  others = all_but(tab, label)
  dot = take_hold(tab, label)
  frame = tab.bounding_box(chart)
  addresses = [-100.0, 25.0, -15.0].map(across => {
    mouse_on(tab, whole_window).move_to(shifted(dot, right: across))
    expect tab.bounding_box(chart) == frame and all_but(tab, label) == others
    tab.address()
  })

  // If it jumped now, the second half of a double click would land on another dot.
  tab.pointer_up()
  expect tab.bounding_box(chart) == frame and addresses[0] != addresses[1]
  addresses
}

test "in any window and any sky, a drag leaves the chart still, and does the same when scrolled" {
  set_time_limit(6m)
  (width, height) = each((1280, 720), (1000, 560), (1920, 900), (700, 1100), (390, 844))
  var dice = random.new(width)
  tab = open_page()
  tab.resize(width, height)
  for curve in ["Humidity", "Humidity", "Temperature"] {
    // Layers come and go with almost any of these dots.
    wetness = List.filled_by(8, _ => "_{[40, 90, 96, 100][dice.below(4)]}").join("")
    label = "{curve} at {2 * dice.below(5)} km"
    tab.visit("/?sky={stormy_day}{wetness}")
    unscrolled = swing(tab, label)
    tab.press("ctrl+z")
    scroll_to_foot(tab)
    expect swing(tab, label) == unscrolled
  }
}

test "nothing scrolls the chart from under a dot that's held, until it's let go" {
  set_time_limit(2m)
  tab = open_page()
  tab.resize(1280, 500)
  dot = take_hold(tab, "Humidity at 16 km")
  frame = tab.bounding_box(chart)
  others = all_but(tab, "Humidity at 16 km")
  match each("wheel", "end", "space", "tab") {
    "wheel" => tab.scroll_by(dot_of("Humidity at 16 km"), 0.0, 100.0)
    key => tab.press(key)
  }

  wait(500ms)
  mouse_on(tab, whole_window).move_to(shifted(dot, right: -15.0))
  expect tab.bounding_box(chart) == frame and all_but(tab, "Humidity at 16 km") == others
  tab.pointer_up()
  scroll_to_foot(tab)
  expect tab.bounding_box(chart).y < frame.y - 100.0
}

test "the chart stays still too if the window has been made taller since the last scroll" {
  set_time_limit(2m)
  tab = open_page(address: "/?sky={stormy_day}_90_100_90_55_55_55_55_55")
  tab.resize(1280, 620)
  tab.scroll_by(css(".desk"), 0.0, 50.0)
  wait(100ms)
  tab.resize(1280, 720)
  _ = swing(tab, "Humidity at 4 km")
}

test "the gap that a shorter caption leaves is gone once the controls are scrolled back" {
  set_time_limit(2m)
  tab = open_page(address: "/?sky={stormy_day}_90_100_90_55_55_55_55_55")
  tab.resize(1280, 720)
  scroll_to_foot(tab)
  layered = tab.bounding_box(css(".controls")).height
  tab.click("Thunderhead")
  expect tab.bounding_box(css(".controls")).height > layered - 1.0
  tab.scroll_by(css(".desk"), 0.0, -5000.0)
  wait(100ms)
  expect tab.bounding_box(css(".controls")).height < layered - 40.0
}

const slider = css("#humidity")

fn open_on_phone() -> BrowserTab {
  tab = open_blank_tab()
  tab.add_touch_screen()
  tab.set_reduced_motion(true)
  tab.resize(390, 844)
  tab.visit("/?sky={stormy_day}")
  scroll_to_foot(tab)
  tab
}

test "a swipe down from the Humidity slider scrolls, and leaves the storm" {
  set_time_limit(2m)
  tab = open_on_phone()
  before = tab.bounding_box(slider)
  start = Point { x: 25.0, y: before.height / 2.0 }
  finger_on(tab, slider).drag([start, shifted(start, down: 120.0)])
  expect tab.bounding_box(slider).y > before.y + 80.0
  expect tab.value("Humidity") == "55" and tab.texts(css(".moisture span")) == ["55%"]
  expect tab.texts(css("h2")) == ["Cumulonimbus incus"] and tab.is_disabled("Undo")
}

test "a tap on the slider or a sideways drag sets it, and is one step to undo" {
  set_time_limit(2m)
  tab = open_on_phone()
  track = tab.bounding_box(slider)
  (from, to, percent) =
    each<(F64, F64?, Text)>((track.width - 2.0, none, "90"), (track.width * 45.0 / 80.0, 0.0, "10"))
  finger = finger_on(tab, slider)
  finger.press(Point { x: from, y: track.height / 2.0 })
  if to is some(x) {
    finger.move_to(Point { x, y: track.height / 2.0 })
    expect tab.texts(css(".moisture span")) == ["{percent}%"]
  }

  finger.lift()
  expect tab.value("Humidity") == percent and tab.texts(css(".moisture span")) == ["{percent}%"]
  tab.tap("Undo")
  expect tab.value("Humidity") == "55" and tab.is_disabled("Undo")
}

test "a swipe that scrolls never changes the sky, Undo or Redo, wherever it starts" {
  set_time_limit(6m)
  tab = open_on_phone()
  for button in ["Towers", "Gray day", "Undo"] { tab.click(button) }
  (sky, finger) = (tab.address(), finger_on(tab, whole_window))
  var dice = random.new(3)
  target = each(".presets", ".chart", ".moisture", "#humidity", ".caption", ".tools")
  for slant in [0.0, 0.4, -0.8, 1.0, -1.0] {
    tab.hover(css(target))
    area = tab.bounding_box(css(target))
    x = (area.x + area.width * (0.1 + 0.8 * dice.float())).round()

    // The finger has to stay on the screen.
    y = min((area.y + area.height * (0.2 + 0.6 * dice.float())).round(), 803.0)
    down = if target is ".presets" | ".chart" { -40.0 } else { 40.0 }

    // It mustn't change for a moment either, as that would cut short a cloud's growth.
    finger.press(Point { x, y })
    for share in [0.1, 1.0] {
      expect tab.address() == sky
      finger.move_to(Point { x: x + slant * down * share, y: y + down * share })
    }

    finger.lift()
    expect tab.bounding_box(css(target)).y != area.y
    expect tab.address() == sky and tab.value("Humidity") == "58"
  }

  tab.click("Redo")
  expect tab.texts(css("h2")) == ["Stratus"] and tab.is_disabled("Redo")
  for _ in 0..2 { tab.click("Undo") }
  expect tab.texts(css("h2")) == ["Cumulonimbus incus"] and tab.is_disabled("Undo")
}

test "a slide that's interrupted is taken back, and the keys still work the slider" {
  set_time_limit(2m)
  tab = open_on_phone()
  finger_on(tab, slider).pull([Point { x: 25.0, y: 8.0 }, Point { x: 60.0, y: 8.0 }])
  expect tab.value("Humidity") != "55"
  tab.cancel_touch()
  expect tab.value("Humidity") == "55" and tab.is_disabled("Undo")
  tab.press_in("Humidity", "right")
  expect tab.texts(css(".moisture span")) == ["56%"]
}

test "a mouse drags the slider's knob, even once it has strayed off the slider" {
  tab = open_page()
  track = tab.bounding_box(slider)
  knob = Point { x: track.width * 45.0 / 80.0, y: track.height / 2.0 }
  mouse_on(tab, slider).drag([knob, Point { x: 60.0, y: 60.0 }, Point { x: -20.0, y: 60.0 }])
  expect tab.value("Humidity") == "10"
  tab.click("Undo")
  expect tab.value("Humidity") == "55" and tab.is_disabled("Undo")
}
