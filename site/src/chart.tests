import random
import test_tabs { BoundingBox, BrowserTab, css }
import ./testing/dots { dot_at, humidity_dot, shifted, temperature_dot, wind_dot }
import ./testing/pointer {
  chart, finger_on, humidities, middle_of, mouse_on, temperatures, whole_window,
}
import ./testing/skies { cold_noon, gray_day, mackerel_sky, stormy_day, trade_winds, tropical_day }
import ./testing/steps { open_page }

with test_tabs

const stormy = "30° 14° 1° -12° -26° -41° -48° -48° -50°"
const lidded = "30° 14° 15° -12° -26° -41° -48° -48° -50°"

// Takes hold of the point at 4 km, and pulls it to 15 degrees without letting go.
fn pull_out_a_lid(tab: BrowserTab) {
  mouse_on(tab, chart).pull([
    temperature_dot(1, km: 4),
    shifted(temperature_dot(8, km: 4), down: 4.0),
    shifted(temperature_dot(15, km: 4), down: -4.0),
  ])
  expect temperatures(tab) == lidded
}

test "the chart draws the air, the bubble and the condensation height" {
  tab = open_page()
  expect temperatures(tab) == stormy
  expect tab.texts(css(".wind text")).join(" ") == "10 0 10 20 30 45 55 40 25"
  expect tab.attribute(css("polyline.air"), "points")
    == "144.0,344.0 127.2,305.0 118.8,266.0 110.4,227.0 99.2,188.0 85.2,149.0 93.6,110.0 121.6,71.0 144.0,32.0"

  // The bubble starts at 32.4 degrees, and the base is at 1,252 m.
  expect tab.attribute(css("polyline.bubble"), "points")?.starts_with("150.7,344.0 ") == true
  expect tab.attribute(css("polygon.warmer"), "points")?.starts_with("150.7,344.0 ") == true
  expect tab.attribute(css("polygon.cooler"), "points")?.starts_with("144.0,344.0 ") == true
  expect tab.attribute(css("line.base"), "y1") == "319.586"
}

test "a whole drag is one step to undo and redo" {
  tab = open_page()
  pull_out_a_lid(tab)
  tab.pointer_up()
  mouse_on(tab, chart).move_to(temperature_dot(-17, km: 4))
  expect temperatures(tab) == lidded
  tab.click("Undo")
  expect temperatures(tab) == stormy and tab.is_disabled("Undo")
  tab.press("ctrl+shift+z")
  expect temperatures(tab) == lidded and tab.is_disabled("Redo")
}

test "Escape or Undo in the middle of a drag puts the point back, and lets go of it" {
  tab = open_page()
  pull_out_a_lid(tab)
  tab.press(each("escape", "ctrl+z"))
  mouse_on(tab, chart).move_to(temperature_dot(19, km: 4))
  tab.pointer_up()
  expect temperatures(tab) == stormy and tab.is_disabled("Undo")
}

test "a second finger is ignored, and an interrupted touch changes nothing" {
  tab = open_page()
  finger_on(tab, chart).pull([temperature_dot(1, km: 4), temperature_dot(15, km: 4)])
  finger_on(tab, chart, number: 2).click(temperature_dot(-68, km: 12))
  expect temperatures(tab) == lidded
  tab.cancel_touch()
  expect temperatures(tab) == stormy and tab.is_disabled("Undo")
}

test "a click sets the wind, and the arrow keys move any point" {
  tab = open_page()
  mouse_on(tab, chart).click(wind_dot(-80, km: 10))
  expect tab.attribute("Wind at 10 km", "aria-valuenow") == "-80"
  tab.press_in("Wind at 10 km", "left")
  expect tab.attribute("Wind at 10 km", "aria-valuenow") == "-85"
  tab.press_in("Temperature at 0 km", "right")
  expect temperatures(tab).starts_with("31° 14°")
  tab.press_in("Temperature at 0 km", "pageup")
  tab.press_in("Temperature at 2 km", "pagedown")
  expect temperatures(tab).starts_with("36° 9°")
}

test "moister air lowers the condensation height, and Undo raises it again" {
  tab = open_page()
  tab.type("Humidity", "80")

  // The dew point is 26.17 degrees, so the base is at 478 m.
  expect tab.attribute(css("line.base"), "y1") == "334.679"
  expect tab.texts(css(".moisture span")) == ["80%"]
  tab.click("Undo")
  expect tab.value("Humidity") == "55"
}

test "each arrow points the way that its wind blows, and is as long as the wind is strong" {
  tab = open_page()
  (label, place, turn) = each(("Wind at 0 km", "342.5 344", "-1"), ("Wind at 6 km", "350 227", "1"))
  expect tab.attribute(label, "transform")?.replace(".0", "") == "translate({place})"
  expect tab.attribute(css("[aria-label='{label}'] path"), "transform") == "scale({turn} 1)"
}

test "a point that has been dragged stays put when the drag goes on into a sweep" {
  tab = open_page()
  pull_out_a_lid(tab)
  mouse_on(tab, chart).move_to(shifted(temperature_dot(5, km: 6), down: -7.0))
  tab.pointer_up()
  expect temperatures(tab) == "30° 14° 15° 5° -26° -41° -48° -48° -50°"
}

test "Alt and the left arrow, which is the browser's Back, doesn't change the wind" {
  tab = open_page()
  tab.press_in("Wind at 0 km", "alt+left")
  expect tab.attribute("Wind at 0 km", "aria-valuenow") == "-10"
}

test "a point takes its keys only when Alt, Control and Meta are up" {
  tab = open_page()
  point = each("Wind at 4 km", "Humidity at 4 km", "Temperature at 4 km")
  for key in ["left", "right", "up", "down", "pageup", "pagedown"] {
    before = tab.attribute(point, "aria-valuenow")
    for held in ["alt", "ctrl", "meta"] { tab.press_in(point, "{held}+{key}") }
    expect tab.attribute(point, "aria-valuenow") == before
    tab.press_in(point, key)
    expect tab.attribute(point, "aria-valuenow") != before
  }
}

fn is_condensation_covered(tab: BrowserTab) -> Bool {
  word = tab.bounding_box(css("text", text: "Condensation"))
  marks = tab.bounding_boxes(css(".temperature text, .temperature circle:not(.halo)"))
  expect marks.size == 18
  marks.any(mark => mark.overlaps(word))
}

test "on a cold day, the ground's temperature isn't printed on the word Condensation" {
  set_time_limit(2m)
  tab = open_page(address: "/?sky={cold_noon}")
  expect not is_condensation_covered(tab)
  for _ in 0..4 { tab.press_in("Temperature at 0 km", "pagedown") }
  for degrees in -15..=45 {
    expect temperatures(tab).starts_with("{degrees}° ")
    expect not is_condensation_covered(tab)
    tab.press("right")
  }
}

test "in any air, the word Condensation is by its line, inside the chart and uncovered" {
  set_time_limit(3m)
  tab = open_page()
  tab.resize(390, 1200)
  var dice = random.new(1)
  for _ in 0..60 {
    // A base is always under 5 km, so it's the lowest points that come near the word.
    mouse_on(tab, chart).drag([0, 2, 4, 6].map(km => dot_at(F64(dice.between(18, 186)), km)))
    tab.type("Humidity", "{dice.between(10, 90)}")
    expect not is_condensation_covered(tab)
    (word, line) = (tab.bounding_box(css("text.base")), tab.bounding_box(css("line.base")))
    expect (word.y + word.height - line.y).abs() < 4.0
    expect line.x < word.x and word.x + word.width < line.x + line.width
  }
}

test "the chart joins the nine humidities, and marks 90%" {
  tab = open_page(address: "/?sky={mackerel_sky}")
  expect humidities(tab) == "35 40 60 96 36 93 63 20 20"
  expect tab.attribute(css("polyline.humidity"), "points")
    == "224.0,344.0 230.0,305.0 254.0,266.0 297.2,227.0 225.2,188.0 293.6,149.0 257.6,110.0 206.0,71.0 206.0,32.0"
  expect tab.attribute(css("line.cloudy"), "x1")?.to_float() == 290.0
  expect tab.texts(css("text.cloudy")) == ["90%"]
  tab.visit("/?sky={tropical_day}")
  expect humidities(tab) == "75 75 75 75 75 75 75 75 75"
}

test "in the trade winds, the dashed curve ends at 5.1 km" {
  tab = open_page(address: "/?sky={trade_winds}")
  expect tab.attribute(css("polyline.bubble"), "points")?.ends_with(",{y_of(5100).to_fixed(1)}")
    == true
}

test "the keys move a humidity to the end of its range, and Escape cancels a drag of one" {
  tab = open_page()
  for label in ["Humidity at 0 km", "Humidity at 16 km"] {
    for _ in 0..10 { tab.press_in(label, "pageup") }
    expect tab.attribute(label, "aria-valuenow") == tab.attribute(label, "aria-valuemax")
  }

  tab.press_in("Humidity at 2 km", "left")
  expect tab.value("Humidity") == "90"
  mouse_on(tab, chart).pull([humidity_dot(55, km: 4), temperature_dot(-6, km: 4)])
  expect humidities(tab) == "90 54 10 55 55 55 55 55 100"
  tab.press("escape")
  tab.pointer_up()
  expect humidities(tab) == "90 54 55 55 55 55 55 55 100"
}

test "on a phone the whole chart shows, with a pixel or more for each percent" {
  tab = open_page(address: "/?sky={mackerel_sky}")
  tab.resize(360, 1200)
  frame = tab.bounding_box(chart)
  expect 0.0 < frame.x and frame.x + frame.width < 360.0
  expect tab.bounding_box(css("rect.cloudy")).width >= 10.0
  words = tab.bounding_boxes(css(".chart text"))
  for i, word in words {
    expect word.height >= 10.0 and not words[..i].any(other => other.overlaps(word))
  }
}

test "a click or a tap on a number or a word changes nothing, and one on the 90% line still does" {
  set_time_limit(2m)
  (slip, is_finger) = each((0.0, false), (2.0, false), (0.0, true))
  tab = open_page(address: "/?sky={stormy_day}")
  pointer = if is_finger { finger_on(tab, whole_window) } else { mouse_on(tab, whole_window) }
  address = tab.address()
  words = ["30°", "1°"].map(it => css(".temperature text", text: it)) + [
    css("[aria-label='Wind at 6 km'] text"),
    css("[aria-label='Humidity at 6 km'] text"),
    css("text", text: "Condensation"),
    css("text", text: "Temperature, °C"),
    css("text.height", text: "4"),
  ]
  for word in words {
    at = middle_of(tab, word)
    if slip == 0.0 { pointer.click(at) } else { pointer.drag([at, shifted(at, right: slip)]) }
    expect tab.address() == address and tab.is_disabled("Undo")
  }

  (x, y) = (middle_of(tab, css("text.cloudy")).x, middle_of(tab, css("line.cloudy")).y)
  pointer.click(Point { x, y })
  expect humidities(tab) == "55 55 55 55 90 55 55 55 55"
}

test "no click on any part of any word changes the air, whatever is drawn over it" {
  set_time_limit(6m)

  // In the last sky the curves zigzag across their numbers, and the dots crowd the scale.
  (sky, width, is_finger) = each(
    (mackerel_sky, 1920, false),
    (gray_day, 390, true),
    (
      "900_1_10_-15_35_-35_15_-55_-5_-75_-25_-95{"_120_-120".repeat(4)}_0{"_100_10".repeat(4)}",
      1280,
      false,
    ),
  )
  tab = open_page(address: "/?sky={sky}")
  tab.resize(width, 1200)
  pointer = if is_finger { finger_on(tab, whole_window) } else { mouse_on(tab, whole_window) }
  address = tab.address()
  dots = tab.bounding_boxes(css(".handle circle:not(.halo), .handle path"))
  slips = [(3.0, 0.0), (-3.0, 0.0), (0.0, 3.0), (0.0, -3.0), (2.0, -2.0)]
  var dice = random.new(width), clicks = 0
  for word in tab.bounding_boxes(css(".chart text")) {
    x = word.x + 1.0 + (word.width - 2.0) * dice.float()
    y = word.y + 1.0 + (word.height - 2.0) * dice.float()
    if dots.any(dot => dot.overlaps(BoundingBox { x, y, width: 1.0, height: 1.0 })) { continue }
    (right, down) = slips[clicks % slips.size]
    pointer.drag([Point { x, y }, Point { x: x + right, y: y + down }])
    clicks += 1
    expect tab.address() == address
  }

  expect clicks >= 45 and tab.is_disabled("Undo")
}

test "a move of more than 3 pixels from a number is a drag, even if it comes back, or a sweep" {
  set_time_limit(2m)
  tab = open_page()
  number = middle_of(tab, css("[aria-label='Humidity at 6 km'] text"))
  mouse_on(tab, whole_window).drag([number, shifted(number, right: -4.0), number])
  expect humidities(tab) == "55 55 55 40 55 55 55 55 55"
  next_number = middle_of(tab, css("[aria-label='Humidity at 8 km'] text"))
  mouse_on(tab, whole_window).drag([next_number, shifted(next_number, down: -80.0)])
  expect humidities(tab) == "55 55 55 40 40 40 40 55 55"
}

test "a click on the edge of a dot, or beside it, still moves the dot there" {
  tab = open_page()
  percent = each(52, 63)
  mouse_on(tab, chart).click(humidity_dot(percent, km: 6))
  expect humidities(tab) == "55 55 55 {percent} 55 55 55 55 55"
}
