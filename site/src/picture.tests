import test_tabs { BrowserTab, css, open_tab, wait }
import ./cloud { grow }
import ./presets { Preset }
import ./testing/pixels { cloud_at, color_of }
import ./testing/skies { cold_noon, desert_day, gray_day, windy_noon }
import ./testing/steps { open_page, open_still }

with test_tabs

test "the workings mark the condensation height, and where a bubble was warmer and cooler" {
  tab = open_page()
  tab.click("Show the trails")
  wait(100ms)
  expect color_of(tab, "#workings", :thunderhead, (9000, 1252, 0)).a > 100
  expect color_of(tab, "#workings", :thunderhead, (9000, 1400, 0)).a == 0
  flight = grow(Preset.thunderhead.air(), 1).plumes[0].flight
  (climbing, stalling) = (flight.trail[85], flight.trail[flight.trail.size - 3])
  warm = color_of(tab, "#workings", :thunderhead, (climbing.x, climbing.height, flight.bubble.z))
  cool = color_of(tab, "#workings", :thunderhead, (stalling.x, stalling.height, flight.bubble.z))
  expect warm.r > warm.b + 100 and cool.b > cool.r + 100
  tab.click("Show the trails")
  wait(100ms)
  expect color_of(tab, "#workings", :thunderhead, (9000, 1252, 0)).a == 0
}

test "heaps that are 0.6 km deep keep to the lowest quarter of the sky" {
  set_time_limit(2m)
  tab = open_still(address: "/?sky={cold_noon}")
  expect tab.texts(css("dd"))[..2] == ["0.2 km", "0.8 km"]
  cloudy_columns = [0.1, 0.25, 0.35, 0.5].map(up => {
    List.filled_by(50, i => cloud_at(tab, F64(i) / 50.0, 0.79 * (1.0 - up))).count(it => it > 0)
  })

  expect cloudy_columns[0] > 25 and cloudy_columns[1..] == [0, 0, 0]
}

test "on a gray day no blue shows, the land is dull, and the sheet is there as the growth begins" {
  set_time_limit(2m)
  tab = open_tab("/?sky={cold_noon}")
  wait(100ms)
  places = [("#backdrop", 250.0, 640.0), ("#foreground", 20.0, 720.0)]
  sunny = places.map(((canvas, x, y)) => tab.color_at(css(canvas), x, y))
  tab.visit("/?sky={gray_day}")
  wait(300ms)
  for i, (canvas, x, y) in places {
    dull = tab.color_at(css(canvas), x, y)
    expect dull.g - dull.b < (sunny[i].g - sunny[i].b) * 7 / 10
  }

  // The backdrop shows through the haze at the horizon.
  for y in 0..=570 by 30 {
    color = tab.color_at(css(if y < 550 { "#cloud" } else { "#backdrop" }), 500.0, F64(y))
    expect color.a == 255 and (color.b - color.r).abs() < 22
  }
}

test "wet air is painted only if some of it is above the condensation height" {
  set_time_limit(2m)
  (at_4_km, opacity) = each((22, 0), (90, 255))
  tab = open_still(address: "/?sky={desert_day}_100_{at_4_km}_22_22_22_22_22_22")
  for step in 0..20 {
    for down in [0.01, 0.73] { expect cloud_at(tab, F64(step) / 20.0, down) == opacity }
  }
}

// The percent of the picture's upper seven tenths where cloud is more than a fifth opaque.
fn percent_covered(tab: BrowserTab) -> Int {
  frame = tab.bounding_box(css(".picture"))
  opacities = List.filled_by(400, i => {
    (across, down) = ((F64(i) * 0.618).floor_mod(1.0), 0.7 * F64(i) / 400.0)
    tab.color_at(css("#cloud"), across * frame.width, down * frame.height).a
  })

  opacities.count(opacity => opacity > 51) / 4
}

test "four layers are all listed and painted, and each of the upper two adds to the cover" {
  set_time_limit(3m)
  (humidities, count, percent) = each(
    ("93_50_93_50_93_50_93_50", 4, 77),
    ("93_50_93_50_93_50_50_50", 3, 65),
    ("93_50_93_50_50_50_50_50", 2, 49),
  )
  layers: List<Text> = [
    "Stratocumulus, 1.7 to 2.1 km",
    "Altocumulus, 5.9 to 6.1 km",
    "Cirrus, 9.9 to 10.1 km",
    "Cirrus, 13.9 to 14.1 km",
  ]
  tab = open_still(address: "/?sky={windy_noon}_{humidities}")
  expect tab.texts(css(".caption li")) == layers[..count]
  expect (percent_covered(tab) - percent).abs() <= 3
}
