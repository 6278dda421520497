import test_tabs { BrowserTab, TestColor, becomes_true, css, open_tab, wait }
import ./cloud { Cloud, grow }
import ./layers { layers_in }
import ./link { read_code }
import ./paint/camera { Camera }
import ./presets { Preset }
import ./testing/renderer { lit_studio, subject_of }
import ./testing/skies {
  air_of, cold_noon, desert_day, gray_day, hidden_storm, rainy_day, wet_day, wet_day_with,
  windy_noon,
}
import ./testing/steps { cloud_at, even, open_page, open_still, wait_for_paint }
import ./vapor/scraps { scraps_on }
import ./vapor/studio { Subject }
import ./vapor/tile { Tile }

with test_tabs

// The color of a canvas where a place in a preset's sky is drawn.
fn color_of(tab: BrowserTab, canvas: Str, preset: Preset, place: (Int, Int, Int)) -> TestColor {
  (x, y) = camera_on(tab, grow(preset.air(), 1)).project(place.0, place.1, place.2)
  tab.color_at(css(canvas), x, y)
}

fn camera_on(tab: BrowserTab, grown: Cloud) -> Camera {
  frame = tab.bounding_box(css(".picture"))
  Camera.framing(grown, frame.width.round().to_int_clamped(), frame.height.round().to_int_clamped())
}

test "the workings mark the condensation height, and where a bubble was warmer and cooler" {
  tab = open_page()
  tab.click("Show the trails")
  wait(100ms)
  expect color_of(tab, "#workings", :thunderhead, (9000, 1252, 0)).a > 100
  expect color_of(tab, "#workings", :thunderhead, (9000, 1400, 0)).a == 0
  flight = grow(Preset.thunderhead.air(), 1).plumes[0].flight
  (climbing, stalling) = (flight.trail[85], flight.trail[flight.trail.size - 3])
  warm = color_of(tab, "#workings", :thunderhead, (climbing.x, climbing.height, flight.bubble.z))
  cool = color_of(tab, "#workings", :thunderhead, (stalling.x, stalling.height, flight.bubble.z))
  expect warm.r > warm.b + 100 and cool.b > cool.r + 100
  tab.click("Show the trails")
  wait(100ms)
  expect color_of(tab, "#workings", :thunderhead, (9000, 1252, 0)).a == 0
}

test "the painted cloud stops at its base" {
  tab = open_page()
  tab.click("Desert storm")
  wait_for_paint(tab)

  // The base is at 3,240 m. It looks lowest at the far edge of the farthest billow.
  farthest = grow(Preset.desert.air(), 1).billows().map(it => it.z + it.radius).max() else 0
  expect color_of(tab, "#cloud", :desert, (0, 3500, 0)).a == 255
  for x in -15_000..=15_000 by 1500 {
    expect color_of(tab, "#cloud", :desert, (x, 3200, farthest)).a == 0
  }
}

test "the canvas has the renderer's own pixels, for this cloud, this base and this hour" {
  set_time_limit(2m)
  tab = open_still()
  grown = grow(Preset.thunderhead.air(), 1)
  camera = camera_on(tab, grown)
  studio = lit_studio(Subject { ..subject_of(grown, 9999), base: 1252 }, 17 * 60 + 45)

  // Every 50 m around the base, and then every 500 m. Even pixels each have a ray of their own.
  heights = List.filled_by(16, i => 700 + 50 * i) + List.filled_by(24, i => 1500 + 500 * i)
  for height in heights {
    for x in [-2000, 0, 4000] {
      spot = camera.project(x, height, 0)
      (column, row) = (even(spot.0), even(spot.1))
      pixel = studio.paint(camera, row.to_int_clamped(), 1)[column.to_int_clamped() * 4..]
      shown = tab.color_at(css("#cloud"), column, row)
      expect shown.a == pixel[3]
      if shown.a == 255 {
        expect shown.r == pixel[0] and shown.g == pixel[1] and shown.b == pixel[2]
      }
    }
  }
}

test "as the storm grows, its anvil is painted when its sheets are due, and no sooner" {
  set_time_limit(2m)
  grown = grow(Preset.thunderhead.air(), 1)
  reaching = grown.billows().filter(it => it.shape == :sheet and it.x + it.radius > 8000)
  due = reaching.map(sheet => sheet.time).min() else panic("the anvil should reach 8 km downwind")
  tab = open_tab("/")

  // The growth plays for 6 s.
  wait(6s * due / grown.age_at(1.0))
  expect color_of(tab, "#cloud", :thunderhead, (8000, 11_000, 0)).a == 0
  wait(800ms)
  expect color_of(tab, "#cloud", :thunderhead, (8000, 11_000, 0)).a > 100
}

test "the anvil has spread no further than its bubbles have had time to" {
  set_time_limit(2m)
  grown = grow(Preset.thunderhead.air(), 1)
  tab = open_tab("/")
  wait(3990ms)

  // Finds the anvil's downwind edge, in the renderer's own picture of that moment.
  camera = camera_on(tab, grown)
  studio = lit_studio(subject_of(grown, grown.age_at(3990.0 / 6000.0)), 0)
  row = camera.project(0, 11_000, 0).1
  pixels = studio.paint(camera, row.to_int_clamped(), 1)
  edge = pixels.chunks(4).list().find_last_where(pixel => pixel[3] > 0) else panic("it's clear")

  // A draft's pixels are three times as wide as the canvas's.
  expect tab.color_at(css("#cloud"), F64(edge + 6), row).a == 0
  expect tab.color_at(css("#cloud"), F64(edge - 100), row).a > 0
}

test "it rains under a storm, and not under puffs" {
  tab = open_still()
  expect color_of(tab, "#rain", :thunderhead, (0, 600, 0)).a > 100
  expect color_of(tab, "#rain", :thunderhead, (8000, 600, 0)).a == 0
  tab.click("Fair puffs")
  wait(100ms)
  expect color_of(tab, "#rain", :thunderhead, (0, 600, 0)).a == 0
}

test "a storm flashes after dark, unless the person has asked for less motion" {
  tab = open_page()
  tab.type("Hour", "0")
  wait_for_paint(tab)
  expect not becomes_true(10s, () => tab.count(css(".striking")) == 1)
  tab.set_reduced_motion(false)
  expect becomes_true(10s, () => tab.count(css(".striking")) == 1)
}

test "there's no lightning by day, or from a cloud that isn't a storm" {
  set_time_limit(2m)
  (preset, time) = each(("Thunderhead", "720"), ("Towers", "0"), ("Under a lid", "0"))
  tab = open_page()
  tab.click(preset)
  tab.type("Hour", time)
  wait_for_paint(tab)
  tab.set_reduced_motion(false)
  expect not becomes_true(10s, () => tab.count(css(".striking")) == 1)
}

test "the rain falls from where the wind has carried the storm" {
  sky = "900_6_15_45_20_0_-16_-30_-45_-55_-55_-55{"_120".repeat(9)}"
  (weather, _) = read_code(sky) else panic("it's a good link")
  tab = open_still(address: "/?sky={sky}")
  camera = camera_on(tab, grow(weather.air, weather.seed))
  (upwind, beneath) = (camera.project(-1500, 3200, 0), camera.project(2500, 3200, 0))
  expect tab.color_at(css("#rain"), upwind.0, upwind.1).a == 0
  expect tab.color_at(css("#rain"), beneath.0, beneath.1).a > 100
}

test "under a narrow storm, no rain falls from the clear sky on either side" {
  sky = "900_1_44_39_24_4_-8_-27_-37_-54_-50_-55{"_0".repeat(9)}"
  (weather, _) = read_code(sky) else panic("it's a good link")
  tab = open_still(address: "/?sky={sky}")
  camera = camera_on(tab, grow(weather.air, weather.seed))
  wetness = [-2500, 0, 2500].map(x => {
    (column, row) = camera.project(x, 1400, 0)
    tab.color_at(css("#rain"), column, row).a
  })

  expect wetness[0] == 0 and wetness[1] > 100 and wetness[2] == 0
}

test "heaps that are 0.6 km deep keep to the lowest quarter of the sky" {
  set_time_limit(2m)
  tab = open_still(address: "/?sky={cold_noon}")
  expect tab.texts(css("dd"))[..2] == ["0.2 km", "0.8 km"]
  cloudy_columns = [0.1, 0.25, 0.35, 0.5].map(up => {
    List.filled_by(50, i => cloud_at(tab, F64(i) / 50.0, 0.79 * (1.0 - up))).count(it => it > 0)
  })

  expect cloudy_columns[0] > 25 and cloudy_columns[1..] == [0, 0, 0]
}

test "on a gray day no blue shows, the land is dull, and the sheet is there as the growth begins" {
  set_time_limit(2m)
  tab = open_tab("/?sky={cold_noon}")
  wait(100ms)
  places = [("#backdrop", 250.0, 640.0), ("#foreground", 20.0, 720.0)]
  sunny = places.map(((canvas, x, y)) => tab.color_at(css(canvas), x, y))
  tab.visit("/?sky={gray_day}")
  wait(300ms)
  for i, (canvas, x, y) in places {
    dull = tab.color_at(css(canvas), x, y)
    expect dull.g - dull.b < (sunny[i].g - sunny[i].b) * 7 / 10
  }

  // The backdrop shows through the haze at the horizon.
  for y in 0..=570 by 30 {
    color = tab.color_at(css(if y < 550 { "#cloud" } else { "#backdrop" }), 500.0, F64(y))
    expect color.a == 255 and (color.b - color.r).abs() < 22
  }
}

test "nimbostratus rains all across the plain and never flashes, and stratus does neither" {
  set_time_limit(2m)
  (sky, is_wet) = each((rainy_day, true), (gray_day, false))
  tab = open_still(address: "/?sky={sky.replace("720_", "0_")}")
  for x in 20..880 by 60 {
    expect (tab.color_at(css("#rain"), F64(x), 570.0).a > 0) == is_wet
  }

  tab.set_reduced_motion(false)
  expect not becomes_true(10s, () => tab.count(css(".striking")) == 1)
}

test "wet air is painted only if some of it is above the condensation height" {
  set_time_limit(2m)
  (at_4_km, opacity) = each((22, 0), (90, 255))
  tab = open_still(address: "/?sky={desert_day}_100_{at_4_km}_22_22_22_22_22_22")
  for step in 0..20 {
    for down in [0.01, 0.73] { expect cloud_at(tab, F64(step) / 20.0, down) == opacity }
  }
}

// 150 points in the upper half of the sky.
fn high_points(tab: BrowserTab) -> List<(F64, F64)> {
  frame = tab.bounding_box(css(".picture"))
  List.filled_by(150, i => {
    (across, down) = ((F64(i) * 0.618).floor_mod(1.0), F64(i) / 375.0)
    (even(across * frame.width), even(down * frame.height))
  })
}

fn high_colors(tab: BrowserTab) -> List<TestColor> {
  high_points(tab).map(((x, y)) => tab.color_at(css("#cloud"), x, y))
}

// Which of those points are darker than this share of the usual gray.
fn darker_than(percent: Int, shown: [TestColor]) -> List<Int> {
  usual = shown.map(color => color.g).sorted()[shown.size / 2]
  List.filled_by(shown.size, i => i).filter(i => shown[i].g * 100 < usual * percent)
}

// The points in the thick of a scrap. No smudge of a sheet is nearly so dark.
fn scraps_in(shown: [TestColor]) -> List<Int> { darker_than(60, shown) }

// A scrap's thin edge takes some color from the sheet behind it, so only its thick is compared.
fn has_same_scraps(a: [TestColor], b: [TestColor]) -> Bool {
  scraps_in(a).size >= 12
    and scraps_in(a).all(at => darker_than(68, b).has(at))
    and scraps_in(b).all(at => darker_than(68, a).has(at))
}

test "scud is plain to see, on a phone too, and all through the growth" {
  set_time_limit(3m)
  (width, height) = each((1280, 800), (390, 800))
  tab = open_page(address: "/?sky={wet_day}")
  tab.resize(width, height)
  wait_for_paint(tab)
  scraps = scraps_in(high_colors(tab))
  expect 12 <= scraps.size <= 36

  // A draft blurs their edges.
  tab.click("Watch it grow")
  for pause in [300ms, 2500ms, 2500ms] {
    wait(pause)
    expect tab.attribute(css(".picture"), "aria-busy") == "true"
    expect darker_than(68, high_colors(tab)).count(at => scraps.has(at)) >= scraps.size - 2
  }
}

test "scud is painted just while its sheet is nimbostratus, and Undo brings back the same scraps" {
  set_time_limit(2m)
  tab = open_still(address: "/?sky={wet_day.replace("_100_40_", "_60_40_")}")
  shown = high_colors(tab)
  expect scraps_in(shown).size >= 12
  tab.press_in("Humidity at 8 km", "left")
  wait_for_paint(tab)
  expect scraps_in(high_colors(tab)) == []
  tab.click("Undo")
  wait_for_paint(tab)
  expect high_colors(tab) == shown
}

test "a gray day has no scud painted, and nor has rain from the condensation height" {
  set_time_limit(2m)
  expect scraps_in(high_colors(open_still(address: "/?sky={each(gray_day, rainy_day)}"))) == []
}

test "the same scraps are in the same places at dusk, at midnight and after New bubbles" {
  set_time_limit(3m)
  tab = open_still(address: "/?sky={wet_day}")
  shown = high_colors(tab)
  tab.click("New bubbles")
  wait_for_paint(tab)
  expect high_colors(tab) == shown
  for time in ["1140", "0"] {
    tab.type("Hour", time)
    wait_for_paint(tab)
    expect high_colors(tab) != shown and has_same_scraps(high_colors(tab), shown)
  }
}

test "the scraps stay put when New bubbles widens the view to fit a hidden anvil" {
  set_time_limit(3m)
  tab = open_still(address: "/?sky={hidden_storm}")
  shown = high_colors(tab)
  [first, second] =
    [1, 2].map(seed => camera_on(tab, grow(air_of(hidden_storm), seed))) else panic("there are two")
  expect (first.scale / second.scale - 1.0).abs() > 0.02
  tab.click("New bubbles")
  wait_for_paint(tab)
  expect has_same_scraps(high_colors(tab), shown)
}

test "no scrap covers the storm's tower under 3,107 m" {
  set_time_limit(3m)
  tab = open_still(address: "/?sky={hidden_storm}")
  air = air_of(hidden_storm)
  grown = grow(air, 1)
  camera = camera_on(tab, grown)

  // The same sky with no scud.
  subject = Subject { ..subject_of(grown, grown.age_at(1.0)), layers: layers_in(air) }
  studio = lit_studio(subject, 1065)
  covered = [1800, 2300, 2700, 3000, 4500].map(height => {
    row = even(camera.project(0, height, 0).1)
    pixels = studio.paint(camera, row.to_int_clamped(), 1)
    List.filled_by(20, i => even(camera.project(150 * i - 1500, height, 0).0)).count(column => {
      tab.color_at(css("#cloud"), column, row).g != pixels[column.to_int_clamped() * 4 + 1]
    })
  })

  expect covered[..4] == [0, 0, 0, 0] and covered[4] > 0
}

test "the scraps on the canvas are torn by the wind halfway up them, and by no other" {
  set_time_limit(3m)
  (winds, halfway) = each(
    ("20_35_50_60_70_80_70_50_30", 44),
    ("-20_-35_-50_-60_-70_-80_-70_-50_-30", -44),
    ("0_0_0_0_0_0_0_0_0", 0),
  )
  tab = open_still(address: "/?sky={wet_day_with(winds)}")
  camera = camera_on(tab, grow(air_of(wet_day_with(winds)), 1))
  (dark, blotches) = (darker_than(68, high_colors(tab)), Tile.blotched())
  for wind in [-44, 0, 44] {
    opacities = high_points(tab).map(((x, y)) => {
      scraps_on(camera.steady_ray(x + 0.5, y + 0.5), wind, blotches, Palette.at(60)).a
    })

    fits = List.filled_by(opacities.size, at => {
      if dark.has(at) { opacities[at] > 0.0 } else { opacities[at] < 0.8 }
    })

    expect fits.all(it => it) == (wind == halfway)
  }
}

// The percent of the picture's upper seven tenths where cloud is more than a fifth opaque.
fn percent_covered(tab: BrowserTab) -> Int {
  frame = tab.bounding_box(css(".picture"))
  opacities = List.filled_by(400, i => {
    (across, down) = ((F64(i) * 0.618).floor_mod(1.0), 0.7 * F64(i) / 400.0)
    tab.color_at(css("#cloud"), across * frame.width, down * frame.height).a
  })

  opacities.count(opacity => opacity > 51) / 4
}

test "four layers are all listed and painted, and each of the upper two adds to the cover" {
  set_time_limit(3m)
  (humidities, count, percent) = each(
    ("93_50_93_50_93_50_93_50", 4, 77),
    ("93_50_93_50_93_50_50_50", 3, 65),
    ("93_50_93_50_50_50_50_50", 2, 49),
  )
  layers: List<Text> = [
    "Stratocumulus, 1.7 to 2.1 km",
    "Altocumulus, 5.9 to 6.1 km",
    "Cirrus, 9.9 to 10.1 km",
    "Cirrus, 13.9 to 14.1 km",
  ]
  tab = open_still(address: "/?sky={windy_noon}_{humidities}")
  expect tab.texts(css(".caption li")) == layers[..count]
  expect (percent_covered(tab) - percent).abs() <= 3
}
