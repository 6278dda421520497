// How the page paints scud. Where there is any is tested in scud.tests.
import test_tabs { BrowserTab, TestColor, css, wait }
import ./cloud { grow }
import ./layers { layers_in }
import ./paint/palette { Palette }
import ./testing/pixels { camera_on, even }
import ./testing/renderer { lit_studio, subject_of }
import ./testing/skies { air_of, gray_day, hidden_storm, rainy_day, wet_day, wet_day_with }
import ./testing/steps { open_page, open_still, wait_for_paint }
import ./vapor/scraps { scraps_on }
import ./vapor/studio { Subject }
import ./vapor/tile { Tile }

with test_tabs

// 150 points in the upper half of the sky.
fn high_points(tab: BrowserTab) -> List<(F64, F64)> {
  frame = tab.bounding_box(css(".picture"))
  List.filled_by(150, i => {
    (across, down) = ((F64(i) * 0.618).floor_mod(1.0), F64(i) / 375.0)
    (even(across * frame.width), even(down * frame.height))
  })
}

fn high_colors(tab: BrowserTab) -> List<TestColor> {
  high_points(tab).map(((x, y)) => tab.color_at(css("#cloud"), x, y))
}

// Which of those points are darker than this share of the usual gray.
fn darker_than(percent: Int, shown: [TestColor]) -> List<Int> {
  usual = shown.map(color => color.g).sorted()[shown.size / 2]
  List.filled_by(shown.size, i => i).filter(i => shown[i].g * 100 < usual * percent)
}

// The points in the thick of a scrap. No smudge of a sheet is nearly so dark.
fn scraps_in(shown: [TestColor]) -> List<Int> { darker_than(60, shown) }

// A scrap's thin edge takes some color from the sheet behind it, so only its thick is compared.
fn has_same_scraps(a: [TestColor], b: [TestColor]) -> Bool {
  scraps_in(a).size >= 12
    and scraps_in(a).all(at => darker_than(68, b).has(at))
    and scraps_in(b).all(at => darker_than(68, a).has(at))
}

test "scud is plain to see, on a phone too, and all through the growth" {
  set_time_limit(3m)
  (width, height) = each((1280, 800), (390, 800))
  tab = open_page(address: "/?sky={wet_day}")
  tab.resize(width, height)
  wait_for_paint(tab)
  scraps = scraps_in(high_colors(tab))
  expect 12 <= scraps.size <= 36

  // A draft blurs their edges.
  tab.click("Watch it grow")
  for pause in [300ms, 2500ms, 2500ms] {
    wait(pause)
    expect tab.attribute(css(".picture"), "aria-busy") == "true"
    expect darker_than(68, high_colors(tab)).count(at => scraps.has(at)) >= scraps.size - 2
  }
}

test "scud is painted just while its sheet is nimbostratus, and Undo brings back the same scraps" {
  set_time_limit(2m)
  tab = open_still(address: "/?sky={wet_day.replace("_100_40_", "_60_40_")}")
  shown = high_colors(tab)
  expect scraps_in(shown).size >= 12
  tab.press_in("Humidity at 8 km", "left")
  wait_for_paint(tab)
  expect scraps_in(high_colors(tab)) == []
  tab.click("Undo")
  wait_for_paint(tab)
  expect high_colors(tab) == shown
}

test "a gray day has no scud painted, and nor has rain from the condensation height" {
  set_time_limit(2m)
  expect scraps_in(high_colors(open_still(address: "/?sky={each(gray_day, rainy_day)}"))) == []
}

test "the same scraps are in the same places at dusk, at midnight and after New bubbles" {
  set_time_limit(3m)
  tab = open_still(address: "/?sky={wet_day}")
  shown = high_colors(tab)
  tab.click("New bubbles")
  wait_for_paint(tab)
  expect high_colors(tab) == shown
  for time in ["1140", "0"] {
    tab.type("Hour", time)
    wait_for_paint(tab)
    expect high_colors(tab) != shown and has_same_scraps(high_colors(tab), shown)
  }
}

test "the scraps stay put when New bubbles widens the view to fit a hidden anvil" {
  set_time_limit(3m)
  tab = open_still(address: "/?sky={hidden_storm}")
  shown = high_colors(tab)
  [first, second] =
    [1, 2].map(seed => camera_on(tab, grow(air_of(hidden_storm), seed))) else panic("there are two")
  expect (first.scale / second.scale - 1.0).abs() > 0.02
  tab.click("New bubbles")
  wait_for_paint(tab)
  expect has_same_scraps(high_colors(tab), shown)
}

test "no scrap covers the storm's tower under 3,107 m" {
  set_time_limit(3m)
  tab = open_still(address: "/?sky={hidden_storm}")
  air = air_of(hidden_storm)
  grown = grow(air, 1)
  camera = camera_on(tab, grown)

  // The same sky with no scud.
  subject = Subject { ..subject_of(grown, grown.age_at(1.0)), layers: layers_in(air) }
  studio = lit_studio(subject, 1065)
  covered = [1800, 2300, 2700, 3000, 4500].map(height => {
    row = even(camera.project(0, height, 0).1)
    pixels = studio.paint(camera, row.to_int_clamped(), 1)
    List.filled_by(20, i => even(camera.project(150 * i - 1500, height, 0).0)).count(column => {
      tab.color_at(css("#cloud"), column, row).g != pixels[column.to_int_clamped() * 4 + 1]
    })
  })

  expect covered[..4] == [0, 0, 0, 0] and covered[4] > 0
}

test "the scraps on the canvas are torn by the wind halfway up them, and by no other" {
  set_time_limit(3m)
  (winds, halfway) = each(
    ("20_35_50_60_70_80_70_50_30", 44),
    ("-20_-35_-50_-60_-70_-80_-70_-50_-30", -44),
    ("0_0_0_0_0_0_0_0_0", 0),
  )
  tab = open_still(address: "/?sky={wet_day_with(winds)}")
  camera = camera_on(tab, grow(air_of(wet_day_with(winds)), 1))
  (dark, blotches) = (darker_than(68, high_colors(tab)), Tile.blotched())
  for wind in [-44, 0, 44] {
    opacities = high_points(tab).map(((x, y)) => {
      scraps_on(camera.steady_ray(x + 0.5, y + 0.5), wind, blotches, Palette.at(60)).a
    })

    fits = List.filled_by(opacities.size, at => {
      if dark.has(at) { opacities[at] > 0.0 } else { opacities[at] < 0.8 }
    })

    expect fits.all(it => it) == (wind == halfway)
  }
}
