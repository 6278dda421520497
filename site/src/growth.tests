import test_tabs { BrowserTab, css, open_blank_tab, open_tab, wait }
import ./cloud { grow }
import ./presets { Preset }
import ./testing/pixels { camera_on, cloud_at, color_of, outline }
import ./testing/renderer { lit_studio, subject_of }
import ./testing/skies { mackerel_sky }
import ./testing/steps { open_still, wait_for_paint }

with test_tabs

fn open_playing() -> BrowserTab {
  tab = open_blank_tab()
  tab.set_frame_rate(4)
  tab.visit("/")
  tab
}

test "the cloud grows from its base to its anvil, and can be watched again" {
  set_time_limit(2m)
  tab = open_playing()
  wait(2500ms)
  expect cloud_at(tab, 0.45, 0.65) > 100 and cloud_at(tab, 0.7, 0.17) == 0
  wait_for_paint(tab)
  expect cloud_at(tab, 0.7, 0.17) > 200
  tab.click("Watch it grow")
  wait(3s)
  expect cloud_at(tab, 0.7, 0.17) < 50
}

test "a preset or new bubbles play the growth from its start" {
  set_time_limit(2m)
  tab = open_still()
  tab.set_reduced_motion(false)
  tab.click(each("Desert storm", "New bubbles"))
  wait(300ms)
  expect cloud_at(tab, 0.45, 0.4) == 0
  tab.set_frame_rate(2)
  wait_for_paint(tab)
  expect cloud_at(tab, 0.45, 0.4) == 255
}

test "changing the air while the cloud grows shows the whole new cloud at once" {
  tab = open_playing()
  tab.press_in("Wind at 0 km", "right")
  wait(2500ms)
  expect cloud_at(tab, 0.7, 0.17) > 200
}

test "new bubbles grow another cloud in the same air, and Undo brings back the first" {
  set_time_limit(2m)
  tab = open_still()
  first = outline(tab)
  tab.click("New bubbles")
  wait_for_paint(tab)
  expect outline(tab) != first
  expect tab.texts(css(".presets [aria-pressed=true]")) == ["Thunderhead"]
  tab.click("Undo")
  wait_for_paint(tab)
  expect outline(tab) == first
}

test "dapples are there from the start of a storm's growth to its end" {
  set_time_limit(2m)
  tab = open_playing()
  tab.press_in("Humidity at 6 km", "right")
  for _ in 0..8 { tab.press("pageup") }

  tab.click("Watch it grow")
  for _ in 0..4 {
    wait(1500ms)
    expect 20
      <= List.filled_by(50, i => cloud_at(tab, F64(i) / 50.0, 0.05)).count(it => it > 50)
      <= 42
  }
}

test "a sky of layers alone is sharp long before its bubbles have finished" {
  set_time_limit(2m)
  tab = open_still(address: "/?sky={mackerel_sky}")
  finished = outline(tab)
  tab.click("Watch it grow")
  wait(1s)
  expect outline(tab) == finished and finished.any(opacity => opacity > 200)
}

test "as the storm grows, its anvil is painted when its slabs are due, and no sooner" {
  set_time_limit(2m)
  grown = grow(Preset.thunderhead.air(), 1)
  reaching = grown.billows().filter(it => it.shape == :slab and it.x + it.radius > 8000)
  due = reaching.map(slab => slab.time).min() else panic("the anvil should reach 8 km downwind")
  tab = open_tab("/")

  // The growth plays for 6 s.
  wait(6s * due / grown.age_at(1.0))
  expect color_of(tab, "#cloud", :thunderhead, (8000, 11_000, 0)).a == 0
  wait(800ms)
  expect color_of(tab, "#cloud", :thunderhead, (8000, 11_000, 0)).a > 100
}

test "the anvil has spread no further than its bubbles have had time to" {
  set_time_limit(2m)
  grown = grow(Preset.thunderhead.air(), 1)
  tab = open_tab("/")
  wait(3990ms)

  // Finds the anvil's downwind edge, in the renderer's own picture of that moment.
  camera = camera_on(tab, grown)
  studio = lit_studio(subject_of(grown, grown.age_at(3990.0 / 6000.0)), 0)
  row = camera.project(0, 11_000, 0).1
  pixels = studio.paint(camera, row.to_int_clamped(), 1)
  edge = pixels.chunks(4).list().find_last_where(pixel => pixel[3] > 0) else panic("it's clear")

  // A draft's pixels are three times as wide as the canvas's.
  expect tab.color_at(css("#cloud"), F64(edge + 6), row).a == 0
  expect tab.color_at(css("#cloud"), F64(edge - 100), row).a > 0
}
