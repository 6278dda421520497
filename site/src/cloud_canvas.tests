import test_tabs { BrowserTab, css, open_tab, wait }
import ./cloud { Cloud, grow }
import ./numbers { whole }
import ./paint/camera { Camera }
import ./painter { pixels_in_a_draft }
import ./presets { Preset }
import ./testing/dots { temperature_dot }
import ./testing/pixels { camera_on, color_of, even }
import ./testing/pointer { chart, mouse_on }
import ./testing/renderer { lit_studio, subject_of }
import ./testing/steps { open_page, open_still, wait_for_paint }
import ./vapor/studio { Subject }

with test_tabs

const canvas = css("#cloud")

test "the painted cloud stops at its base" {
  tab = open_page()
  tab.click("Desert storm")
  wait_for_paint(tab)

  // The base is at 3,240 m. It looks lowest at the far edge of the farthest billow.
  farthest = grow(Preset.desert.air(), 1).billows().map(it => it.z + it.radius).max() else 0
  expect color_of(tab, "#cloud", :desert, (0, 3500, 0)).a == 255
  for x in -15_000..=15_000 by 1500 {
    expect color_of(tab, "#cloud", :desert, (x, 3200, farthest)).a == 0
  }
}

test "the canvas has the renderer's own pixels, for this cloud, this base and this hour" {
  set_time_limit(2m)
  tab = open_still()
  grown = grow(Preset.thunderhead.air(), 1)
  camera = camera_on(tab, grown)
  studio = lit_studio(Subject { ..subject_of(grown, 9999), base: 1252 }, 17 * 60 + 45)

  // Every 50 m around the base, and then every 500 m. Even pixels each have a ray of their own.
  heights = List.filled_by(16, i => 700 + 50 * i) + List.filled_by(24, i => 1500 + 500 * i)
  for height in heights {
    for x in [-2000, 0, 4000] {
      spot = camera.project(x, height, 0)
      (column, row) = (even(spot.0), even(spot.1))
      pixel = studio.paint(camera, row.to_int_clamped(), 1)[column.to_int_clamped() * 4..]
      shown = tab.color_at(css("#cloud"), column, row)
      expect shown.a == pixel[3]
      if shown.a == 255 {
        expect shown.r == pixel[0] and shown.g == pixel[1] and shown.b == pixel[2]
      }
    }
  }
}

test "three seconds into its growth, the storm doesn't hang under its base" {
  set_time_limit(2m)
  tab = open_tab("/")
  wait(3s)

  // The horizon is at row 588.
  rows = List.filled_by(50, i => 530 + i)
  expect rows.last_where(row => tab.color_at(canvas, 400.0, F64(row)).a > 200) == 551
}

// A point of the page's picture that has to be solid cloud, or else clear sky.
data Probe { x: F64, y: F64, is_solid: Bool }

// Points that hug a cloud's floor from above and below, all across the picture. They're found in
// the renderer's own sharp picture, one pixel of a draft away from its edge.
fn probes_of_floor(
  tab: BrowserTab,
  grown: Cloud,
  stage: F64,
  pixel_ratio: F64 = 1.0,
) -> List<Probe> {
  frame = tab.bounding_box(css(".picture"))
  (width, height) =
    (whole(frame.width.round() * pixel_ratio), whole(frame.height.round() * pixel_ratio))
  camera = Camera.framing(grown, width, height)
  blur = whole((F64(width * height) / pixels_in_a_draft).sqrt())
  studio = lit_studio(subject_of(grown, grown.age_at(stage)), 0)
  first_row = whole(camera.project(0, grown.base, 0).1) - 8 * blur
  rows = whole(camera.horizon()) - first_row
  pixels = studio.paint(camera, first_row, rows)

  var probes = List<Probe>()
  for column in blur..width - blur by width / 40 {
    // For each row, how opaque the pixels are that a draft could blur into this column.
    near = List.filled_by(
      rows,
      row => List.filled_by(2 * blur + 1, i => pixels[(row * width + column - blur + i) * 4 + 3]),
    )
    lowest = near.find_last_where(row => row.any(opacity => opacity > 0)) else continue
    x = (F64(column) + 0.5) / pixel_ratio
    probes.push(Probe {
      x,
      y: (F64(first_row + lowest + blur) + 1.5) / pixel_ratio,
      is_solid: false,
    })

    for row in reverse blur..rows - blur {
      if near[row - blur..=row + blur].all(it => it.all(opacity => opacity > 200)) {
        probes.push(Probe { x, y: (F64(first_row + row) + 0.5) / pixel_ratio, is_solid: true })
        break
      }
    }
  }

  // Early on, the bubbles may not have reached the base.
  expect stage < 0.25 or probes.count(probe => probe.is_solid) >= 10
  probes
}

fn misses(tab: BrowserTab, probes: [Probe]) -> List<Probe> {
  // A style could move the canvas itself.
  expect tab.bounding_box(canvas) == tab.bounding_box(css(".picture"))
  probes.filter(probe => {
    opacity = tab.color_at(canvas, probe.x, probe.y).a
    if probe.is_solid { opacity < 190 } else { opacity > 10 }
  })
}

test "all through its growth, a cloud's floor is within a draft's pixel of where it belongs" {
  set_time_limit(3m)
  (preset, width, height, pixel_ratio) = each(
    (Preset.thunderhead, 1280, 800, 1.0),
    (Preset.desert, 390, 800, 2.0),
    (Preset.puffs, 900, 500, 1.0),
  )
  tab = open_page()
  tab.resize(width, height, pixel_ratio: pixel_ratio)
  tab.click(preset.label)
  tab.click("Watch it grow")

  // A stage lasts for 150 ms, and has fully appeared by the time that the next is due.
  for stage in [8.0, 17.0, 26.0, 35.0] {
    wait(9 * 150ms)
    probes = probes_of_floor(tab, grow(preset.air(), 1), stage / 40.0, pixel_ratio: pixel_ratio)
    expect misses(tab, probes) == []
  }
}

test "while a point is dragged, the floor is in its place from the draft to the finished picture" {
  set_time_limit(3m)
  tab = open_page()
  var dragged = Preset.thunderhead.air()
  dragged.set_temperature(0, 35)
  probes = probes_of_floor(tab, grow(dragged, 1), 1.0)
  mouse_on(tab, chart).pull([temperature_dot(30, km: 0), temperature_dot(35, km: 0)])

  // The draft has just replaced the old sky's picture.
  wait(150ms)
  expect tab.attribute(css(".picture"), "aria-busy") == "true" and misses(tab, probes) == []
  wait_for_paint(tab)
  expect misses(tab, probes) == []
}

test "the floor stays put while one picture of a cloud dissolves into another" {
  set_time_limit(3m)
  tab = open_page()
  tab.click("Desert storm")
  wait_for_paint(tab)
  probes = probes_of_floor(tab, grow(Preset.desert.air(), 1), 1.0)
  tab.type("Hour", "720")
  expect tab.attribute(css(".picture"), "aria-busy") == "true"

  // In a test, the worker answers every 10 ms. Any later, and a dissolve would be over.
  while tab.attribute(css(".picture"), "aria-busy") == "true" {
    wait(10ms)
    expect misses(tab, probes) == []
  }
}
