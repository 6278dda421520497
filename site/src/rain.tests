// Where the page paints rain.
import test_tabs { becomes_true, css, wait }
import ./cloud { grow }
import ./link { read_code }
import ./testing/pixels { camera_on, color_of }
import ./testing/skies { gray_day, rainy_day }
import ./testing/steps { open_still }

with test_tabs

test "it rains under a storm, and not under puffs" {
  tab = open_still()
  expect color_of(tab, "#rain", :thunderhead, (0, 600, 0)).a > 100
  expect color_of(tab, "#rain", :thunderhead, (8000, 600, 0)).a == 0
  tab.click("Fair puffs")
  wait(100ms)
  expect color_of(tab, "#rain", :thunderhead, (0, 600, 0)).a == 0
}

test "the rain falls from where the wind has carried the storm" {
  sky = "900_6_15_45_20_0_-16_-30_-45_-55_-55_-55{"_120".repeat(9)}"
  (weather, _) = read_code(sky) else panic("it's a good link")
  tab = open_still(address: "/?sky={sky}")
  camera = camera_on(tab, grow(weather.air, weather.seed))
  (upwind, beneath) = (camera.project(-1500, 3200, 0), camera.project(2500, 3200, 0))
  expect tab.color_at(css("#rain"), upwind.0, upwind.1).a == 0
  expect tab.color_at(css("#rain"), beneath.0, beneath.1).a > 100
}

test "under a narrow storm, no rain falls from the clear sky on either side" {
  sky = "900_1_44_39_24_4_-8_-27_-37_-54_-50_-55{"_0".repeat(9)}"
  (weather, _) = read_code(sky) else panic("it's a good link")
  tab = open_still(address: "/?sky={sky}")
  camera = camera_on(tab, grow(weather.air, weather.seed))
  wetness = [-2500, 0, 2500].map(x => {
    (column, row) = camera.project(x, 1400, 0)
    tab.color_at(css("#rain"), column, row).a
  })

  expect wetness[0] == 0 and wetness[1] > 100 and wetness[2] == 0
}

test "nimbostratus rains all across the plain and never flashes, and stratus does neither" {
  set_time_limit(2m)
  (sky, is_wet) = each((rainy_day, true), (gray_day, false))
  tab = open_still(address: "/?sky={sky.replace("720_", "0_")}")
  for x in 20..880 by 60 {
    expect (tab.color_at(css("#rain"), F64(x), 570.0).a > 0) == is_wet
  }

  tab.set_reduced_motion(false)
  expect not becomes_true(10s, () => tab.count(css(".striking")) == 1)
}
