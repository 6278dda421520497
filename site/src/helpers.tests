// Steps and questions that the tests share.
import test_tabs { BrowserTab, becomes_true, css, open_blank_tab }
import ./air { Air, Humidity }
import ./link { read_code }

// Old links' codes, to which a test can add the eight humidities aloft.
pub const tropical_day = "900_1_75_26_14_8_-4_-18_-33_-49_-64_-75_-25_-25_-10_0_10_20_30_30_10"
pub const stable_evening = "1140_1_35_18_10_0_-13_-27_-42_-54_-56_-56_5_15_25_40_55_70_70_50_30"
pub const cold_noon = "720_1_90_2_3_-8_-21_-35_-50_-58_-58_-58_5_5_5_5_5_5_5_5_5"
pub const stormy_day = "1065_1_55_30_14_1_-12_-26_-41_-48_-48_-50_-10_0_10_20_30_45_55_40_25"
pub const desert_day = "1065_1_22_41_21_3_-11_-25_-40_-52_-52_-54_5_5_0_0_-5_-5_-10_-5_0"
pub const windy_noon = "720_1_70_12_12_2_-10_-24_-40_-54_-56_-56_20_35_50_60_70_80_70_50_30"

// All of a link's code but its time.
pub const calm_storm =
  "3_55_30_14_1_-12_-26_-41_-48_-48_-50_0_0_0_0_0_0_0_0_5_60_50_96_40_30_20_15_10"

pub const trade_winds = "{tropical_day}_40_15_15_15_15_15_15_15"
pub const mackerel_sky = "{stable_evening}_40_60_96_36_93_63_20_20"
pub const gray_day = "{cold_noon}_100_40_30_30_30_30_30_30"
pub const rainy_day = "{cold_noon}_100_91_100_30_30_30_30_30"

// Two skies with scud. The second has a storm's tower going up through it.
pub const wet_day = wet_day_with("20_35_50_60_70_80_70_50_30")

pub const hidden_storm = "{stormy_day}_55_96_96_96_55_55_55_55"

pub fn wet_day_with(winds: Str) -> Text {
  "720_1_70_12_12_2_-10_-24_-40_-54_-56_-56_{winds}_60_100_100_100_40_30_30_30"
}

// Opens the page without its animations.
pub fn open_page(address: Str = "/") -> BrowserTab {
  tab = open_blank_tab()
  tab.set_reduced_motion(true)
  tab.visit(address)
  tab
}

pub fn open_still(address: Str = "/") -> BrowserTab {
  tab = open_page(address: address)
  wait_for_paint(tab)
  tab
}

pub fn wait_for_paint(tab: BrowserTab) {
  expect becomes_true(20s, () => tab.attribute(css(".picture"), "aria-busy") == "false")
}

// How opaque the cloud's canvas is at a point, given as shares of its width and height.
pub fn cloud_at(tab: BrowserTab, across: F64, down: F64) -> Int {
  frame = tab.bounding_box(css(".picture"))
  tab.color_at(css("#cloud"), even(across * frame.width), even(down * frame.height)).a
}

// The even pixels each have a ray of their own, and the others may be blended from them.
pub fn even(pixels: F64) -> F64 { (pixels / 2.0).floor() * 2.0 }

// The same, at 48 points all over the sky.
pub fn outline(tab: BrowserTab) -> List<Int> {
  List.filled_by(48, i => cloud_at(tab, 0.15 + F64(i % 8) * 0.1, 0.2 + F64(i / 8) * 0.1))
}

// The same air, with one humidity at every height.
pub fn evenly_humid(air: Air, humidity: Humidity) -> Air {
  Air { ..air, humidity, humidities_aloft: [humidity; 8] }
}

pub fn air_of(code: Str) -> Air { (read_code(code) else panic("it's a good link")).0.air }

// Every way to change the sky that a link holds.
pub type Change = preset | bubbles | hour | humidity | key | undo | redo | drag | cancel

pub fn make(change: Change, tab: BrowserTab) {
  match change {
    :preset => tab.click("Towers")
    :bubbles => tab.click("New bubbles")
    :hour => tab.type("Hour", "400")
    :humidity => tab.type("Humidity", "70")
    :key => tab.press_in("Wind at 2 km", "right")
    :undo => tab.click("Undo")
    :redo => tab.click("Redo")
    :drag => {
      tab.point_at(css(".chart"), 118.0, 266.0)
      tab.pointer_down()
      tab.point_at(css(".chart"), 158.0, 266.0)
    }
    :cancel => tab.press("escape")
  }
}
