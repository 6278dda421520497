// Steps and questions that the page's tests share.
import test_tabs { BrowserTab, becomes_true, css, open_blank_tab }
import ./dots { temperature_dot }
import ./pointer { chart, mouse_on }

// Opens the page without its animations.
pub fn open_page(address: Str = "/") -> BrowserTab {
  tab = open_blank_tab()
  tab.set_reduced_motion(true)
  tab.visit(address)
  tab
}

pub fn open_still(address: Str = "/") -> BrowserTab {
  tab = open_page(address: address)
  wait_for_paint(tab)
  tab
}

pub fn wait_for_paint(tab: BrowserTab) {
  expect becomes_true(20s, () => tab.attribute(css(".picture"), "aria-busy") == "false")
}

// How opaque the cloud's canvas is at a point, given as shares of its width and height.
pub fn cloud_at(tab: BrowserTab, across: F64, down: F64) -> Int {
  frame = tab.bounding_box(css(".picture"))
  tab.color_at(css("#cloud"), even(across * frame.width), even(down * frame.height)).a
}

// The even pixels each have a ray of their own, and the others may be blended from them.
pub fn even(pixels: F64) -> F64 { (pixels / 2.0).floor() * 2.0 }

// The same, at 48 points all over the sky.
pub fn outline(tab: BrowserTab) -> List<Int> {
  List.filled_by(48, i => cloud_at(tab, 0.15 + F64(i % 8) * 0.1, 0.2 + F64(i / 8) * 0.1))
}

// Every way to change the sky that a link holds.
pub type Change = preset | bubbles | hour | humidity | key | undo | redo | drag | cancel

pub fn make(change: Change, tab: BrowserTab) {
  match change {
    :preset => tab.click("Towers")
    :bubbles => tab.click("New bubbles")
    :hour => tab.type("Hour", "400")
    :humidity => tab.type("Humidity", "70")
    :key => tab.press_in("Wind at 2 km", "right")
    :undo => tab.click("Undo")
    :redo => tab.click("Redo")
    :drag => mouse_on(tab, chart).pull([temperature_dot(1, km: 4), temperature_dot(15, km: 4)])
    :cancel => tab.press("escape")
  }
}
