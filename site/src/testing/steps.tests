// Steps and questions that the page's tests share.
import test_tabs { BrowserTab, becomes_true, css, open_blank_tab }
import ./dots { temperature_dot }
import ./pointer { chart, mouse_on }

// Opens the page without its animations.
pub fn open_page(address: Str = "/") -> BrowserTab {
  tab = open_blank_tab()
  tab.set_reduced_motion(true)
  tab.visit(address)
  tab
}

pub fn open_still(address: Str = "/") -> BrowserTab {
  tab = open_page(address: address)
  wait_for_paint(tab)
  tab
}

pub fn wait_for_paint(tab: BrowserTab) {
  expect becomes_true(20s, () => tab.attribute(css(".picture"), "aria-busy") == "false")
}

// Every way to change the sky that a link holds.
pub type Change = preset | bubbles | hour | humidity | key | undo | redo | drag | cancel

pub fn make(change: Change, tab: BrowserTab) {
  match change {
    :preset => tab.click("Towers")
    :bubbles => tab.click("New bubbles")
    :hour => tab.type("Hour", "400")
    :humidity => tab.type("Humidity", "70")
    :key => tab.press_in("Wind at 2 km", "right")
    :undo => tab.click("Undo")
    :redo => tab.click("Redo")
    :drag => mouse_on(tab, chart).pull([temperature_dot(1, km: 4), temperature_dot(15, km: 4)])
    :cancel => tab.press("escape")
  }
}
