// Reads what's on the page's canvases.
import test_tabs { BrowserTab, TestColor, css }
import ../cloud { Cloud, grow }
import ../paint/camera { Camera }
import ../presets { Preset }

// How opaque the cloud's canvas is at a point, given as shares of its width and height.
pub fn cloud_at(tab: BrowserTab, across: F64, down: F64) -> Int {
  frame = tab.bounding_box(css(".picture"))
  tab.color_at(css("#cloud"), even(across * frame.width), even(down * frame.height)).a
}

// The even pixels each have a ray of their own, and the others may be blended from them.
pub fn even(pixels: F64) -> F64 { (pixels / 2.0).floor() * 2.0 }

// The same, at 48 points all over the sky.
pub fn outline(tab: BrowserTab) -> List<Int> {
  List.filled_by(48, i => cloud_at(tab, 0.15 + F64(i % 8) * 0.1, 0.2 + F64(i / 8) * 0.1))
}

// The color of a canvas where a place in a preset's sky is drawn.
pub fn color_of(tab: BrowserTab, canvas: Str, preset: Preset, place: (Int, Int, Int)) -> TestColor {
  (x, y) = camera_on(tab, grow(preset.air(), 1)).project(place.0, place.1, place.2)
  tab.color_at(css(canvas), x, y)
}

pub fn camera_on(tab: BrowserTab, grown: Cloud) -> Camera {
  frame = tab.bounding_box(css(".picture"))
  Camera.framing(grown, frame.width.round().to_int_clamped(), frame.height.round().to_int_clamped())
}
