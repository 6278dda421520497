// Presses and drags by a mouse or a finger, and the chart's values that they change.
import test_tabs { BrowserTab, css }
import ../plot { Point }

pub const chart = css(".chart")

// It fills the window, and never scrolls.
pub const whole_window = css("main")

// Its points are in the units of `surface`, which are pixels but on the chart.
pub data Pointer { tab: BrowserTab, surface: Text, finger: Int? }

pub fn mouse_on(tab: BrowserTab, surface: Str) -> Pointer { Pointer { tab, surface, finger: none } }

pub fn finger_on(tab: BrowserTab, surface: Str, number: Int = 1) -> Pointer {
  Pointer { tab, surface, finger: number }
}

pub fn Pointer.press(self, at: Point) {
  if @finger is some(finger) {
    @tab.finger_down(@surface, at.x, at.y, finger: finger)
  } else {
    @move_to(at)
    @tab.pointer_down()
  }
}

pub fn Pointer.move_to(self, to: Point) {
  if @finger is some(finger) {
    @tab.finger_move(@surface, to.x, to.y, finger: finger)
  } else {
    @tab.point_at(@surface, to.x, to.y)
  }
}

pub fn Pointer.lift(self) {
  if @finger is some(finger) { @tab.finger_up(finger: finger) } else { @tab.pointer_up() }
}

// Presses the first point and moves through the rest, without letting go.
pub fn Pointer.pull(self, path: [Point]) {
  @press(path[0])
  for point in path[1..] { @move_to(point) }
}

pub fn Pointer.drag(self, path: [Point]) {
  @pull(path)
  @lift()
}

pub fn Pointer.click(self, at: Point) { @drag([at]) }

// As a point of the window.
pub fn middle_of(tab: BrowserTab, target: Str) -> Point {
  area = tab.bounding_box(target)
  Point { x: area.x + area.width / 2.0, y: area.y + area.height / 2.0 }
}

pub fn temperatures(tab: BrowserTab) -> Text { tab.texts(css(".temperature text")).join(" ") }
pub fn humidities(tab: BrowserTab) -> Text { tab.texts(css(".humidity text")).join(" ") }
