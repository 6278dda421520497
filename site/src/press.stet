// Tells a press that's meant to change the air from one that isn't.

// How many pixels a click can slip by. The hundredth allows for the rounding of a pointer's place.
const click_slack = 3.01

// A browser has decided whether a finger is scrolling after about this many pixels.
const finger_slack = 8.0

type Device = mouse | pen | finger

// A pointer that's down. `x` and `y` are where in the window it landed.
pub type Press {
  pub readonly pointer: Int,
  device: Device,
  x: F64,
  y: F64,
  is_on_words: Bool,
  has_moved: Bool = false,
  has_gone_sideways: Bool = false,
}

pub fn Press.new(event: PointerEvent, is_on_words: Bool = false) -> Press {
  device: Device = if event.touch { :finger } else if event.pen { :pen } else { :mouse }
  Press { pointer: event.id, device, x: event.client_x, y: event.client_y, is_on_words }
}

pub fn Press.follow(edit self, event: PointerEvent) {
  (across, down) = ((event.client_x - @x).abs(), (event.client_y - @y).abs())
  distance = across.hypot(down)
  if distance > click_slack { @has_moved = true }
  if across > down and distance > finger_slack { @has_gone_sideways = true }
}

pub fn Press.is_mouse(self) -> Bool { @device == :mouse }

// Until a finger goes sideways or is lifted, it may be starting to scroll the controls.
pub fn Press.may_be_scroll(self) -> Bool { @device == :finger and not @has_gone_sideways }

pub fn Press.is_click_on_words(self) -> Bool { @is_on_words and not @has_moved }
