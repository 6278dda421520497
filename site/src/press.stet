// Tells a press that's meant to change the air from one that isn't.

// In pixels. A browser has decided whether a finger is scrolling at about this distance.
const finger_slack = 8.0

type Device = mouse | pen | finger

// A pointer that's down. `x` and `y` are where in the window it landed.
pub type Press {
  pub readonly pointer: Int,
  device: Device,
  x: F64,
  y: F64,
  has_gone_sideways: Bool = false,
}

pub fn Press.new(event: PointerEvent) -> Press {
  device: Device = if event.touch { :finger } else if event.pen { :pen } else { :mouse }
  Press { pointer: event.id, device, x: event.client_x, y: event.client_y }
}

pub fn Press.follow(edit self, event: PointerEvent) {
  (across, down) = ((event.client_x - @x).abs(), (event.client_y - @y).abs())
  if across > down and across.hypot(down) > finger_slack { @has_gone_sideways = true }
}

pub fn Press.is_mouse(self) -> Bool { @device == :mouse }

// Until a finger goes sideways or is lifted, it may be starting to scroll the controls.
pub fn Press.may_be_scroll(self) -> Bool { @device == :finger and not @has_gone_sideways }
