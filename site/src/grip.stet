// Tells a press that's meant to change the air from one that isn't.

// How many pixels a click can slip by. The hundredth allows for the rounding of a pointer's place.
const click_slack = 3.01

// A browser has decided whether a finger is scrolling after about this many pixels.
const finger_slack = 8.0

// A pointer that went down at `x` and `y` in the window, and what it may yet turn out to be.
pub type Press {
  pointer: Int,
  is_mouse: Bool,
  x: F64,
  y: F64,
  may_be_scroll: Bool,
  may_be_click_on_words: Bool,
}

// What has hold of a control. It's `scrolling` once the browser has taken its finger to scroll
// with.
pub type Grip = free | pressed(Press) | scrolling

pub fn Grip.of(event: PointerEvent, is_on_words: Bool = false) -> Grip {
  :pressed(Press {
    pointer: event.id,
    is_mouse: not event.touch and not event.pen,
    x: event.client_x,
    y: event.client_y,
    may_be_scroll: event.touch,
    may_be_click_on_words: is_on_words,
  })
}

// Whether the control may change the air now. A finger counts once it isn't scrolling, which is
// known when it sets off sideways or is lifted.
pub fn Grip.counts(self) -> Bool {
  match self {
    :free => true
    :pressed(press) => not press.may_be_scroll and not press.may_be_click_on_words
    :scrolling => false
  }
}

pub fn Grip.follow(edit self, event: PointerEvent) {
  if edit self is :pressed(press) and press.pointer == event.id {
    (across, down) = ((event.client_x - press.x).abs(), (event.client_y - press.y).abs())
    distance = across.hypot(down)
    if distance > click_slack { press.may_be_click_on_words = false }
    if across > down and distance > finger_slack { press.may_be_scroll = false }
  }
}

pub fn Grip.lift(edit self) {
  if edit self is :pressed(press) { press.may_be_scroll = false } else { self = :free }
}

// The browser has canceled the pointer, which it may do even after a finger has set off sideways.
pub fn Grip.give_way(edit self, event: PointerEvent) {
  self = if event.touch { :scrolling } else { :free }
}

pub fn Grip.is_by(self, event: PointerEvent) -> Bool {
  self is :pressed(press) and press.pointer == event.id
}

pub fn Grip.is_by_mouse(self) -> Bool { self is :pressed(press) and press.is_mouse }
