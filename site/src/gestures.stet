// Turns what pointers do on the chart and the Humidity slider into changes of the air. On either,
// a change is tried out while the grip counts, settled when it's lifted, and taken back if the
// browser cancels it.
import ./air { GroundHumidity }
import ./grip { Grip }
import ./plot { Point }
import ./state

// This only matters while its stroke lasts, which Escape or any other change can cut short.
var on_chart = Grip.free
var on_slider = Grip.free

// The browser moves the slider's knob as soon as a finger lands, and may go on moving it as that
// finger scrolls. So the knob's place waits here until the grip counts.
var knob: GroundHumidity? = none

// A finger or a pen on the chart may be about to scroll the controls, but a mouse never is.
pub live is_held_by_mouse = state.is_drawing and @on_chart.is_by_mouse()

pub fn press_chart(event: PointerEvent, at: Point, is_on_words: Bool) {
  if state.is_drawing and not @on_chart.is_by(event) { return }
  @on_chart = Grip.of(event, is_on_words: is_on_words)
  state.begin_stroke(at)
}

pub fn move_on_chart(event: PointerEvent, to: Point) {
  if not is_drawing_with(event) { return }
  @on_chart.follow(event)
  if @on_chart.counts() { state.extend_stroke(to) }
}

pub fn lift_from_chart(event: PointerEvent, at: Point) {
  if not is_drawing_with(event) { return }
  @on_chart.lift()
  move_on_chart(event, at)
  state.settle()
}

pub fn cancel_on_chart() {
  if state.is_drawing { state.take_back() }
}

fn is_drawing_with(event: PointerEvent) -> Bool { state.is_drawing and @on_chart.is_by(event) }

pub fn press_slider(event: PointerEvent) { @on_slider = Grip.of(event) }

pub fn move_on_slider(event: PointerEvent) {
  @on_slider.follow(event)
  follow_knob()
}

pub fn lift_from_slider() {
  @on_slider.lift()
  follow_knob()
  state.settle()
}

pub fn cancel_on_slider(event: PointerEvent) {
  @on_slider.give_way(event)
  state.take_back()
}

// A canceled finger sends no more pointer events, so only this tells that its scroll is over.
pub fn end_touch_on_slider() {
  @on_slider = :free
  @knob = none
}

// The keys move the knob too, and each of their moves ends with `rest_knob`.
pub fn move_knob(humidity: GroundHumidity) {
  @knob = humidity
  follow_knob()
}

pub fn rest_knob() { state.settle() }

fn follow_knob() {
  if @on_slider.counts() and @knob.take() is some(humidity) { state.slide_humidity(humidity) }
}
