// The slider for the humidity at the ground.
import ./air { Humidity }
import ./press { Press }
import ./state

pub view Moisture() {
  // The browser moves the knob as soon as a finger lands, and may go on moving it as that finger
  // scrolls. So the knob's place is only an offer, until the press is known not to be a scroll.
  var press: Press? = none
  var offer: Humidity? = none

  fn slide(humidity: Humidity) {
    @offer = humidity
    accept_offer()
  }

  fn accept_offer() {
    if @press is some(press) and press.may_be_scroll() { return }
    if @offer.take() is some(humidity) { state.slide_humidity(humidity) }
  }

  fn follow(event: PointerEvent) {
    if edit @press is some(press) and press.pointer == event.id { press.follow(event) }
    accept_offer()
  }

  fn let_go() {
    @press = none
    accept_offer()
    state.settle()
  }

  // The browser has taken the pointer to scroll with, even if it had set off sideways. A fresh
  // press refuses its offers until the touch ends.
  fn give_way(event: PointerEvent) {
    @press = Press(event)
    state.take_back()
  }

  fn forget_touch() {
    @press = none
    @offer = none
  }

  humidity = state.scene.weather.air.humidity

  // On the slider itself, `on.pointermove` would capture the mouse away from the knob.
  <div class="moisture" on.pointermove={follow(event)}>
    <label for="humidity">"Humidity"</label>
    <input
      id="humidity"
      type="range"
      min="10"
      max="90"
      value={humidity}
      on.input={slide(value)}
      on.change={state.settle()}
      on.pointerdown={@press = Press(event)}
      on.pointerup={let_go()}
      on.pointercancel={give_way(event)}
      on.touchend={forget_touch()}
      on.touchcancel={forget_touch()}
    />
    <span>"{humidity}%"</span>
  </div>
}
