// The slider for the humidity at the ground.
import ./gestures
import ./state

pub view Moisture() {
  humidity = state.scene.weather.air.ground_humidity

  // On the slider itself, `on.pointermove` would capture the mouse away from the knob.
  <div class="moisture" on.pointermove={gestures.move_on_slider(event)}>
    <label for="humidity">"Humidity"</label>
    <input
      id="humidity"
      type="range"
      min="10"
      max="90"
      value={humidity}
      on.input={gestures.move_knob(value)}
      on.change={gestures.rest_knob()}
      on.pointerdown={gestures.press_slider(event)}
      on.pointerup={gestures.lift_from_slider()}
      on.pointercancel={gestures.cancel_on_slider(event)}
      on.touchend={gestures.end_touch_on_slider()}
      on.touchcancel={gestures.end_touch_on_slider()}
    />
    <span>"{humidity}%"</span>
  </div>
}
