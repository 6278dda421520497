// What the page knows, and every way in which a person can change it.
import extra/undo { History }
import ./air { Air, GroundHumidity, Level }
import ./daylight { TimeOfDay }
import ./growth
import ./heading { Heading }
import ./plot { Curve, Point, Stroke }
import ./presets { Preset }
import ./report { Report }
import ./scene { Scene, Weather }
import ./thermals { seed_count }

const first_weather = Weather { air: Preset.thunderhead.air(), seed: 1 }
const first_time = 17 * 60 + 45

pub var scene = first_scene()
pub var shows_trails = false

var history = History<Weather>.new()
var stroke: Stroke? = none

// The weather after the last finished change. The scene's differs from it during a drag.
var settled = first_weather

pub live report = Report.of(@scene.cloud)
pub live heading = Heading.of(@report, @scene.layers)
pub live can_undo = @history.can_undo()
pub live can_redo = @history.can_redo()
pub live is_drawing = @stroke is not none

fn first_scene() -> Scene { Scene(first_weather, first_time) }

// Starts from a sky that came in a link. That isn't a step to undo.
pub fn open(weather: Weather, time: TimeOfDay) {
  @scene = Scene(weather, time)
  @settled = weather
}

pub fn set_time(time: TimeOfDay) {
  // The third rule, for the scene that's on the page.
  claim identical(@scene.cloud, old @scene.cloud)
  claim identical(@scene.layers, old @scene.layers)
  claim @scene.scud == old @scene.scud
  claim @scene.time == time and @scene.weather == old @scene.weather

  @scene.set_time(time)
}

pub fn toggle_trails() { @shows_trails = not @shows_trails }

pub fn choose(preset: Preset) {
  order(Weather { ..@scene.weather, air: preset.air() })
  growth.start_over()
}

pub fn release_new_bubbles() {
  order(Weather { ..@scene.weather, seed: (@scene.weather.seed + 1) % seed_count })
  growth.start_over()
}

pub fn nudge(curve: Curve, level: Level, by: Int) {
  var changed = @scene.weather.air
  curve.set(edit changed, level, curve.value_at(@scene.weather.air, level) + by)
  order(Weather { ..@scene.weather, air: changed })
}

// A slide or a stroke is only tried out, until `settle` or `take_back` ends it.
pub fn slide_humidity(humidity: GroundHumidity) {
  try_out(Air { ..@scene.weather.air, ground_humidity: humidity })
}

pub fn begin_stroke(at: Point) {
  settle()
  @stroke = Stroke(at, @scene.weather.air)
}

pub fn extend_stroke(to: Point) {
  var changed = copy @scene.weather.air
  if edit @stroke is some(stroke) { stroke.extend(to, edit changed) }
  try_out(changed)
}

// Ends the change that's under way, and leaves no trace of it.
pub fn take_back() {
  @stroke = none
  show(@settled)
}

pub fn step_back() {
  settle()
  @history.undo(edit @settled)
  show(@settled)
}

pub fn step_forward() {
  settle()
  @history.redo(edit @settled)
  show(@settled)
}

// Ends the change that's under way, and makes all of it one step for Undo.
pub fn settle() {
  @stroke = none
  if @settled == @scene.weather { return }
  @history.record(@settled)
  @settled = @scene.weather
}

fn order(weather: Weather) {
  settle()
  show(weather)
  settle()
}

fn try_out(changed: Air) { show(Weather { ..@scene.weather, air: changed }) }

fn show(weather: Weather) {
  if weather == @scene.weather { return }
  @scene.set_weather(weather)
  growth.skip_to_end()
}
