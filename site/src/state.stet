// What the page knows, and every way in which a person can change it.
import ./daylight { TimeOfDay }
import ./presets { Preset }
import ./scene { Scene, Weather }

const first_weather = Weather { air: Preset.thunderhead.air(), seed: 1 }
const first_time = 17 * 60 + 45

pub var scene = Scene(first_weather, first_time)

pub fn set_time(time: TimeOfDay) { @scene.set_time(time) }

pub fn choose(preset: Preset) {
  @scene.set_weather(Weather { ..@scene.weather, air: preset.air() })
}
