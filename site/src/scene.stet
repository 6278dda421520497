// All that the picture shows: the weather that was ordered, its clouds, and the hour.
import ./air { Air }
import ./cloud {
  Cloud, grow, is_all_above_condensation, is_flown_through, spreads_only_after_cooling,
}
import ./daylight { TimeOfDay }
import ./layers { Layer, layers_in }
import ./scud { Scud, scud_in }
import ./thermals { Seed }

pub data Weather { air: Air, seed: Seed }

pub type Scene {
  pub readonly weather: Weather,
  pub readonly cloud: Cloud,
  pub readonly layers: List<Layer>,
  pub readonly scud: Scud?,
  pub readonly time: TimeOfDay,
}
  // The cloud is never out of date, and depends on nothing but the weather.
  claim @cloud == grow(@weather.air, @weather.seed)
  claim @cloud.base == @weather.air.condensation_height()
  claim every plume in @cloud.plumes { is_flown_through(plume, @weather.air) }
  claim every plume in @cloud.plumes { is_all_above_condensation(plume, @weather.air) }
  claim every plume in @cloud.plumes { spreads_only_after_cooling(plume, @weather.air) }
  claim @layers == layers_in(@weather.air)
  claim @scud == scud_in(@weather.air)

pub fn Scene.new(weather: Weather, time: TimeOfDay) -> Scene {
  claim result.weather == weather and result.time == time

  air = weather.air
  Scene {
    weather,
    cloud: grow(air, weather.seed),
    layers: layers_in(air),
    scud: scud_in(air),
    time,
  }
}

pub fn Scene.set_weather(edit self, weather: Weather) {
  claim @weather == weather and @time == old @time

  self = Scene(weather, @time)
}

pub fn Scene.set_time(edit self, time: TimeOfDay) {
  // The third rule: changing the light leaves the billows and the layers exactly as they were.
  claim identical(@cloud.billows(), old @cloud.billows())
  claim identical(@layers, old @layers)
  claim @scud == old @scud
  claim @time == time and @weather == old @weather

  @time = time
}
