// Where the sun stands at each time of a summer's day, 40 degrees north of the equator.
import math { tau }
import shading { Vec3, vec3 }

pub const minutes_in_a_day = 1440

const latitude = F64(40).to_radians()
const declination = F64(20).to_radians()
const solar_noon = 12 * 60

// The view is to the northeast. So dawn breaks behind the cloud, and the afternoon lights its face.
const facing = F64(30).to_radians()

// Once the sun is this many degrees down, a full moon lights the scene from the opposite side.
const end_of_twilight: F32 = -10

// Minutes after midnight.
pub type TimeOfDay = Int where 0 <= it < minutes_in_a_day

// `direction` points at the sun, with x to the right, y up and z away. `elevation` is in degrees.
pub data Sun { direction: Vec3, elevation: F32 }

pub fn Sun.at(time: TimeOfDay) -> Sun {
  turn = F64(time - solar_noon) / F64(minutes_in_a_day) * tau
  east = -declination.cos() * turn.sin()
  north = latitude.cos() * declination.sin() - latitude.sin() * declination.cos() * turn.cos()
  up = latitude.sin() * declination.sin() + latitude.cos() * declination.cos() * turn.cos()
  right = east * facing.cos() - north * facing.sin()
  away = east * facing.sin() + north * facing.cos()
  Sun { direction: vec3(F32(right), F32(up), F32(away)), elevation: F32(up.asin().to_degrees()) }
}

pub fn Sun.is_gone(self) -> Bool { @elevation < end_of_twilight }

// Points at the sun, or at night the moon.
pub fn Sun.toward_light(self) -> Vec3 {
  if @is_gone() { @direction * -1.0 } else { @direction }
}

pub fn clock_text(time: TimeOfDay) -> Text {
  hour = time / 60
  half = if hour < 12 { "am" } else { "pm" }
  "{(hour + 11) % 12 + 1}:{(time % 60).zero_pad(2)} {half}"
}

pub fn name_of_light(time: TimeOfDay) -> Str {
  sun = Sun.at(time)
  is_early = time < solar_noon
  if sun.is_gone() { return "Moonlight" }
  if sun.elevation < -2.0 {
    return if is_early { "First light" } else { "Afterglow" }
  }

  if sun.elevation < 3.0 {
    return if is_early { "Sunrise" } else { "Sunset" }
  }

  if sun.elevation < 14.0 { return "Golden hour" }
  if (time - solar_noon).abs() <= 60 { return "Midday" }
  if is_early { "Morning" } else { "Afternoon" }
}
