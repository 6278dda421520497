// The air that someone orders: its temperature, wind and humidity at each height.

pub const level_count = 9
pub const levels_aloft = level_count - 1
pub const level_spacing = 2000
pub const ceiling = (level_count - 1) * level_spacing
pub const strongest_wind = 120
pub const driest = 10

// Air that's more humid than this is cloud.
pub const cloudy_humidity = 90

// One of the heights at which the air can be set. Level 0 is the ground.
pub type Level = Int where 0 <= it < level_count

// Meters above the ground.
pub type Height = Int where 0 <= it <= ceiling

// Whole degrees Celsius.
pub type Degrees = Int where -95 <= it <= 45

// Hundredths of a degree Celsius. The rules use whole numbers, so that comparisons are exact.
pub type Temperature = Int

// Kilometers an hour. A positive wind blows toward the right of the picture.
pub type Wind = Int where -strongest_wind <= it <= strongest_wind

// The relative humidity at the ground, in percent.
pub type GroundHumidity = Int where driest <= it <= 90

// The same at a higher level, where the air can be saturated.
pub type HumidityAloft = Int where driest <= it <= 100

pub data Air {
  temperatures: [Degrees; level_count],
  winds: [Wind; level_count],
  ground_humidity: GroundHumidity,

  // From level 1 up.
  humidities_aloft: [HumidityAloft; levels_aloft],
}

// Each level can be set within 60 degrees, in a range that is colder higher up.
pub fn coldest(level: Level) -> Degrees { -15 - 10 * level }
pub fn warmest(level: Level) -> Degrees { 45 - 10 * level }

pub fn wettest(level: Level) -> Int {
  if level == 0 { 90 } else { 100 }
}

pub fn Air.set_temperature(edit self, level: Level, degrees: Int) {
  @temperatures[level] = degrees.clamp(coldest(level), warmest(level))
}

pub fn Air.set_wind(edit self, level: Level, wind: Int) {
  @winds[level] = wind.clamp(-strongest_wind, strongest_wind)
}

pub fn Air.set_humidity(edit self, level: Level, percent: Int) {
  allowed = percent.clamp(driest, wettest(level))
  if level == 0 { @ground_humidity = allowed } else { @humidities_aloft[level - 1] = allowed }
}

pub fn Air.humidity_of(self, level: Level) -> Int {
  if level == 0 { @ground_humidity } else { @humidities_aloft[level - 1] }
}

// The air of an old link, which has the ground's humidity at every height.
pub spec fn Air.is_evenly_humid(self) -> Bool {
  every level in 0..levels_aloft { @humidities_aloft[level] == @ground_humidity }
}

pub fn Air.temperature_at(self, height: Height) -> Temperature {
  // The air that the bubbles meet passes through every point that was set.
  claim if height % level_spacing == 0 { result == @temperatures[height / level_spacing] * 100 }

  // Between two of them it follows a straight line, to within a hundredth of a degree.
  claim if height < ceiling {
    (level, past) = (height / level_spacing, height % level_spacing)
    weighted = @temperatures[level] * (level_spacing - past) + @temperatures[level + 1] * past
    (result * level_spacing - weighted * 100).abs() < level_spacing
  }

  below = level_below(height)
  between(@temperatures[below] * 100, @temperatures[below + 1] * 100, height)
}

pub fn Air.wind_at(self, height: Height) -> Int {
  below = level_below(height)
  between(@winds[below], @winds[below + 1], height)
}

// In hundredths of a percent.
pub fn Air.humidity_at(self, height: Height) -> Int {
  // It follows a straight line between the points that were set, as the temperature does.
  claim if height % level_spacing == 0 { result == @humidity_of(height / level_spacing) * 100 }
  claim if height < ceiling {
    (level, past) = (height / level_spacing, height % level_spacing)
    weighted = @humidity_of(level) * (level_spacing - past) + @humidity_of(level + 1) * past
    (result * level_spacing - weighted * 100).abs() < level_spacing
  }

  // An old link's bubbles meet exactly the humidity that they always did.
  claim if @is_evenly_humid() { result == @ground_humidity * 100 }

  below = level_below(height)
  between(@humidity_of(below) * 100, @humidity_of(below + 1) * 100, height)
}

fn level_below(height: Height) -> Level { min(height / level_spacing, level_count - 2) }

fn between(lower: Int, upper: Int, height: Height) -> Int {
  lower + (upper - lower) * (height - level_below(height) * level_spacing) / level_spacing
}

// The temperature at which the ground's air would fog, by the Magnus formula.
pub fn Air.dew_point(self) -> Temperature {
  ground = F64(@temperatures[0])
  vapor = (F64(@ground_humidity) / 100.0).ln() + 17.625 * ground / (243.04 + ground)
  (100.0 * 243.04 * vapor / (17.625 - vapor)).round().to_int_clamped(-20_000, 4500)
}

// The height at which rising air turns to cloud. By Espy's rule, it's 125 m for each degree between
// the ground's temperature and its dew point.
pub fn Air.condensation_height(self) -> Int { (@temperatures[0] * 100 - @dew_point()) * 125 / 100 }
