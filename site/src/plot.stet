// Where things lie on the chart, and what a stroke of the pointer does to the air.
import ./air { Air, Level, Temperature, level_count, level_spacing }
import ./numbers { whole }

pub const chart_width = 380.0
pub const chart_height = 366.0
pub const plot_left = 18.0
pub const plot_right = 186.0
pub const humidity_left = 194.0
pub const humidity_right = humidity_x(100)
pub const calm_x = 345.0
pub const wind_left = calm_x - 35.0
pub const wind_step = 5

// A point lights up when the pointer is this close to it.
pub const halo_radius = 13.0

const ground_y = 344.0
const units_in_a_meter = 0.0195
const units_in_a_degree = 2.8
const units_in_a_percent = 1.2
const units_in_a_wind = 0.25

// A stroke that has gone this many times as far sideways as up or down, which is within about 20
// degrees of level, is taken for a drag by an unsteady hand. A steeper one may be starting a sweep.
// It's a slope chosen to suit the columns' width, and only happens to equal `units_in_a_degree`.
const least_run_of_a_drag = 2.8

pub data Point { x: F64, y: F64 }

pub table Curve | label: Str {
  temperature   | "Temperature"
  humidity      | "Humidity"
  wind          | "Wind"
}

pub fn y_of(height: Int) -> F64 { ground_y - F64(height) * units_in_a_meter }

// As on a forecaster's chart, the scale slides right by 5 degrees a kilometer. That stands ordinary
// air nearly upright, and leaves room to show small differences.
pub fn temperature_point(temperature: Temperature, height: Int) -> Point {
  skewed = F64(temperature) / 100.0 + F64(height) / 200.0
  Point { x: plot_left + (skewed - F64(air.coldest(0))) * units_in_a_degree, y: y_of(height) }
}

pub fn humidity_x(percent: Int) -> F64 {
  humidity_left + F64(percent - air.driest) * units_in_a_percent
}

// The lowest and highest values that a point can have.
pub fn Curve.range_at(self, level: Level) -> (Int, Int) {
  match self {
    :temperature => (air.coldest(level), air.warmest(level))
    :humidity => (air.driest, air.wettest(level))
    :wind => (-air.strongest_wind, air.strongest_wind)
  }
}

pub fn Curve.value_at(self, sample: Air, level: Level) -> Int {
  match self {
    :temperature => sample.temperatures[level]
    :humidity => sample.humidity_of(level)
    :wind => sample.winds[level]
  }
}

pub fn Curve.set(self, edit sample: Air, level: Level, value: Int) {
  match self {
    :temperature => sample.set_temperature(level, value)
    :humidity => sample.set_humidity(level, value)
    :wind => sample.set_wind(level, value)
  }
}

pub fn Curve.point_at(self, sample: Air, level: Level) -> Point {
  (value, height) = (@value_at(sample, level), level * level_spacing)
  match self {
    :temperature => temperature_point(value * 100, height)
    :humidity => Point { x: humidity_x(value), y: y_of(height) }
    :wind => Point { x: calm_x + F64(value) * units_in_a_wind, y: y_of(height) }
  }
}

fn Curve.move_to(self, edit sample: Air, level: Level, x: F64) {
  value = match self {
    :temperature => air.coldest(level) + whole((x - plot_left) / units_in_a_degree)
    :humidity => air.driest + whole((x - humidity_left) / units_in_a_percent)
    :wind => whole((x - calm_x) / units_in_a_wind / F64(wind_step)) * wind_step
  }

  @set(edit sample, level, value)
}

fn nearest_level(y: F64) -> Level {
  whole((ground_y - y) / units_in_a_meter / F64(level_spacing)).clamp(0, level_count - 1)
}

// A stroke drags the point that it began nearest to. If it reaches another level it becomes a
// sweep, and the curve is then drawn along its path.
pub type Stroke {
  curve: Curve,
  start: Point,
  last: Point,

  // Where a sweep would leave that first point. It follows a drag, but not the slant of a sweep
  // that has yet to reach another level.
  anchor_x: F64,
  is_sweep: Bool = false,
}

pub fn Stroke.new(start: Point, sample: Air) -> Stroke {
  Stroke { curve: curve_under(start, sample), start, last: start, anchor_x: start.x }
}

// A point at the edge of its column can be picked up by the part that hangs over the next one.
fn curve_under(pointer: Point, sample: Air) -> Curve {
  nearest =
    Curve.all.min_by(curve => distance_to(curve, pointer, sample)) else panic("there are three")
  if distance_to(nearest, pointer, sample) <= halo_radius { return nearest }
  if pointer.x < (plot_right + humidity_left) / 2.0 { return :temperature }
  if pointer.x < (humidity_right + wind_left) / 2.0 { :humidity } else { :wind }
}

fn distance_to(curve: Curve, pointer: Point, sample: Air) -> F64 {
  point = curve.point_at(sample, nearest_level(pointer.y))
  (point.x - pointer.x).hypot(point.y - pointer.y)
}

pub fn Stroke.extend(edit self, to: Point, edit sample: Air) {
  first = nearest_level(@start.y)
  for level in 0..level_count {
    x = crossing(@last, to, y_of(level * level_spacing)) else continue
    if level == first { @anchor_x = x }
    if level != first and not @is_sweep {
      @is_sweep = true
      @curve.move_to(edit sample, first, @anchor_x)
    }

    @curve.move_to(edit sample, level, x)
  }

  if not @is_sweep { @curve.move_to(edit sample, first, to.x) }
  if is_sideways(@start, to) { @anchor_x = to.x }
  @last = to
}

fn is_sideways(from: Point, to: Point) -> Bool {
  (to.x - from.x).abs() >= least_run_of_a_drag * (to.y - from.y).abs()
}

// Where a move crosses a level line, if it does.
fn crossing(from: Point, to: Point, y: F64) -> F64? {
  if from.y == to.y or y < min(from.y, to.y) or y > max(from.y, to.y) { return none }
  from.x + (to.x - from.x) * (y - from.y) / (to.y - from.y)
}
