// Where the chart draws a value, in its own units. The scales are written out here, and not taken
// from plot.stet, so that a slip there shows.
import ../plot { Point }

pub fn temperature_dot(degrees: Int, km: Int) -> Point {
  dot_at(18.0 + F64((degrees + 5 * km + 15) * 28) / 10.0, km)
}

pub fn humidity_dot(percent: Int, km: Int) -> Point {
  dot_at(194.0 + F64((percent - 10) * 12) / 10.0, km)
}

pub fn wind_dot(speed: Int, km: Int) -> Point { dot_at(345.0 + F64(speed) / 4.0, km) }

pub fn dot_at(x: F64, km: Int) -> Point { Point { x, y: 344.0 - 19.5 * F64(km) } }

pub fn shifted(point: Point, right: F64 = 0.0, down: F64 = 0.0) -> Point {
  Point { x: point.x + right, y: point.y + down }
}
