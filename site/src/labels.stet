// Where the chart writes its temperatures, and the word that names the condensation height.
import ./air { Air, Level, level_count }
import ./bubble { Ending }
import ./plot { Curve, Point, plot_left, plot_right, y_of }

pub const dot_radius = 5.5

// The room that's left for each letter, which is enough for a wide font.
const letter_width = 6.5
const ascent = 12.0
const descent = 3.0

// How far from its dot a temperature can end.
const label_reach = 36.0

const plot_middle = (plot_left + plot_right) / 2.0

// `at` is the middle of the words' baseline.
pub data Label { words: Text, at: Point }

data Area { left: F64, right: F64, top: F64, bottom: F64 }

// A temperature is written on the side away from the bubble's curve, if there's room there. One
// that's level with the word Condensation keeps to its dot's half of the plot, to leave it the
// other.
pub fn temperature_label(sample: Air, ending: Ending, level: Level) -> Label {
  dot = Curve.temperature.point_at(sample, level)
  is_bubble_cooler = ending is :stalled(height) and dot.y < y_of(height)
  y = if level == 0 { dot.y - 4.0 } else { dot.y + 4.0 }
  is_level_with_word = (y - condensation_baseline(sample)).abs() < ascent + descent + 0.5
  is_on_right = if is_level_with_word and (dot.x - plot_middle).abs() < label_reach {
    dot.x > plot_middle
  } else {
    dot.x < plot_left + label_reach or (is_bubble_cooler and dot.x < plot_right - label_reach)
  }

  x = if is_on_right { dot.x + 22.0 } else { dot.x - 22.0 }
  Label { words: "{sample.temperatures[level]}°", at: Point { x, y } }
}

// It's at the left end of its line, unless a temperature is in the way. The right end is then free,
// as the word isn't tall enough to meet two levels, and one dot and its label can't span both ends.
pub fn condensation_label(sample: Air, ending: Ending) -> Label {
  tested claim not result.touches_a_temperature(sample, ending)

  y = condensation_baseline(sample)
  var label = Label { words: "Condensation", at: Point { x: plot_left + 39.25, y } }
  if label.touches_a_temperature(sample, ending) { label.at.x = plot_right - 39.25 }
  label
}

fn condensation_baseline(sample: Air) -> F64 { y_of(sample.condensation_height()) - 4.0 }

fn Label.touches_a_temperature(self, sample: Air, ending: Ending) -> Bool {
  for level in 0..level_count {
    if @area().touches(area_of_dot(Curve.temperature.point_at(sample, level))) { return true }
    if @area().touches(temperature_label(sample, ending, level).area()) { return true }
  }

  false
}

fn Label.area(self) -> Area {
  reach = F64(@words.char_count()) * letter_width / 2.0
  Area { left: @at.x - reach, right: @at.x + reach, top: @at.y - ascent, bottom: @at.y + descent }
}

fn area_of_dot(dot: Point) -> Area {
  Area {
    left: dot.x - dot_radius,
    right: dot.x + dot_radius,
    top: dot.y - dot_radius,
    bottom: dot.y + dot_radius,
  }
}

fn Area.touches(self, other: Area) -> Bool {
  @left <= other.right and other.left <= @right and @top <= other.bottom and other.top <= @bottom
}
