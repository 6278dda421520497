// The chart of temperature, humidity and wind against height, whose points can be dragged.
import browser
import ./air { Level, ceiling, cloudy_humidity, level_count, level_spacing }
import ./bubble { Reading }
import ./gestures
import ./labels { condensation_label, dot_radius, temperature_label }
import ./plot {
  Curve, Point, calm_x, chart_height, chart_width, halo_radius, humidity_left, humidity_right,
  humidity_x, plot_left, plot_right, temperature_point, wind_left, wind_step, y_of,
}
import ./state
import ./thermals

const top = y_of(ceiling)
const ground = y_of(0)

live ordered = state.scene.weather.air
live flight = thermals.strongest_flight(@ordered)
live trail = @flight.trail

pub view Chart() {
  <svg
    class="chart"
    viewBox="0 0 {chart_width} {chart_height}"
    role="group"
    aria-label="Temperature, humidity and wind at each height"
    on.pointerdown={if event.button == 0 { take_hold(event) }}
    on.pointermove={gestures.move_on_chart(event, point_of(event))}
    on.pointerup={gestures.lift_from_chart(event, point_of(event))}
    on.pointercancel={gestures.cancel_on_chart()}
  >
    <g aria-hidden="true">
      <Paper/>
      <BubblePath/>
      <polyline class="air" points={outline_of(:temperature)}/>
      <polyline class="humidity" points={outline_of(:humidity)}/>
    </g>
    for curve in Curve.all {
      for level in 0..level_count { <Handle curve={curve} level={level}/> }
    }
  </svg>
  <ul class="legend">
    <li class="air">"Air"</li>
    <li class="bubble">"Bubble"</li>
    <li class="warmer">"Warmer: climbs"</li>
    <li class="cooler">"Cooler: slows"</li>
  </ul>
}

fn take_hold(event: PointerEvent) {
  gestures.press_chart(event, point_of(event), is_on_words: is_on_words(event))
}

// A word counts even where a curve or a dot's halo is drawn over it, but not under a dot or arrow.
fn is_on_words(event: PointerEvent) -> Bool {
  stack = document.elements_from_point(event.client_x, event.client_y)
  front = stack.first_where(it => it.matches("text, .handle > :not(.halo)")) else return false
  front.matches("text")
}

fn point_of(event: PointerEvent) -> Point {
  Point { x: event.x * chart_width / event.width, y: event.y * chart_height / event.height }
}

fn points_text(points: [Point]) -> Text {
  points.map(point => "{point.x.to_fixed(1)},{point.y.to_fixed(1)}").join(" ")
}

fn outline_of(curve: Curve) -> Text {
  points_text(List.filled_by(level_count, level => curve.point_at(@ordered, level)))
}

view Column(title: Str, left: F64, right: F64) {
  <rect class="well" x={left} y={top} width={right - left} height={ground - top}/>
  <text class="title" x={(left + right) / 2.0} y="11">{title}</text>
}

view Paper() {
  cloudy_x = humidity_x(cloudy_humidity)

  <clipPath id="plot">
    <rect x={plot_left} y={top} width={plot_right - plot_left} height={ground - top}/>
  </clipPath>
  <text class="height" x={plot_left - 2.0} y="11">"km"</text>
  <Column title="Temperature, °C" left={plot_left} right={plot_right}/>
  <Column title="Humidity, %" left={humidity_left} right={humidity_right}/>
  <Column title="Wind, km/h" left={wind_left} right={chart_width}/>
  <rect
    class="cloudy"
    x={cloudy_x}
    y={top}
    width={humidity_right - cloudy_x}
    height={ground - top}
  />
  <line class="cloudy" x1={cloudy_x} x2={cloudy_x} y1={top} y2={ground}/>
  <text class="cloudy" x={cloudy_x} y={ground + 18.0}>"{cloudy_humidity}%"</text>
  for percent in [30, 60] {
    x = humidity_x(percent)
    <line class="rule" x1={x} x2={x} y1={top} y2={ground}/>
    <text x={x} y={ground + 18.0}>"{percent}%"</text>
  }
  <line class="rule" x1={calm_x} x2={calm_x} y1={top} y2={ground}/>
  for level in 0..level_count {
    y = y_of(level * level_spacing)
    <line class="rule" x1={plot_left} x2={chart_width} y1={y} y2={y}/>
    <text class="height" x={plot_left - 4.0} y={y + 3.5}>"{kilometers_up(level)}"</text>
  }
  for tens in -9..=4 {
    foot = temperature_point(tens * 1000, 0)
    <polyline
      class="rule"
      clip-path="url(#plot)"
      points={points_text([foot, temperature_point(tens * 1000, ceiling)])}
    />
    if foot.x > plot_left { <text x={foot.x} y={ground + 18.0}>"{tens * 10}°"</text> }
  }
}

fn kilometers_up(level: Level) -> Int { level * level_spacing / 1000 }

// The strongest bubble's temperature as it climbs, shaded by how it compares with the air.
view BubblePath() {
  base = y_of(state.scene.cloud.base)
  label = condensation_label(@ordered, @flight.ending)

  <g clip-path="url(#plot)">
    <polygon class="warmer" points={gap_outline(@trail, is_warmer: true)}/>
    <polygon class="cooler" points={gap_outline(@trail, is_warmer: false)}/>
    <polyline
      class="bubble"
      points={points_text(@trail.map(it => temperature_point(it.temperature, it.height)))}
    />
    <line class="base" x1={plot_left} x2={plot_right} y1={base} y2={base}/>
    <text class="base" x={label.at.x} y={label.at.y}>{label.words}</text>
  </g>
}

// Goes up the bubble's curve wherever it's on the one side of the air's, and back down the air's.
fn gap_outline(readings: [Reading], is_warmer: Bool) -> Text {
  along_air = readings.map(it => temperature_point(@ordered.temperature_at(it.height), it.height))
  var along_bubble = List<Point>()
  for i, reading in readings {
    point = temperature_point(reading.temperature, reading.height)
    along_bubble.push(if (point.x > along_air[i].x) == is_warmer { point } else { along_air[i] })
  }

  points_text(along_bubble + along_air.reversed())
}

view Handle(curve: Curve, level: Level) {
  live point = curve.point_at(@ordered, level)
  live amount = curve.value_at(@ordered, level)

  fn press(event: KeyEvent) {
    // These are the browser's shortcuts, such as Back.
    if event.alt or event.ctrl or event.meta { return }
    steps = match event.key {
      "ArrowRight" | "ArrowUp" => 1
      "ArrowLeft" | "ArrowDown" => -1
      "PageUp" => 5
      "PageDown" => -5
      else => return
    }

    event.prevent_default()
    state.nudge(curve, level, by: if curve == :wind { steps * wind_step } else { steps })
  }

  (lowest, highest) = curve.range_at(level)

  <g
    class="handle {curve.name}"
    role="slider"
    tabindex="0"
    aria-label="{curve.label} at {kilometers_up(level)} km"
    aria-valuenow={@amount}
    aria-valuemin={lowest}
    aria-valuemax={highest}
    transform="translate({@point.x} {@point.y})"
    on.keydown={press(event)}
  >
    <circle class="halo" r={halo_radius}/>
    if curve == :wind {
      <line x2={calm_x - @point.x}/>
      if @amount == 0 {
        <circle r="4"/>
      } else {
        <path d="M-3 -5.5 L6 0 L-3 5.5Z" transform="scale({@amount.sign()} 1)"/>
      }
      <text x={calm_x - @point.x - F64(if @amount < 0 { -16 } else { 16 })} y="-4">
        "{@amount.abs()}"
      </text>
    } else if curve == :humidity {
      <circle r={dot_radius}/>
      <text x={if @amount > 50 { -18 } else { 16 }} y={if level == 0 { -4 } else { 4 }}>
        "{@amount}"
      </text>
    } else {
      label = temperature_label(@ordered, @flight.ending, level)
      <circle r={dot_radius}/>
      <text x={label.at.x - @point.x} y={label.at.y - @point.y}>{label.words}</text>
    }
  </g>
}
