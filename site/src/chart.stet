// The chart of temperature and wind against height, whose points can be dragged.
import ./air { Level, ceiling, coldest, level_count, level_spacing, strongest_wind, warmest }
import ./bubble { Reading }
import ./labels { condensation_label, dot_radius, temperature_label }
import ./plot {
  Curve, Point, calm_x, chart_height, chart_width, plot_left, plot_right, temperature_point,
  wind_step, y_of,
}
import ./state
import ./thermals

const top = y_of(ceiling)
const ground = y_of(0)

live ordered = state.scene.weather.air
live flight = thermals.strongest_flight(@ordered)
live trail = @flight.trail

pub view Chart() {
  <svg
    class="chart"
    viewBox="0 0 {chart_width} {chart_height}"
    role="group"
    aria-label="Temperature and wind at each height"
    on.pointerdown={if event.button == 0 { state.begin_drag(event.id, point_of(event)) }}
    on.pointermove={state.continue_drag(event.id, point_of(event))}
    on.pointerup={state.end_drag(event.id, point_of(event))}
    on.pointercancel={state.cancel_drag()}
  >
    <g aria-hidden="true">
      <Paper/>
      <BubblePath/>
      <polyline
        class="air"
        points={points_text(
          List.filled_by(level_count, level => Curve.temperature.point_at(@ordered, level))
        )}
      />
    </g>
    for curve in Curve.all {
      for level in 0..level_count { <Handle curve={curve} level={level}/> }
    }
  </svg>
  <ul class="legend">
    <li class="air">"Air"</li>
    <li class="bubble">"Bubble"</li>
    <li class="warmer">"Warmer: climbs"</li>
    <li class="cooler">"Cooler: slows"</li>
  </ul>
}

fn point_of(event: PointerEvent) -> Point {
  Point { x: event.x * chart_width / event.width, y: event.y * chart_height / event.height }
}

fn points_text(points: [Point]) -> Text {
  points.map(point => "{point.x.to_fixed(1)},{point.y.to_fixed(1)}").join(" ")
}

view Paper() {
  <clipPath id="plot">
    <rect x={plot_left} y={top} width={plot_right - plot_left} height={ground - top}/>
  </clipPath>
  <rect class="well" x={plot_left} y={top} width={plot_right - plot_left} height={ground - top}/>
  <rect class="well" x={calm_x - 44.0} y={top} width="88" height={ground - top}/>
  <text class="title" x={(plot_left + plot_right) / 2.0} y="11">"Temperature, °C"</text>
  <text class="title" x={calm_x} y="11">"Wind, km/h"</text>
  <line class="rule" x1={calm_x} x2={calm_x} y1={top} y2={ground}/>
  for level in 0..level_count {
    y = y_of(level * level_spacing)
    <line class="rule" x1={plot_left} x2={calm_x + 44.0} y1={y} y2={y}/>
    <text class="height" x={plot_left - 4.0} y={y + 3.5}>{height_name(level)}</text>
  }
  for tens in -9..=4 {
    foot = temperature_point(tens * 1000, 0)
    <polyline
      class="rule"
      clip-path="url(#plot)"
      points={points_text([foot, temperature_point(tens * 1000, ceiling)])}
    />
    if foot.x > plot_left { <text x={foot.x} y={ground + 18.0}>"{tens * 10}°"</text> }
  }
}

fn height_name(level: Level) -> Text { "{level * level_spacing / 1000} km" }

// The strongest bubble's temperature as it climbs, shaded by how it compares with the air.
view BubblePath() {
  base = y_of(state.scene.cloud.base)
  label = condensation_label(@ordered, @flight.ending)

  <g clip-path="url(#plot)">
    <polygon class="warmer" points={gap_outline(@trail, is_warmer: true)}/>
    <polygon class="cooler" points={gap_outline(@trail, is_warmer: false)}/>
    <polyline
      class="bubble"
      points={points_text(@trail.map(it => temperature_point(it.temperature, it.height)))}
    />
    <line class="base" x1={plot_left} x2={plot_right} y1={base} y2={base}/>
    <text class="base" x={label.at.x} y={label.at.y}>{label.words}</text>
  </g>
}

// Goes up the bubble's curve wherever it's on the one side of the air's, and back down the air's.
fn gap_outline(readings: [Reading], is_warmer: Bool) -> Text {
  along_air = readings.map(it => temperature_point(@ordered.temperature_at(it.height), it.height))
  var along_bubble = List<Point>()
  for i, reading in readings {
    point = temperature_point(reading.temperature, reading.height)
    along_bubble.push(if (point.x > along_air[i].x) == is_warmer { point } else { along_air[i] })
  }

  points_text(along_bubble + along_air.reversed())
}

view Handle(curve: Curve, level: Level) {
  live point = curve.point_at(@ordered, level)
  live amount = curve.value_at(@ordered, level)

  fn press(event: KeyEvent) {
    // These are the browser's shortcuts, such as Back.
    if event.alt or event.ctrl or event.meta { return }
    steps = match event.key {
      "ArrowRight" | "ArrowUp" => 1
      "ArrowLeft" | "ArrowDown" => -1
      "PageUp" => 5
      "PageDown" => -5
      else => return
    }

    event.prevent_default()
    state.nudge(curve, level, by: if curve == :wind { steps * wind_step } else { steps })
  }

  is_wind = curve == :wind
  name = if is_wind { "Wind" } else { "Temperature" }

  <g
    class="handle {curve.name}"
    role="slider"
    tabindex="0"
    aria-label="{name} at {height_name(level)}"
    aria-valuenow={@amount}
    aria-valuemin={if is_wind { -strongest_wind } else { coldest(level) }}
    aria-valuemax={if is_wind { strongest_wind } else { warmest(level) }}
    transform="translate({@point.x} {@point.y})"
    on.keydown={press(event)}
  >
    <circle class="halo" r="13"/>
    if is_wind {
      <line x2={calm_x - @point.x}/>
      if @amount == 0 {
        <circle r="4"/>
      } else {
        <path d="M-3 -5.5 L6 0 L-3 5.5Z" transform="scale({@amount.sign()} 1)"/>
      }
      <text x={calm_x - @point.x - F64(if @amount < 0 { -16 } else { 16 })} y="-4">
        "{@amount.abs()}"
      </text>
    } else {
      label = temperature_label(@ordered, @flight.ending, level)
      <circle r={dot_radius}/>
      <text x={label.at.x - @point.x} y={label.at.y - @point.y}>{label.words}</text>
    }
  </g>
}
