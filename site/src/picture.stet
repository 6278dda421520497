// The painting, as a stack of canvases. Each is repainted only when what it shows has changed.
import browser
import ./canvases { Canvas }
import ./cloud_canvas { CloudCanvas }
import ./daylight { Sun, clock_text }
import ./paint/brush { Brush }
import ./paint/foreground { paint_foreground }
import ./paint/plain { paint_plain }
import ./paint/palette { Palette, gloom_under }
import ./paint/sky { paint_sky }
import ./paint/storm { paint_lightning, paint_rain, paint_steady_rain }
import ./growth
import ./paint/workings { draw_bubbles, draw_heights, draw_trails }
import ./state

live sun = Sun.at(state.scene.time)
live colors = Palette.at(@sun.elevation).dulled(gloom_under(state.scene.layers))
live description = "{state.heading.title()} over a plain, at {clock_text(state.scene.time)}"

pub view Picture() {
  <div class="picture" aria-busy={cloud_canvas.is_busy} on.mount={canvases.follow_size_of(element)}>
    for canvas in Canvas.all {
      match canvas {
        :backdrop => <canvas id={canvas.name} role="img" aria-label={@description}></canvas>
        :cloud => <CloudCanvas/>
        :lightning => <canvas id={canvas.name} class.striking={strike.running}></canvas>
        else => <canvas id={canvas.name}></canvas>
      }
    }
  </div>
}

task repaint_landscape {
  run while canvases.size is not none
  restart on canvases.size, @sun, @colors

  backdrop = Canvas.backdrop.wiped() else return
  paint_sky(backdrop, @sun, @colors)
  paint_plain(Brush(backdrop, @sun, @colors))
  paint_foreground(Brush(Canvas.foreground.wiped() else return, @sun, @colors))
}

task repaint_rain {
  restart on canvases.framing, state.scene.weather, @sun, growth.stage

  camera = canvases.framing else return
  pen = Canvas.rain.wiped() else return
  if state.scene.layers.any(layer => layer.genus == :nimbostratus) {
    paint_steady_rain(pen, camera, state.scene.weather.air, @colors)
  }

  if not state.report.is_storm() { return }

  // It sets in once the tower has reached its height.
  pen.global_alpha = ((growth.stage - 0.55) * 3.0).clamp(0.0, 1.0)
  paint_rain(pen, camera, state.scene.cloud, state.scene.weather.air, @colors)
}

task strike_now_and_then {
  run while cloud_canvas.is_finished and state.report.is_storm() and @sun.elevation < 3.0

  loop {
    await sleep(3s + 1s * Random.below(5))
    if not growth.wants_stillness() { strike() }
  }
}

action strike() {
  skip if running

  camera = canvases.framing else return
  pen = Canvas.lightning.wiped() else return
  paint_lightning(pen, camera, state.scene.cloud, Canvas.cloud.element(), Random.below(1000))
  await sleep(700ms)
}

task redraw_workings {
  restart on canvases.framing, state.scene.weather, state.shows_trails, growth.progress

  camera = canvases.framing else return
  pen = Canvas.workings.wiped() else return
  cloud = state.scene.cloud
  age = cloud.age_at(growth.progress)
  draw_bubbles(pen, camera, cloud, age)
  if state.shows_trails {
    draw_trails(pen, camera, cloud, state.scene.weather.air, age)
    draw_heights(pen, camera, cloud)
  }
}
