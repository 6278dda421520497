// The painting, as a stack of canvases. Each is repainted only when what it shows has changed.
import browser
import ./canvases
import ./cloud_layer { CloudLayer }
import ./daylight { Sun }
import ./paint/sky { paint_sky }
import ./state

live sun = Sun.at(state.scene.time)

pub view Picture() {
  <div
    class="picture"
    aria-busy={not cloud_layer.is_finished}
    on.mount={canvases.follow_size_of(element)}
  >
    <canvas id="sky" role="img" aria-label="A painted sky"></canvas>
    <CloudLayer/>
  </div>
}

task repaint_sky {
  run while canvases.size is not none
  restart on canvases.size, @sun

  paint_sky(canvases.wiped(document.element("canvas#sky")) else return, @sun)
}
