// Saves the painting as a file.
import browser
import widgets/toasts
import ./canvases { Canvas }
import ./cloud_layer
import ./growth
import ./link { code_of }
import ./state

// All that tells one saved picture from another.
data Shot { code: Text, size: (Int, Int), shows_trails: Bool }

var last_shot: Shot? = none

pub live is_saving = save.running

// A finished picture can be saved between the two halves of a double click.
pub fn save_picture(is_second_click: Bool) {
  shot = Shot {
    code: code_of(state.scene.weather, state.scene.time),
    size: canvases.size else return,
    shows_trails: state.shows_trails,
  }

  if is_second_click and @last_shot == shot { return }
  @last_shot = shot
  growth.skip_to_end()
  save(shot)
}

action save(shot: Shot) {
  skip if running for shot

  // This lets the rain and the workings catch up with the growth, but lets no change in.
  await next_draw()
  title = state.headline.title()

  // The cloud's canvas may have only a draft so far, so its place is left empty.
  copies = Canvas.all
    .filter(canvas => canvas.is_saved)
    .map(canvas => if canvas == :cloud { none } else { some(canvas.snapshot()) })

  // From here on, the page may be showing another sky.
  cloud = await cloud_layer.finished_cloud() else {
    toasts.show("There's no picture to save, since the cloud couldn't be loaded.", kind: :warning)
    return
  }

  pen = canvases.blank_sheet(shot.size.0, shot.size.1)
  for copied in copies { pen.draw_image(copied else cloud, 0, 0) }
  picture = await pen.canvas.convert_to_blob(type: "image/png")
  Files.download(File([picture], "{title}.png", type: "image/png"))
}
