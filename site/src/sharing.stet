// Keeps the sky in the page's address, and hands it out as a link or a picture.
import browser
import router
import widgets/toasts
import ./canvases
import ./cloud_layer
import ./growth
import ./link { code_of, read_code }
import ./state

live code = code_of(state.scene.weather, state.scene.time)

// Opens the sky that's in the address, and from then on keeps the address up to date.
task follow_address {
  open_link()
  loop {
    written = @code
    await until @code != written

    // The router keeps within a browser's limit on how often the address may change.
    router.replace("?sky={@code}")
  }
}

fn open_link() {
  given = router.query("sky") else return
  match read_code(given) {
    some((weather, time)) => state.open(weather, time)
    none => toasts.show("That link is damaged, so here's the usual storm.", kind: :warning)
  }
}

pub action copy_link() {
  skip if running

  if await Clipboard.write("{window.origin}{window.location.pathname}?sky={@code}") {
    toasts.show("Copied a link to this sky.")
  } else {
    toasts.show("The browser wouldn't copy the link. It's in the address bar.", kind: :warning)
  }
}

// All that tells one saved picture from another.
data Shot { code: Text, size: (Int, Int), shows_trails: Bool }

var last_shot: Shot? = none

pub live is_saving = save.running

// A finished picture can be saved between the two halves of a double click.
pub fn save_picture(is_second_click: Bool) {
  shot = Shot { code: @code, size: canvases.size else return, shows_trails: state.shows_trails }
  if is_second_click and @last_shot == shot { return }
  @last_shot = shot
  growth.skip_to_end()
  save(shot)
}

action save(shot: Shot) {
  skip if running for shot

  // This lets the rain and the workings catch up with the growth, but lets no change in.
  await next_draw()
  title = state.headline.title()
  backdrop = canvases.copy_of(document.element("canvas#backdrop"))
  rain = canvases.copy_of(document.element("canvas#rain"))
  foreground = canvases.copy_of(document.element("canvas#foreground"))
  workings = canvases.copy_of(document.element("canvas#workings"))

  // From here on, the page may be showing another sky.
  cloud = await cloud_layer.finished_cloud() else {
    toasts.show("There's no picture to save, since the cloud couldn't be loaded.", kind: :warning)
    return
  }

  pen = canvases.blank_sheet(shot.size.0, shot.size.1)
  for layer in [backdrop, cloud, rain, foreground, workings] { pen.draw_image(layer, 0, 0) }
  picture = await pen.canvas.convert_to_blob(type: "image/png")
  Files.download(File([picture], "{title}.png", type: "image/png"))
}
