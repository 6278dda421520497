// Keeps the sky in the page's address, and hands it out as a link or a picture.
import browser
import router
import widgets/toasts
import ./canvases
import ./cloud_layer
import ./growth
import ./link { code_of, read_code }
import ./state

live code = code_of(state.scene.weather, state.scene.time)

// Opens the sky that's in the address, and from then on keeps the address up to date.
task follow_address {
  open_link()
  loop {
    written = @code
    await until @code != written

    // The router keeps within a browser's limit on how often the address may change.
    router.replace("?sky={@code}")
  }
}

fn open_link() {
  given = router.query("sky") else return
  match read_code(given) {
    some((weather, time)) => state.open(weather, time)
    none => toasts.show("That link is damaged, so here's the usual storm.", kind: :warning)
  }
}

pub action copy_link() {
  skip if running

  if await Clipboard.write("{window.origin}{window.location.pathname}?sky={@code}") {
    toasts.show("Copied a link to this sky.")
  } else {
    toasts.show("The browser wouldn't copy the link. It's in the address bar.", kind: :warning)
  }
}

pub action save_picture() {
  skip if running

  growth.skip_to_end()
  await until not cloud_layer.is_busy
  if not cloud_layer.is_finished {
    toasts.show("There's no picture to save, since the cloud couldn't be loaded.", kind: :warning)
    return
  }

  (width, height) = canvases.size else return
  pen = OffscreenCanvas(width, height).get_context("2d") else panic("a new canvas has a 2D context")
  pen.draw_image(document.element("canvas#backdrop"), 0, 0)
  pen.draw_image(document.element("canvas#cloud"), 0, 0)
  pen.draw_image(document.element("canvas#rain"), 0, 0)
  pen.draw_image(document.element("canvas#foreground"), 0, 0)
  pen.draw_image(document.element("canvas#workings"), 0, 0)
  picture = await pen.canvas.convert_to_blob(type: "image/png")
  Files.download(File([picture], "{state.headline.title()}.png", type: "image/png"))
}
