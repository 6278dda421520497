// Keeps the sky in the page's address, and hands it out as a link.
import browser
import router
import widgets/toasts
import ./link { code_of, read_code }
import ./state

live code = code_of(state.scene.weather, state.scene.time)

// Opens the sky that's in the address, and from then on keeps the address up to date.
task follow_address {
  open_link()
  loop {
    written = @code
    await until @code != written

    // The router keeps within a browser's limit on how often the address may change.
    router.replace("?sky={@code}")
  }
}

fn open_link() {
  given = router.query("sky") else return
  match read_code(given) {
    some((weather, time)) => state.open(weather, time)
    none => toasts.show("That link is damaged, so here's the usual storm.", kind: :warning)
  }
}

pub action copy_link() {
  skip if running

  if await Clipboard.write("{window.origin}{window.location.pathname}?sky={@code}") {
    toasts.show("Copied a link to this sky.")
  } else {
    toasts.show("The browser wouldn't copy the link. It's in the address bar.", kind: :warning)
  }
}
