import site
import widgets/shortcuts { Command }
import widgets/toasts { ToastList }
import widgets/tooltips { Tooltips }
import ./address
import ./caption { Caption }
import ./chart { Chart }
import ./cloud
import ./daylight { clock_text, name_of_light }
import ./desk { Desk }
import ./gestures
import ./moisture { Moisture }
import ./picture { Picture }
import ./presets { Preset }
import ./saving
import ./state
import ./tools { Tools }

// Only a link, the weather's controls and the shortcuts for Undo can grow another cloud.
claim never uses cloud.grow except [
  state.first_scene,
  address.open_link,
  Presets,
  Chart,
  Moisture,
  Tools,
  run_shortcut,
]

const config = site.Config { base: "./", wasm: ["site/src/vapor/studio"] }

type Shortcut = undo | redo | cancel

const commands = [
  Command { id: Shortcut.undo, label: "Undo", keys: "mod+z" },
  Command { id: Shortcut.redo, label: "Redo", keys: "mod+shift+z" },
  Command { id: Shortcut.cancel, label: "Cancel the drag", keys: "escape" },
]

fn run_shortcut(shortcut: Shortcut) {
  match shortcut {
    :undo => state.step_back()
    :redo => state.step_forward()
    :cancel => gestures.cancel_on_chart()
  }
}

view Page() {
  var listener = shortcuts.Listener()

  fn press(event: KeyEvent) {
    if @listener.press(event, commands) is some(shortcut) { run_shortcut(shortcut) }
  }

  <main class="dark" on.keydown={press(event)}>
    <section class="easel" aria-label="The painting">
      <Picture/>
      <p class="saving" role="status">
        if saving.is_saving { <span>"Saving the picture…"</span> }
      </p>
      <Hour/>
    </section>
    <Desk>
      <hgroup>
        <h1>"An Afternoon Thunderhead"</h1>
        <p>
          "Drag the dots and arrows to shape the air. Cold air aloft builds a tower, and wet air a layer."
        </p>
      </hgroup>
      <Presets/>
      <div class="sounding"><Chart/></div>
      <Moisture/>
      <Caption/>
      <Tools/>
    </Desk>
    <Tooltips/>
    <ToastList/>
  </main>
}

view Hour() {
  // The third rule: nothing that this control does can grow a cloud.
  claim never uses cloud.grow except [state.first_scene]

  time = state.scene.time

  <div class="hour">
    <p><strong>{clock_text(time)}</strong> <span>{name_of_light(time)}</span></p>
    <input
      type="range"
      aria-label="Hour"
      aria-valuetext={clock_text(time)}
      min="0"
      max="1435"
      step="5"
      value={time}
      on.input={state.set_time(value)}
    />
  </div>
}

view Presets() {
  <div class="presets" role="group" aria-label="Skies to start from">
    for preset in Preset.all {
      <button
        class="small"
        aria-pressed={state.scene.weather.air == preset.air()}
        on.click={state.choose(preset)}
      >
        {preset.label}
      </button>
    }
  </div>
}
