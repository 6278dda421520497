import site
import ./daylight { clock_text, name_of_light }
import ./picture { Picture }
import ./presets { Preset }
import ./state

const config = site.Config { base: "./", wasm: ["site/src/vapor/studio"] }

view Page() {
  <main class="dark">
    <section class="easel" aria-label="The painting">
      <Picture/>
      <Hour/>
    </section>
    <aside class="desk">
      <h1>"An Afternoon Thunderhead"</h1>
      <Presets/>
    </aside>
  </main>
}

view Hour() {
  time = state.scene.time

  <div class="hour">
    <p><strong>{clock_text(time)}</strong> <span>{name_of_light(time)}</span></p>
    <input
      type="range"
      aria-label="Hour"
      aria-valuetext={clock_text(time)}
      min="0"
      max="1435"
      step="5"
      value={time}
      on.input={state.set_time(value)}
    />
  </div>
}

view Presets() {
  <div class="presets" role="group" aria-label="Skies to start from">
    for preset in Preset.all {
      <button
        class="small"
        aria-pressed={state.scene.weather.air == preset.air()}
        on.click={state.choose(preset)}
      >
        {preset.label}
      </button>
    }
  </div>
}
