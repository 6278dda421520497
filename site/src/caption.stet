// The sky's title, its layers and the bubbles' four figures.
import ./report { kilometers, layer_label, scud_label }
import ./state

pub view Caption() {
  report = state.report

  <section class="caption">
    <h2 aria-live="polite">{state.heading.title()}</h2>
    <p>{state.heading.story()}</p>
    if not state.scene.layers.is_empty() {
      <ul aria-label="Layers">
        if state.scene.scud is some(scud) { <li>{scud_label(scud)}</li> }
        for i, layer in state.scene.layers key i { <li>{layer_label(layer)}</li> }
      </ul>
    }
    <dl>
      <div><dt>"Condenses"</dt><dd>{kilometers(report.base)}</dd></div>
      <div><dt>"Top"</dt><dd>{report.top.map(kilometers) else "None"}</dd></div>
      <div><dt>"Spread"</dt><dd>{report.spread.label()}</dd></div>
      <div><dt>"Updraft"</dt><dd>"{report.updraft} km/h"</dd></div>
    </dl>
  </section>
}
