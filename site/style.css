@import "stet/look";

@palette { color: #f2b66d; gray: cool }

:root {
  --font-size: 14px;
  --font-heading: "Iowan Old Style", "Palatino Linotype", Palatino, Georgia, serif;
  --wall: #11151f;
  --well: #1a2030;
}

body { background: var(--wall) }

main {
  display: grid;
  grid-template-columns: minmax(0, 1fr) clamp(22rem, min(31vw, 48vh), 32rem);
  height: 100dvh;
  background: var(--wall);
}

h1, h2 { font-family: var(--font-heading); font-weight: 500; letter-spacing: 0 }
h1 { font-size: 1.35rem }

/* The painting, and the hour beneath it. */

.easel { position: relative; display: grid; grid-template-rows: minmax(0, 1fr); min-height: 0 }
.picture { position: relative; overflow: hidden }
.picture canvas { position: absolute; inset: 0; width: 100%; height: 100% }
.picture .alert { position: absolute; inset: auto 1rem 1rem; z-index: 1; margin: 0 }
.saving { position: absolute; inset: 1rem 1rem auto auto; display: flex; margin: 0 }
.saving span { padding: 0.4rem 0.8rem; border-radius: var(--radius); background: var(--wall) }
#lightning { opacity: 0 }
#lightning.striking { animation: flash 700ms ease-out }

@keyframes flash {
  0%, 30% { opacity: 1 }
  18% { opacity: 0.45 }
}

.hour { display: flex; align-items: center; gap: 1rem; padding: 0.6rem 1.25rem }
.hour p { display: grid; flex: 0 0 6rem; margin: 0; line-height: 1.25 }
.hour strong { font: 500 1.15rem var(--font-heading) }
.hour span { color: var(--muted-foreground); font-size: 0.8rem }

.hour input {
  appearance: none;
  flex: 1;
  min-width: 0;
  height: 1.5rem;
  border-radius: 1rem;
  cursor: pointer;
  box-shadow: inset 0 0 0 1px #fff2;
  background: linear-gradient(90deg, #0c1330 13%, #655082 18.5%, #f0ab88 21.5%, #9cc2e2 29%,
    #4d8fd6 50%, #9cc2e2 70%, #f3c78f 76%, #ee8f7c 79%, #655082 82%, #0c1330 87%);
}

.hour input::-webkit-slider-thumb {
  appearance: none;
  width: 1.75rem;
  height: 1.75rem;
  border: 3px solid var(--wall);
  border-radius: 50%;
  background: #fff3da;
}

.hour input::-moz-range-thumb {
  width: 1.4rem;
  height: 1.4rem;
  border: 3px solid var(--wall);
  border-radius: 50%;
  background: #fff3da;
}

/* The controls. */

.desk {
  /* A new layer lengthens the caption, which mustn't resize the chart in the middle of a drag. */
  overflow-y: auto;
  scrollbar-gutter: stable;
  scrollbar-width: thin;

  /* A control that gets the focus is scrolled clear of the row of buttons. */
  scroll-padding-block: 1.5rem 5rem;
}

.desk.held { overflow-y: hidden }
.controls { display: flex; flex-direction: column; gap: 0.5rem; padding: 0.7rem 1.25rem 0 }
.presets { display: grid; grid-template-columns: repeat(3, 1fr); gap: 0.35rem }
.desk button[aria-pressed="true"] { border-color: var(--primary); color: var(--primary-text) }
.desk hgroup p { margin-top: 0.25rem; font-size: 0.82rem; line-height: 1.4 }
.moisture {
  display: grid;
  grid-template-columns: auto 1fr 2.2rem;
  align-items: center;
  gap: 0.75rem;
  text-align: end;
}

.caption { padding-top: 0.5rem; border-top: 1px solid var(--border) }
.caption h2 { font-size: 1.15rem; font-style: italic }
.caption p { min-height: 2.8em; margin: 0.15rem 0 0.5rem; font-size: 0.82rem; line-height: 1.4 }
.caption p, .caption dt { color: var(--muted-foreground) }
.caption ul { display: flex; flex-wrap: wrap; gap: 0 1rem; margin: 0 0 0.3rem; padding: 0 }
.caption li { display: block; margin: 0; font: 0.95rem var(--font-heading) }
.caption dl { display: grid; grid-template-columns: repeat(4, 1fr); gap: 0.25rem; margin: 0 }
.caption dl div { display: block }
.caption dt { font-size: 0.72rem }
.caption dd { margin: 0; font: 1.1rem var(--font-heading); white-space: nowrap }

.tools {
  position: sticky;
  bottom: 0;
  display: flex;
  flex-wrap: wrap;
  margin-top: auto;
  padding: 0.4rem 0 0.7rem;
  background: var(--wall);
}

.tools .primary { margin-inline-end: auto }
.toasts { --toasts-inset: 1rem auto auto 1rem }

/* On an upright screen the painting stays in view, and the controls scroll beneath it. */

@media (max-aspect-ratio: 1), (max-width: 600px) {
  main { grid-template: min(48dvh, 100vw) minmax(0, 1fr) / minmax(0, 1fr) }
  .hour { padding: 0.3rem 1rem; border-bottom: 1px solid var(--border) }
  .controls { padding: 0.75rem max(1rem, 50vw - 14rem) 0 }
  .tools { position: static }
}
