.chart, .legend {
  --air: #f2b66d;
  --warmer: #e8735a66;
  --cooler: #5aa2f099;
  --humidity: #b4b0f5;
  --wind: #8fd3cf;
}

/* A finger can still scroll the page up and down over the chart. */
.chart {
  display: block;
  width: calc(100% + 1.2rem);
  max-width: none;
  margin-inline: -0.6rem;
  overflow: visible;
  touch-action: pan-y;
  user-select: none;
  cursor: crosshair;
}

text { fill: #97a1b8; font-size: 11px; text-anchor: middle }
text.title { fill: #d5dbea; font-size: 12.5px }
text.height { text-anchor: end }
text.base { fill: #b9c8e8 }
text.cloudy { fill: #d5dbea }

.well { fill: var(--well) }
.rule { stroke: #ffffff14 }
line.base { stroke: #b9c8e8; stroke-dasharray: 1 3 }
rect.cloudy { fill: #ffffff24 }
line.cloudy { stroke: #d5dbea; stroke-dasharray: 3 3 }
polyline { fill: none; stroke-linejoin: round }
polyline.air { stroke: var(--air); stroke-width: 2.5 }
polyline.humidity { stroke: var(--humidity); stroke-width: 2.5 }
polyline.bubble { stroke: white; stroke-width: 1.5; stroke-dasharray: 4 3 }
polygon.warmer { fill: var(--warmer) }
polygon.cooler { fill: var(--cooler) }

.handle { color: var(--air); fill: currentColor; cursor: ew-resize; outline: none }
.handle.humidity { color: var(--humidity) }
.handle.wind { color: var(--wind) }
.handle line { stroke: currentColor; stroke-width: 2.5 }
.handle text { fill: currentColor; stroke: var(--well); stroke-width: 3; paint-order: stroke }
.halo { fill-opacity: 0 }
.handle:hover .halo { fill-opacity: 0.25 }
.handle:focus-visible .halo { stroke: white; stroke-width: 2 }

.legend {
  display: flex;
  flex-wrap: wrap;
  justify-content: space-between;
  margin: 0.3rem 0 0;
  padding: 0;
  font-size: 0.7rem;
}

.legend li {
  display: flex;
  align-items: center;
  gap: 0.25rem;
  margin: 0;
  color: var(--muted-foreground);
}

.legend li::before { content: ""; width: 0.7rem }
li.air::before { border-top: 2px solid var(--air) }
li.bubble::before { border-top: 2px dashed white }
li.warmer::before { height: 0.7rem; background: var(--warmer) }
li.cooler::before { height: 0.7rem; background: var(--cooler) }
