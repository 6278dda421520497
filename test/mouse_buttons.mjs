#!/usr/bin/env node
// Drags a dot with each of a mouse's buttons. A page test can only drag with the left one.
import assert from "node:assert/strict"
import { closeBrowser, expectSoon, openTab, run, send } from "./browser.mjs"

const query = "?sky=1065_1_55_30_14_1_-12_-26_-41_-48_-48_-50_-10_0_10_20_30_45_55_40_25"

// Drags the temperature at 4 km 40 pixels right, and gives what that left on the page.
async function afterDrag(tab, button) {
  const { x, y } = await run(tab, () => {
    const dot = document.querySelector("[aria-label='Temperature at 4 km'] .halo")
    const { x, y, width, height } = dot.getBoundingClientRect()
    return { x: x + width / 2, y: y + height / 2 }
  })

  for (const [type, across] of [["mousePressed", 0], ["mouseMoved", 40], ["mouseReleased", 40]]) {
    await send("Input.dispatchMouseEvent", { type, button, x: x + across, y, clickCount: 1 }, tab)
  }

  return run(tab, () => ({
    query: location.search,
    degrees: document.querySelector("[aria-label='Temperature at 4 km']").ariaValueNow,
    canUndo: !document.querySelector("[aria-label='Undo']").disabled,
  }))
}

try {
  const tab = await openTab({ query })
  await expectSoon(tab, "the chart should be drawn", () => document.querySelector(".halo") !== null)
  for (const button of ["right", "middle"]) {
    assert.deepEqual(await afterDrag(tab, button), { query, degrees: "1", canUndo: false }, button)
  }

  const dragged = await afterDrag(tab, "left")
  assert(Number(dragged.degrees) > 10 && dragged.canUndo, "the left button should move the dot")
} finally {
  await closeBrowser()
}
