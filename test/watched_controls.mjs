#!/usr/bin/env node
// The page under `stet run --watch` has to answer just as the built site does, whatever is pressed.
// The controls are found on the page, so a new one is tried too.
import assert from "node:assert/strict"
import { hash } from "node:crypto"
import { builtPage, closeBrowser, downloadsOf, openTab } from "./browser.mjs"
import { controlsOn, lookAt, press, waitFor, waitForPaint } from "./steps.mjs"
import { whileWatching } from "./watcher.mjs"

// Another seed gives another tour.
const seed = 1

function draw(below, name) {
  return hash("sha256", `${seed} ${name}`, "buffer").readUInt32BE() % below
}

// Every control once, in a drawn order. Redo only does anything just after Undo.
function planTour(controls) {
  const steps = controls
    .toSorted((a, b) => draw(1e6, a.label) - draw(1e6, b.label))
    .map(({ label, isButton }) => ({ label, across: isButton ? 0 : draw(81, `${label} by`) - 40 }))
  return [...steps, { label: "Undo" }, { label: "Redo" }]
}

try {
  await whileWatching(async (page) => {
    const built = await openTab({ page: builtPage, isStill: true })
    await waitForPaint(built)
    const watched = await openTab({ page, isStill: true })
    await waitForPaint(watched)
    for (const { label, across } of planTour(await controlsOn(built))) {
      const [seen, wanted] = await Promise.all([watched, built].map(async (tab) => {
        await press(tab, label, across)
        return lookAt(tab)
      }))
      assert.deepEqual({ after: label, ...seen }, { after: label, ...wanted })
    }

    for (const tab of [watched, built]) {
      await waitFor(tab, "Save should have given a file", () => downloadsOf(tab).length > 0)
    }

    assert.deepEqual(downloadsOf(watched), downloadsOf(built))
  })
} finally {
  await closeBrowser()
}
