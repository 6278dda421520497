#!/usr/bin/env node
// Edits the source while the page is open under `stet run --watch`. That reloads the page, which
// then has new canvases and a new worker, but its old vars.
import assert from "node:assert/strict"
import fs from "node:fs"
import { join } from "node:path"
import { closeBrowser, openTab, run } from "./browser.mjs"
import { controlsOn, lookAt, press, save, waitFor } from "./steps.mjs"
import { whileWatching } from "./watcher.mjs"

// Adds a mark to a label that isn't drawn, and waits until the page has it.
async function edit(tab, folder) {
  const labelNow = () => run(tab, () => document.querySelector(".easel")?.ariaLabel)
  const label = await labelNow()
  const file = join(folder, "site/src/app.stet")
  fs.writeFileSync(file, fs.readFileSync(file, "utf8").replace(`"${label}"`, `"${label}!"`))
  await waitFor(tab, "the page should take the edit", async () => {
    return (await labelNow()) === `${label}!`
  })
}

try {
  await whileWatching(async (page, folder) => {
    const tab = await openTab({ page, isStill: true })
    const before = [await lookAt(tab), await save(tab)]
    await edit(tab, folder)
    assert.deepEqual([await lookAt(tab), await save(tab)], before)

    // An edit may come while a cloud is growing.
    await press(tab, "Watch it grow")
    await edit(tab, folder)
    assert.deepEqual([await lookAt(tab), await save(tab)], before)

    // Whatever a button has left in the vars, the page should come back as it was.
    for (const { label } of (await controlsOn(tab)).filter((it) => it.isButton)) {
      await press(tab, label)
      const wanted = await lookAt(tab)
      await edit(tab, folder)
      assert.deepEqual({ after: label, ...(await lookAt(tab)) }, { after: label, ...wanted })
    }
  })
} finally {
  await closeBrowser()
}
