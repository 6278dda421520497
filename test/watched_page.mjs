#!/usr/bin/env node
// Starts the page as README.md says, and paints and saves some skies. A page test can't start it so.
import assert from "node:assert/strict"
import { builtPage, closeBrowser, downloadsOf, openTab, run } from "./browser.mjs"
import { isPainted, press, save, textsOf, waitFor, waitForPaint } from "./steps.mjs"
import { whileWatching } from "./watcher.mjs"

const example =
  "?sky=1065_1_55_30_14_1_-12_-26_-41_-48_-48_-50_-10_0_10_20_30_45_55_40_25_55_55_96_55_55_55_55_55"

// The share of the picture's upper half that has any cloud on it.
function cloudCover(tab) {
  return run(tab, () => {
    const pen = new OffscreenCanvas(100, 100).getContext("2d")
    const cloud = document.querySelector("#cloud")
    if (cloud) pen.drawImage(cloud, 0, 0, 100, 200)
    const { data } = pen.getImageData(0, 0, 100, 100)
    return data.filter((byte, i) => i % 4 === 3 && byte > 0).length / 10_000
  })
}

async function savedByBuiltPage(query, preset) {
  const tab = await openTab({ page: builtPage, query, isStill: true })
  await waitForPaint(tab)
  if (preset) await press(tab, preset)
  return save(tab)
}

async function tryExample(page) {
  const tab = await openTab({ page, query: example, isStill: true })
  await waitForPaint(tab)
  assert((await cloudCover(tab)) > 0.1, "the storm and its dapples should be painted")
  assert.deepEqual(await textsOf(tab, "h2, .caption li"), [
    "Cumulonimbus incus",
    "Altocumulus, 5.7 to 6.3 km",
  ])
  assert.deepEqual(await textsOf(tab, "dd"), ["1.3 km", "12.5 km", "18.6 km", "122 km/h"])
  const storm = await save(tab)
  assert.equal(storm.name, "Cumulonimbus incus.png")

  await press(tab, "Gray day")
  await waitForPaint(tab)
  assert.equal(await cloudCover(tab), 1, "a gray sheet should hide the sky")
  assert.deepEqual(await textsOf(tab, ".caption li"), ["Stratus, 0.2 to 2.3 km"])
  const sheet = await save(tab)
  assert.equal(sheet.name, "Stratus.png")

  assert.deepEqual(storm, await savedByBuiltPage(example))
  assert.deepEqual(sheet, await savedByBuiltPage(example, "Gray day"))
}

async function tryUsualStorm(page) {
  const tab = await openTab({ page })
  const covers = []
  await waitFor(tab, "the storm should finish growing", async () => {
    covers.push(await cloudCover(tab))
    return isPainted(tab)
  })

  const fullGrown = await cloudCover(tab)
  assert(covers.some((it) => 0 < it && it < 0.9 * fullGrown), "the storm should be seen to grow")
  assert.deepEqual(await textsOf(tab, "dd"), ["1.3 km", "12.4 km", "18.9 km", "118 km/h"])

  await press(tab, "Desert storm")
  const desert = await save(tab, () => press(tab, "Fair puffs"))
  await waitForPaint(tab)
  assert.deepEqual(downloadsOf(tab).map((it) => it.name), ["Cumulonimbus incus.png"])
  assert.deepEqual(await textsOf(tab, "h2"), ["Cumulus humilis"])
  const puffs = await save(tab)

  assert.deepEqual(desert, await savedByBuiltPage("", "Desert storm"))
  assert.deepEqual(puffs, await savedByBuiltPage("", "Fair puffs"))
}

try {
  await whileWatching(async (page) => {
    await tryExample(page)
    await tryUsualStorm(page)
  })
} finally {
  await closeBrowser()
}
