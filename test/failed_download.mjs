#!/usr/bin/env node
// Opens the built site with its renderer missing. A page test can't make that download fail.
import assert from "node:assert/strict"
import fs from "node:fs"
import { join } from "node:path"
import { closeBrowser, expectSoon, openTab, run } from "./browser.mjs"

const { SITE } = process.env

async function tryWithout(file) {
  const tab = await openTab({ without: file })
  await expectSoon(tab, "a message should show in front of the painting", () => {
    const { x, y, width, height } = document.querySelector(".alert").getBoundingClientRect()
    const front = document.elementFromPoint(x + width / 2, y + height / 2)
    return front.textContent === "The cloud couldn't be loaded. Try reloading the page."
  })
  await expectSoon(tab, "the painting shouldn't stay busy", () => {
    return document.querySelector(".picture").ariaBusy === "false"
  })
  await run(tab, () => document.querySelector("[aria-label='Save the picture']").click())
  await expectSoon(tab, "Save should say why it can't", () => {
    return document.querySelector(".toasts").innerText.includes("There's no picture to save")
  })
}

try {
  const page = fs.readFileSync(join(SITE, "index.html"), "utf8")
  const loadedLater = fs.readdirSync(join(SITE, "assets")).filter((file) => {
    return /\.(js|wasm)$/.test(file) && !page.includes(file)
  })
  assert(loadedLater.length >= 2, "there should be a worker and its Wasm")
  for (const file of loadedLater) await tryWithout(file)
} finally {
  await closeBrowser()
}
