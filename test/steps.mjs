// Steps and questions for a page in a real browser. A wait fails as soon as the page has an error.
import assert from "node:assert/strict"
import { downloadsOf, errorsIn, run, send, until } from "./browser.mjs"

export function waitFor(tab, what, condition) {
  return until(what, async () => {
    const holds = await condition()
    assert.deepEqual(errorsIn(tab), [], "the page shouldn't have an error")
    return holds
  })
}

export function isPainted(tab) {
  return run(tab, async () => {
    await new Promise(requestAnimationFrame)
    return document.querySelector(".picture")?.ariaBusy === "false"
  })
}

export function waitForPaint(tab) {
  return waitFor(tab, "the painting should be finished", () => isPainted(tab))
}

export async function press(tab, label) {
  const place = await run(tab, (label) => {
    const buttons = [...document.querySelectorAll("button")]
    const button = buttons.find((it) => (it.ariaLabel ?? it.textContent) === label)
    button.scrollIntoView({ block: "nearest" })
    const { x, y, width, height } = button.getBoundingClientRect()
    return { x: x + width / 2, y: y + height / 2 }
  }, label)

  assert(place, `there should be a button called ${label}`)
  for (const type of ["mousePressed", "mouseReleased"]) {
    await send("Input.dispatchMouseEvent", { type, button: "left", ...place, clickCount: 1 }, tab)
  }
}

export function textsOf(tab, selector) {
  return run(tab, (it) => [...document.querySelectorAll(it)].map((it) => it.textContent), selector)
}

// Presses Save, takes any steps in `meanwhile`, and gives the file that comes.
export async function save(tab, meanwhile = async () => {}) {
  const earlier = downloadsOf(tab).length
  await press(tab, "Save the picture")
  await meanwhile()
  await waitFor(tab, "a file should come, and the notice of it go", async () => {
    return downloadsOf(tab).length > earlier && (await textsOf(tab, ".saving span")).length === 0
  })

  return downloadsOf(tab)[earlier]
}
