// Steps and questions for a page in a real browser. A wait fails as soon as the page has an error.
import assert from "node:assert/strict"
import { hash } from "node:crypto"
import { downloadsOf, errorsIn, run, send, until } from "./browser.mjs"

export function waitFor(tab, what, condition) {
  return until(what, async () => {
    const holds = await condition()
    assert.deepEqual(errorsIn(tab), [], "the page shouldn't have an error")
    return holds
  })
}

export function isPainted(tab) {
  return run(tab, async () => {
    await new Promise(requestAnimationFrame)
    return document.querySelector(".picture")?.ariaBusy === "false"
  })
}

export function waitForPaint(tab) {
  return waitFor(tab, "the painting should be finished", () => isPainted(tab))
}

// The page's buttons and sliders, which include the chart's dots and arrows.
export function controlsOn(tab) {
  return run(tab, () => {
    return [...document.querySelectorAll("button, input, [role=slider]")].map((control) => {
      const label = control.ariaLabel ?? (control.labels[0] ?? control).textContent
      const handle = control.querySelector(".halo") ?? control
      const { x, y, width, height } = handle.getBoundingClientRect()
      return { label, isButton: control.matches("button"), x: x + width / 2, y: y + height / 2 }
    })
  })
}

// Clicks a control, or drags it some pixels to the right.
export async function press(tab, label, across = 0) {
  const { x, y } = (await controlsOn(tab)).find((it) => it.label === label)
  const mouse = { button: "left", clickCount: 1, y }
  await send("Input.dispatchMouseEvent", { ...mouse, type: "mousePressed", x }, tab)
  await send("Input.dispatchMouseEvent", { ...mouse, type: "mouseMoved", x: x + across }, tab)
  await send("Input.dispatchMouseEvent", { ...mouse, type: "mouseReleased", x: x + across }, tab)
}

export function textsOf(tab, selector) {
  return run(tab, (it) => [...document.querySelectorAll(it)].map((it) => it.textContent), selector)
}

// The page's words and a checksum of each canvas, once it has come to rest.
export async function lookAt(tab) {
  await waitFor(tab, "the page should come to rest", async () => {
    return (await isPainted(tab)) && (await textsOf(tab, ".saving span")).length === 0
  })

  const canvases = await run(tab, () => {
    return [...document.querySelectorAll("canvas")].map((it) => [it.id, it.toDataURL()])
  })

  return {
    words: await textsOf(tab, ".hour, .desk"),
    canvases: canvases.map(([id, picture]) => `${id} ${hash("sha256", picture)}`),
  }
}

// Presses Save, takes any steps in `meanwhile`, and gives the file that comes.
export async function save(tab, meanwhile = async () => {}) {
  const earlier = downloadsOf(tab).length
  await press(tab, "Save the picture")
  await meanwhile()
  await waitFor(tab, "a file should come, and the notice of it go", async () => {
    return downloadsOf(tab).length > earlier && (await textsOf(tab, ".saving span")).length === 0
  })

  return downloadsOf(tab)[earlier]
}
