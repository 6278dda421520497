#!/usr/bin/env node
// Opens the built site with its renderer missing. A page test can't make that download fail.
import assert from "node:assert/strict"
import { spawn } from "node:child_process"
import { once } from "node:events"
import fs from "node:fs"
import { createServer } from "node:http"
import { tmpdir } from "node:os"
import { extname, join } from "node:path"
import { setTimeout as sleep } from "node:timers/promises"

const { SITE, CHROME, CHROME_PATH } = process.env
const types = { ".html": "text/html", ".js": "text/javascript", ".wasm": "application/wasm" }

let missing = ""
const server = createServer((request, response) => {
  const file = join(SITE, request.url)
  if (file.endsWith(missing) || !fs.existsSync(file)) return response.writeHead(404).end()
  response.writeHead(200, { "content-type": types[extname(file)], "cache-control": "no-store" })
  response.end(fs.readFileSync(file))
}).listen(0, "127.0.0.1")
await once(server, "listening")

// Chromium's own sandbox won't start in most containers, and this only opens our own page.
const profile = fs.mkdtempSync(join(tmpdir(), "thunderhead-"))
const browser = spawn(
  CHROME ?? CHROME_PATH ?? "chromium",
  ["--headless", "--no-sandbox", "--remote-debugging-pipe", `--user-data-dir=${profile}`],
  { stdio: ["ignore", "ignore", "ignore", "pipe", "pipe"], timeout: 180_000 },
)

// In the DevTools protocol, each message is JSON that ends with a zero byte.
const waiting = []
let unread = ""
browser.stdio[4].setEncoding("utf8").on("data", (text) => {
  const messages = (unread + text).split("\0")
  unread = messages.pop()
  for (const { id, result } of messages.map((it) => JSON.parse(it))) waiting[id]?.(result)
})
browser.on("exit", () => server.close())

function send(method, params, sessionId) {
  browser.stdio[3].write(JSON.stringify({ id: waiting.length, method, params, sessionId }) + "\0")
  return new Promise((resolve) => waiting.push(resolve))
}

async function openWithout(file) {
  missing = file
  const url = `http://127.0.0.1:${server.address().port}/index.html`
  const { targetId } = await send("Target.createTarget", { url: "about:blank" })
  const { sessionId } = await send("Target.attachToTarget", { targetId, flatten: true })
  await send("Page.navigate", { url }, sessionId)
  return sessionId
}

async function run(tab, code) {
  return (await send("Runtime.evaluate", { expression: `(${code})()` }, tab))?.result.value
}

async function expectSoon(tab, what, condition) {
  for (let tries = 0; tries < 200; tries++) {
    if (await run(tab, condition)) return
    await sleep(100)
  }

  console.error(`without ${missing}, ${what}`)
  process.exitCode = 1
}

async function tryWithout(file) {
  const tab = await openWithout(file)
  await expectSoon(tab, "a message should show in front of the painting", () => {
    const { x, y, width, height } = document.querySelector(".alert").getBoundingClientRect()
    const front = document.elementFromPoint(x + width / 2, y + height / 2)
    return front.textContent === "The cloud couldn't be loaded. Try reloading the page."
  })
  await expectSoon(tab, "the painting shouldn't stay busy", () => {
    return document.querySelector(".picture").ariaBusy === "false"
  })
  await run(tab, () => document.querySelector("[aria-label='Save the picture']").click())
  await expectSoon(tab, "Save should say why it can't", () => {
    return document.querySelector(".toasts").innerText.includes("There's no picture to save")
  })
}

try {
  const page = fs.readFileSync(join(SITE, "index.html"), "utf8")
  const loadedLater = fs.readdirSync(join(SITE, "assets")).filter((file) => {
    return extname(file) in types && !page.includes(file)
  })
  assert(loadedLater.length >= 2, "there should be a worker and its Wasm")
  for (const file of loadedLater) await tryWithout(file)
} finally {
  send("Browser.close")
  await once(browser, "exit")
  fs.rmSync(profile, { recursive: true, force: true, maxRetries: 5 })
}
