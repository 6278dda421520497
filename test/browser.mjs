// Serves the built site and drives it in Chromium, for the scripts beside this file.
import { spawn } from "node:child_process"
import { once } from "node:events"
import fs from "node:fs"
import { createServer } from "node:http"
import { tmpdir } from "node:os"
import { basename, extname, join } from "node:path"
import { setTimeout as sleep } from "node:timers/promises"

const { SITE, CHROME, CHROME_PATH } = process.env
const types = {
  ".css": "text/css",
  ".html": "text/html",
  ".js": "text/javascript",
  ".wasm": "application/wasm",
}

let missing = null
const server = createServer((request, response) => {
  const file = join(SITE, request.url.split("?")[0])
  if (basename(file) === missing || !fs.existsSync(file)) return response.writeHead(404).end()
  response.writeHead(200, { "content-type": types[extname(file)], "cache-control": "no-store" })
  response.end(fs.readFileSync(file))
}).listen(0, "127.0.0.1")
await once(server, "listening")

// Chromium's own sandbox won't start in most containers, and this only opens our own page.
const profile = fs.mkdtempSync(join(tmpdir(), "thunderhead-"))
const browser = spawn(
  CHROME ?? CHROME_PATH ?? "chromium",
  ["--headless", "--no-sandbox", "--remote-debugging-pipe", `--user-data-dir=${profile}`],
  { stdio: ["ignore", "ignore", "ignore", "pipe", "pipe"], timeout: 180_000 },
)

// In the DevTools protocol, each message is JSON that ends with a zero byte.
const waiting = []
let unread = ""
browser.stdio[4].setEncoding("utf8").on("data", (text) => {
  const messages = (unread + text).split("\0")
  unread = messages.pop()
  for (const { id, result } of messages.map((it) => JSON.parse(it))) waiting[id]?.(result)
})
browser.on("exit", () => server.close())

export function send(method, params, tab) {
  const message = { id: waiting.length, method, params, sessionId: tab }
  browser.stdio[3].write(JSON.stringify(message) + "\0")
  return new Promise((resolve) => waiting.push(resolve))
}

// Opens the page in a window of 1280 by 800. `without` names a file that fails to download.
export async function openTab({ query = "", without = null }) {
  missing = without
  const url = `http://127.0.0.1:${server.address().port}/index.html${query}`
  const { targetId } = await send("Target.createTarget", { url: "about:blank" })
  const { sessionId: tab } = await send("Target.attachToTarget", { targetId, flatten: true })
  const screen = { width: 1280, height: 800, deviceScaleFactor: 1, mobile: false }
  await send("Emulation.setDeviceMetricsOverride", screen, tab)
  await send("Page.navigate", { url }, tab)
  return tab
}

export async function run(tab, code) {
  const call = { expression: `(${code})()`, returnByValue: true }
  return (await send("Runtime.evaluate", call, tab))?.result.value
}

export async function expectSoon(tab, what, condition) {
  for (let tries = 0; tries < 200; tries++) {
    if (await run(tab, condition)) return
    await sleep(100)
  }

  console.error(missing ? `without ${missing}, ${what}` : what)
  process.exitCode = 1
}

export async function closeBrowser() {
  send("Browser.close")
  await once(browser, "exit")
  fs.rmSync(profile, { recursive: true, force: true, maxRetries: 5 })
}
