// Serves the built site and drives it in Chromium, for the scripts beside this file.
import { spawn } from "node:child_process"
import { hash } from "node:crypto"
import { once } from "node:events"
import fs from "node:fs"
import { createServer } from "node:http"
import { tmpdir } from "node:os"
import { basename, extname, join } from "node:path"
import { setTimeout as sleep } from "node:timers/promises"

const { SITE, CHROME, CHROME_PATH } = process.env
const types = {
  ".css": "text/css",
  ".html": "text/html",
  ".js": "text/javascript",
  ".wasm": "application/wasm",
}

let missing = null
const server = createServer((request, response) => {
  const file = join(SITE, request.url.split("?")[0])
  if (basename(file) === missing || !fs.existsSync(file)) return response.writeHead(404).end()
  response.writeHead(200, { "content-type": types[extname(file)], "cache-control": "no-store" })
  response.end(fs.readFileSync(file))
}).listen(0, "127.0.0.1")
await once(server, "listening")

export const builtPage = `http://127.0.0.1:${server.address().port}/index.html`

// Chromium's own sandbox won't start in most containers, and this only opens our own page.
const profile = fs.mkdtempSync(join(tmpdir(), "thunderhead-"))
const browser = spawn(
  CHROME ?? CHROME_PATH ?? "chromium",
  ["--headless", "--no-sandbox", "--remote-debugging-pipe", `--user-data-dir=${profile}`],
  { stdio: ["ignore", "ignore", "ignore", "pipe", "pipe"], timeout: 540_000 },
)

// In the DevTools protocol, each message is JSON that ends with a zero byte. One with an id answers
// a call, and any other is an event.
const waiting = []
const events = []
let unread = ""
browser.stdio[4].setEncoding("utf8").on("data", (text) => {
  const messages = (unread + text).split("\0")
  unread = messages.pop()
  for (const message of messages.map((it) => JSON.parse(it))) {
    if ("id" in message) waiting[message.id](message.result)
    else events.push(message)
  }
})
browser.on("exit", () => server.close())

export function send(method, params, tab) {
  const message = { id: waiting.length, method, params, sessionId: tab }
  browser.stdio[3].write(JSON.stringify(message) + "\0")
  return new Promise((resolve) => waiting.push(resolve))
}

function heard(method, tab) {
  return events.filter((it) => it.method === method && it.sessionId === tab).map((it) => it.params)
}

const downloadPath = join(profile, "downloads")
await send("Browser.setDownloadBehavior", { behavior: "allowAndName", downloadPath })

// Opens the page in its own window of 1280 by 800. `without` names a file that fails to download,
// and `isStill` asks for reduced motion, which spares the wait for a cloud to grow.
export async function openTab({ page = builtPage, query = "", without = null, isStill = false }) {
  missing = without
  const { targetId } = await send("Target.createTarget", { url: "about:blank", newWindow: true })
  const { sessionId: tab } = await send("Target.attachToTarget", { targetId, flatten: true })
  const screen = { width: 1280, height: 800, deviceScaleFactor: 1, mobile: false }
  await send("Emulation.setDeviceMetricsOverride", screen, tab)
  const motion = { name: "prefers-reduced-motion", value: isStill ? "reduce" : "no-preference" }
  await send("Emulation.setEmulatedMedia", { features: [motion] }, tab)
  await send("Runtime.enable", {}, tab)
  await send("Page.enable", {}, tab)
  await send("Page.navigate", { url: page + query }, tab)
  return tab
}

export async function run(tab, code, ...values) {
  const expression = `(${code})(...${JSON.stringify(values)})`
  const call = { expression, returnByValue: true, awaitPromise: true }
  return (await send("Runtime.evaluate", call, tab))?.result.value
}

export async function until(what, condition) {
  for (let tries = 0; tries < 200; tries++) {
    if (await condition()) return
    await sleep(100)
  }

  throw new Error(missing ? `without ${missing}, ${what}` : what)
}

// The condition is run in the tab's page.
export function expectSoon(tab, what, condition) {
  return until(what, () => run(tab, condition))
}

// The first line of all that a tab's page has thrown, or logged as an error.
export function errorsIn(tab) {
  const thrown = heard("Runtime.exceptionThrown", tab).map((it) => it.exceptionDetails.exception)
  const logged = heard("Runtime.consoleAPICalled", tab).filter((it) => it.type === "error")
  const errors = [...thrown, ...logged.flatMap((it) => it.args)]
  return errors.map((it) => it.description?.split("\n")[0] ?? it.value)
}

// The files that have come from a tab so far, oldest first.
export function downloadsOf(tab) {
  const complete = heard("Page.downloadProgress", tab).filter((it) => it.state === "completed")
  return heard("Page.downloadWillBegin", tab)
    .filter(({ guid }) => complete.some((it) => it.guid === guid))
    .map(({ guid, suggestedFilename }) => {
      const bytes = fs.readFileSync(join(downloadPath, guid))
      return { name: suggestedFilename, checksum: hash("sha256", bytes) }
    })
}

export async function closeBrowser() {
  send("Browser.close")
  await once(browser, "exit")
  fs.rmSync(profile, { recursive: true, force: true, maxRetries: 5 })
}
