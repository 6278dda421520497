// Serves the page by `stet run --watch`, which builds it in a way that no other command does.
import { spawn } from "node:child_process"
import { once } from "node:events"
import fs from "node:fs"
import { createServer } from "node:net"
import { tmpdir } from "node:os"
import { join } from "node:path"
import { createInterface } from "node:readline"

// Calls `use` with the page's address and the folder that's watched. That's a copy of the project,
// since two watchers in one folder would write over each other's build.
export async function whileWatching(use) {
  const folder = fs.mkdtempSync(join(tmpdir(), "thunderhead-"))
  for (const path of ["package.stet", "site"]) {
    fs.cpSync(path, join(folder, path), { recursive: true, filter: (it) => it !== "site/tmp" })
  }

  const watcher = spawn("stet", ["run", "--watch", "--", `${await freePort()}`], {
    cwd: folder,
    stdio: ["ignore", "pipe", "inherit"],
    timeout: 540_000,
  })
  const ended = once(watcher, "close")
  try {
    await use(await addressFrom(watcher.stdout), folder)
  } finally {
    watcher.kill()
    await ended
    fs.rmSync(folder, { recursive: true, force: true, maxRetries: 5 })
  }
}

async function freePort() {
  const server = createServer().listen(0, "127.0.0.1")
  await once(server, "listening")
  const { port } = server.address()
  await once(server.close(), "close")
  return port
}

function addressFrom(output) {
  return new Promise((resolve, reject) => {
    createInterface(output)
      .on("line", (line) => line.startsWith("Open ") && resolve(line.slice("Open ".length)))
      .on("close", () => reject(new Error("stet run --watch ended without serving the page")))
  })
}
