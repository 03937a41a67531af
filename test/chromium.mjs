// Opens the built site in Chromium, for what a page test has no step for.
import { spawn } from "node:child_process"
import { once } from "node:events"
import fs from "node:fs"
import http from "node:http"
import os from "node:os"
import path from "node:path"

const types = { ".html": "text/html", ".js": "text/javascript", ".css": "text/css" }

async function serve(site) {
  const server = http.createServer((request, response) => {
    const { pathname } = new URL(request.url, "http://localhost")
    const file = path.join(site, pathname === "/" ? "index.html" : pathname)
    if (!fs.existsSync(file)) return response.writeHead(404).end()
    response.writeHead(200, { "content-type": types[path.extname(file)] ?? "text/plain" })
    response.end(fs.readFileSync(file))
  })
  await once(server.listen(0, "127.0.0.1"), "listening")
  return server
}

// Calls `use` with the site's address, and a function that sends a DevTools command to a tab.
export async function withTab(site, use) {
  const server = await serve(site)
  const profile = fs.mkdtempSync(path.join(os.tmpdir(), "chromium-"))

  const flags = ["--headless", "--remote-debugging-pipe", `--user-data-dir=${profile}`]

  // Root can't have Chromium's sandbox. The variable is the one that the page tests go by.
  if (process.getuid?.() === 0 || process.env.STET_NO_BROWSER_SANDBOX === "1") flags.push("--no-sandbox")
  const browser = spawn(process.env.CHROME_PATH || process.env.CHROME || "chromium", flags, {
    stdio: ["ignore", "ignore", "ignore", "pipe", "pipe"],
    timeout: 300_000,
  })
  const closed = once(browser, "close")

  const waiting = new Map()
  let unread = "", sessionId
  browser.stdio[4].setEncoding("utf8").on("data", text => {
    const messages = (unread + text).split("\0")
    unread = messages.pop()
    for (const message of messages.map(json => JSON.parse(json))) waiting.get(message.id)?.(message)
  })

  async function send(method, params = {}) {
    const id = waiting.size + 1
    const reply = new Promise(resolve => waiting.set(id, resolve))
    browser.stdio[3].write(JSON.stringify({ id, method, params, sessionId }) + "\0")
    const gone = closed.then(() => ({ error: { message: "Chromium has ended" } }))
    const { result, error } = await Promise.race([reply, gone])
    if (error) throw new Error(`${method}: ${error.message}`)
    return result
  }

  try {
    const { targetId } = await send("Target.createTarget", { url: "about:blank" })
    sessionId = (await send("Target.attachToTarget", { targetId, flatten: true })).sessionId
    await use(`http://127.0.0.1:${server.address().port}/`, send)
  } finally {
    // A signal would leave Chromium's other processes writing to the profile as it's removed.
    browser.stdio[3].write(JSON.stringify({ id: 0, method: "Browser.close" }) + "\0")
    await closed
    server.close()
    await fs.promises.rm(profile, { recursive: true, force: true, maxRetries: 10 })
  }
}
