// Serves the built site to a Chromium, for what a page test can't see or hear.
import assert from "node:assert/strict"
import { spawn } from "node:child_process"
import { once } from "node:events"
import { mkdtempSync, readFileSync, rmSync } from "node:fs"
import { createServer } from "node:http"
import { tmpdir } from "node:os"
import { join } from "node:path"

const server = createServer((request, response) => {
  const { pathname } = new URL(request.url, "http://127.0.0.1")
  try {
    const body = readFileSync(join(process.env.SITE, pathname === "/" ? "index.html" : pathname))
    response.writeHead(200, { "content-type": pathname.endsWith(".js") ? "text/javascript" : "text/html" }).end(body)
  } catch {
    response.writeHead(404).end()
  }
}).listen(0, "127.0.0.1")
await once(server, "listening")

const profile = mkdtempSync(join(tmpdir(), "school-play-"))
const chromium = spawn(
  process.env.CHROME_PATH ?? "chromium",
  ["--headless", "--no-sandbox", "--mute-audio", "--remote-debugging-pipe", `--user-data-dir=${profile}`],
  { stdio: ["ignore", "ignore", "pipe", "pipe", "pipe"] },
)

// Chromium's helpers share its standard error, so that closes only once they've all ended, and
// have stopped writing to the profile.
chromium.stderr.resume()
const allEnded = once(chromium, "close")

// The DevTools protocol is JSON messages, each of which ends in a zero byte.
const waiting = new Map()
let unread = ""
chromium.stdio[4].on("data", chunk => {
  const messages = (unread + chunk).split("\0")
  unread = messages.pop()
  for (const message of messages.map(it => JSON.parse(it))) waiting.get(message.id)?.(message)
})

async function send(method, params, sessionId) {
  const id = waiting.size + 1
  const reply = new Promise(resolve => waiting.set(id, resolve))
  chromium.stdio[3].write(JSON.stringify({ id, method, params, sessionId }) + "\0")
  const { result, error } = await reply
  assert.ifError(error ?? result.exceptionDetails?.exception)
  return result
}

export async function until(what, condition, seconds = 30) {
  const deadline = Date.now() + seconds * 1000
  while (!(await condition())) {
    assert(Date.now() < deadline, `gave up waiting for ${what}`)
    await new Promise(resolve => setTimeout(resolve, 100))
  }
}

// Opens a tab, in which `helpers` runs before each page's own script.
export async function openTab(helpers) {
  const { targetId } = await send("Target.createTarget", { url: "about:blank" })
  const { sessionId } = await send("Target.attachToTarget", { targetId, flatten: true })
  const call = (method, params = {}) => send(method, params, sessionId)
  const run = async expression =>
    (await call("Runtime.evaluate", { expression, returnByValue: true, awaitPromise: true, userGesture: true })).result.value
  const visit = query => call("Page.navigate", { url: `http://127.0.0.1:${server.address().port}/${query}` })

  await call("Page.enable")
  await call("Page.addScriptToEvaluateOnNewDocument", { source: `(${helpers})()` })
  return { call, run, visit }
}

export async function close() {
  chromium.kill()
  await allEnded
  server.close()
  rmSync(profile, { recursive: true })
}
