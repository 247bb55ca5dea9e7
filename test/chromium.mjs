// Drives the built site in Chromium, for the scripts that need what a page test can't give.
import assert from "node:assert/strict"
import { spawn } from "node:child_process"
import { EventEmitter, once } from "node:events"
import { mkdtemp, readFile, rm } from "node:fs/promises"
import { createServer } from "node:http"
import { tmpdir } from "node:os"
import { extname, join } from "node:path"
import { setTimeout as sleep } from "node:timers/promises"

const types = { ".html": "text/html", ".js": "text/javascript", ".css": "text/css" }

// The site has to work in any folder, which a page test can't try.
export const folder = "/games/likeness/"

async function serveSite() {
  const server = createServer(async (request, response) => {
    const { pathname } = new URL(request.url, "http://127.0.0.1")
    const file = join(process.env.SITE, pathname.slice(folder.length) || "index.html")
    const body = pathname.startsWith(folder) ? await readFile(file).catch(() => null) : null
    response.writeHead(body ? 200 : 404, { "content-type": types[extname(file)] ?? "text/plain" })
    response.end(body)
  })
  await once(server.listen(0, "127.0.0.1"), "listening")
  return server
}

// Chromium's DevTools protocol is JSON on two pipes, with a zero byte after each message.
function startChromium(profile) {
  const flags = ["--headless", "--remote-debugging-pipe", `--user-data-dir=${profile}`]
  if (process.getuid() === 0) flags.push("--no-sandbox") // It won't start as root otherwise.
  const child = spawn(process.env.CHROME ?? process.env.CHROME_PATH ?? "chromium", flags, {
    stdio: ["ignore", "ignore", "ignore", "pipe", "pipe"],
    timeout: 300_000,
  })
  const exited = once(child, "exit")
  const waiting = []
  const events = new EventEmitter()
  let unread = ""
  child.stdio[4].setEncoding("utf8").on("data", chunk => {
    const messages = (unread + chunk).split("\0")
    unread = messages.pop()
    for (const message of messages.map(text => JSON.parse(text))) {
      if (message.method) events.emit(`${message.method} ${message.sessionId}`)
      else waiting[message.id](message)
    }
  })

  async function call(method, params, sessionId) {
    const id = waiting.length
    const reply = new Promise(resolve => waiting.push(resolve))
    child.stdio[3].write(JSON.stringify({ id, method, params, sessionId }) + "\0")
    const { result, error } = await Promise.race([reply, exited.then(() => ({ error: "exited" }))])
    assert.equal(error, undefined, `${method}: ${JSON.stringify(error)}`)
    return result
  }

  return { call, events, stop: () => (child.kill(), exited) }
}

async function openTab(chromium, url) {
  const { targetId } = await chromium.call("Target.createTarget", { url: "about:blank" })
  const { sessionId } = await chromium.call("Target.attachToTarget", { targetId, flatten: true })
  const call = (method, params) => chromium.call(method, params, sessionId)
  const { origin } = new URL(url)
  await call("Storage.clearDataForOrigin", { origin, storageTypes: "local_storage" })
  await call("Page.navigate", { url })
  await call("Page.bringToFront")

  const run = async expression =>
    (await call("Runtime.evaluate", { expression, awaitPromise: true, returnByValue: true }))
      .result.value

  // An expression fails if the page goes while it's running, so this waits for the next page.
  async function navigate(expression) {
    await call("Page.enable")
    const signal = AbortSignal.timeout(60_000)
    const arrived = once(chromium.events, `Page.frameNavigated ${sessionId}`, { signal })
    await run(`void setTimeout(() => ${expression})`)
    await arrived
  }

  return {
    call,
    run,
    navigate,
    nextFrame: () => run("new Promise(requestAnimationFrame)"),
    resize: ([width, height]) => {
      const metrics = { width, height, deviceScaleFactor: 1, mobile: false }
      return call("Emulation.setDeviceMetricsOverride", metrics)
    },
    hideScrollbars: (hidden = true) => call("Emulation.setScrollbarsHidden", { hidden }),
    text: selector => run(`document.querySelector("${selector}")?.textContent`),
    space: type => call("Input.dispatchKeyEvent", { type, key: " ", windowsVirtualKeyCode: 32 }),
  }
}

export async function until(what, isSo) {
  for (let tries = 0; tries < 1000; tries++) {
    if (await isSo()) return
    await sleep(20)
  }
  assert.fail(`expected that ${what}`)
}

// Gives `play` a browser. Opening a tab, at a query such as "?season=1", clears what's been kept.
export async function withBrowser(play) {
  const profile = await mkdtemp(join(tmpdir(), "likeness-"))
  const server = await serveSite()
  const chromium = startChromium(profile)
  const site = `http://127.0.0.1:${server.address().port}${folder}`
  try {
    await play({ openTab: query => openTab(chromium, site + query) })
  } finally {
    await chromium.stop()
    server.close()
    await rm(profile, { recursive: true, force: true, maxRetries: 10 })
  }
}
