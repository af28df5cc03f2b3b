// Drives the built site in Chromium, by its DevTools protocol.
import { spawn } from "node:child_process"
import { once } from "node:events"
import { mkdtempSync, readFileSync, rmSync } from "node:fs"
import { createServer } from "node:http"
import { tmpdir } from "node:os"
import { extname, join } from "node:path"
import { setTimeout as sleep } from "node:timers/promises"

const types = { ".html": "text/html", ".js": "text/javascript", ".svg": "image/svg+xml" }
const key_codes = { Tab: 9, Enter: 13, Escape: 27, a: 65, v: 86, z: 90 }
const ctrl = 2

const server = createServer((request, response) => {
  const path = join(process.env.SITE, request.url == "/" ? "index.html" : request.url)
  try {
    const body = readFileSync(path)
    response.writeHead(200, { "content-type": types[extname(path)] ?? "text/plain" }).end(body)
  } catch {
    response.writeHead(404).end()
  }
})
await once(server.listen(0, "127.0.0.1"), "listening")
const site = `http://127.0.0.1:${server.address().port}/`

// Chromium's own sandbox doesn't start for root.
const profile = mkdtempSync(join(tmpdir(), "cut-list-"))
const flags = ["--headless", "--remote-debugging-pipe", `--user-data-dir=${profile}`]
if (process.getuid?.() == 0) flags.push("--no-sandbox")
const chromium = spawn(process.env.CHROME_PATH ?? "chromium", [...flags, "--window-size=1400,1000"], {
  stdio: ["ignore", "ignore", "ignore", "pipe", "pipe"],
})
process.on("exit", () => chromium.kill())
setTimeout(() => { throw new Error("the script took over five minutes") }, 300_000).unref()

const waiting = []
let unread = ""
chromium.stdio[4].setEncoding("utf8").on("data", text => {
  const messages = (unread + text).split("\0")
  unread = messages.pop()
  for (const message of messages.map(it => JSON.parse(it))) waiting[message.id]?.(message)
})

async function send(method, params, sessionId) {
  const reply = await new Promise(resolve => {
    const id = waiting.push(resolve) - 1
    chromium.stdio[3].write(JSON.stringify({ id, method, params, sessionId }) + "\0")
  })
  if (reply.error) throw new Error(`${method}: ${reply.error.message}`)
  return reply.result
}

export async function stop() {
  send("Browser.close")
  await once(chromium, "exit")
  server.close()
  rmSync(profile, { recursive: true, force: true, maxRetries: 10 })
}

// Opens the page for a first visit, in a browser that shares nothing with the others.
export async function open_browser() {
  return Tab.open((await send("Target.createBrowserContext")).browserContextId, site)
}

const name_of = `(it => (it.ariaLabel ?? (it.labels?.[0] ?? it).textContent).trim())`
const control = label => `[...document.querySelectorAll("input, button")]
  .find(it => ${name_of}(it) == ${JSON.stringify(label)})`

class Tab {
  static async open(browserContextId, url) {
    const { targetId } = await send("Target.createTarget", { url, browserContextId })
    const { sessionId } = await send("Target.attachToTarget", { targetId, flatten: true })
    const tab = Object.assign(new Tab(), { browserContextId, targetId, sessionId })
    if (url == site) await tab.until(`!!document.querySelector("h1") && document.hasFocus()`)
    return tab
  }

  call(method, params) { return send(method, params, this.sessionId) }

  async read(expression) {
    const reply = await this.call("Runtime.evaluate", { expression, returnByValue: true, awaitPromise: true })
    if (reply.exceptionDetails) throw new Error(`${expression}: ${reply.result.description}`)
    return reply.result.value
  }

  async until(expression) { while (!await this.read(expression)) await sleep(10) }

  drawn() { return this.read(`new Promise(done => requestAnimationFrame(() => setTimeout(done)))`) }

  value(label) { return this.read(`${control(label)}?.value`) }

  texts(selector) {
    return this.read(`[...document.querySelectorAll("${selector}")].map(it => it.textContent)`)
  }

  // Each text field's label, and what kind of text it takes.
  fields(within) {
    return this.read(`[...document.querySelectorAll("${within} input:not([type=checkbox])")]
      .map(it => [${name_of}(it), it.inputMode || it.role])`)
  }

  saved() { return this.read(`Object.entries(localStorage).find(([key]) => key.includes("shop"))?.[1]`) }

  async click(label) {
    await this.read(`${control(label)}.scrollIntoView({ block: "center" })`)
    const box = await this.read(`${control(label)}.getBoundingClientRect().toJSON()`)
    const point = { x: box.x + box.width / 2, y: box.y + box.height / 2, button: "left", clickCount: 1 }
    for (const type of ["mousePressed", "mouseReleased"]) {
      await this.call("Input.dispatchMouseEvent", { type, ...point })
    }
    await this.drawn()
  }

  async press(key, modifiers = 0) {
    const text = modifiers ? undefined : key == "Enter" ? "\r" : key.length == 1 ? key : undefined
    const event = { key, modifiers, windowsVirtualKeyCode: key_codes[key] }
    await this.call("Input.dispatchKeyEvent", { type: "keyDown", text, ...event })
    await this.call("Input.dispatchKeyEvent", { type: "keyUp", ...event })
    await this.drawn()
  }

  press_ctrl(key) { return this.press(key, ctrl) }

  // A line break stands for Enter.
  async type(text) { for (const key of text) await this.press(key == "\n" ? "Enter" : key) }

  async paste(text) {
    const permissions = ["clipboardReadWrite", "clipboardSanitizedWrite"]
    await send("Browser.grantPermissions", { browserContextId: this.browserContextId, permissions })
    await this.read(`navigator.clipboard.writeText(${JSON.stringify(text)})`)
    await this.press_ctrl("v")
  }

  // Opens the page again, in a tab that comes to the front.
  open_beside() { return Tab.open(this.browserContextId, site) }

  async close() {
    await this.call("Page.close")
    const is_this = it => it.targetId == this.targetId
    while ((await send("Target.getTargets")).targetInfos.some(is_this)) await sleep(10)
  }

  async come_back() {
    await send("Target.activateTarget", { targetId: this.targetId })
    await this.until(`document.hasFocus() && !document.hidden`)
    await this.drawn()
  }

  async look_away() {
    this.other ??= await Tab.open(this.browserContextId, "about:blank")
    await send("Target.activateTarget", { targetId: this.other.targetId })
    await this.until(`document.hidden && !document.hasFocus()`)
    await this.come_back()
  }
}
