// Plays the built page in Chromium, for what a page test can't set or see: the browser's own zoom
// and its font size.
import { spawn } from "node:child_process"
import { once } from "node:events"
import { mkdtempSync, readFileSync, rmSync } from "node:fs"
import { createServer } from "node:http"
import { tmpdir } from "node:os"
import { extname, join } from "node:path"

const types = { ".html": "text/html", ".js": "text/javascript", ".css": "text/css", ".svg": "image/svg+xml" }

function serve(request, response) {
  const file = request.url === "/" ? "index.html" : request.url
  try {
    const body = readFileSync(join(process.env.SITE, file))
    response.writeHead(200, { "content-type": types[extname(file)] }).end(body)
  } catch {
    response.writeHead(404).end()
  }
}

// Returns a function that sends one command of the DevTools protocol, and waits for its answer.
function connect(chromium) {
  const waiting = new Map()
  let lastId = 0, unread = ""
  chromium.stdio[4].setEncoding("utf8").on("data", text => {
    const messages = (unread + text).split("\0")
    unread = messages.pop()
    for (const message of messages.map(it => JSON.parse(it))) waiting.get(message.id)?.(message)
  })

  return (method, params, sessionId) => new Promise((resolve, reject) => {
    waiting.set(++lastId, ({ result, error }) => error ? reject(Error(`${method}: ${error.message}`)) : resolve(result))
    chromium.stdio[3].write(JSON.stringify({ id: lastId, method, params, sessionId }) + "\0")
  })
}

export async function withPage({ fontSize = 16, isPhone = false }, play) {
  const server = createServer(serve).listen(0, "127.0.0.1").unref()
  const profile = mkdtempSync(join(tmpdir(), "raft-"))

  // Chromium won't start its sandbox as root, which is how tests run in a container, so it gets
  // --no-sandbox. It loads nothing but the built page, from the loopback address.
  const chromium = spawn(
    process.env.CHROME_PATH ?? "chromium",
    [
      "--headless", "--no-sandbox", "--disable-background-networking", "--remote-debugging-pipe",
      `--user-data-dir=${profile}`, `--blink-settings=defaultFontSize=${fontSize}`,
    ],
    { stdio: ["ignore", "ignore", "ignore", "pipe", "pipe"] },
  )
  const exited = once(chromium, "exit")
  const send = connect(chromium)
  try {
    const { targetId } = await send("Target.createTarget", { url: "about:blank" })
    const { sessionId } = await send("Target.attachToTarget", { targetId, flatten: true })
    const page = new Page((method, params) => send(method, params, sessionId), server.address().port, isPhone)
    await page.prepare()
    await play(page)
  } finally {
    send("Browser.close")
    await exited
    server.close()
    rmSync(profile, { recursive: true, maxRetries: 5 })
  }
}

// The race's clock moves only by `sail`, so a slow machine sees the same raft as a fast one.
function holdFrameClock() {
  const request = requestAnimationFrame
  window.frameClock = 0
  window.requestAnimationFrame = callback => request(() => callback(frameClock))
  localStorage.clear()
}

class Page {
  constructor(send, port, isPhone) { Object.assign(this, { send, port, isPhone }) }

  async prepare() {
    await this.send("Page.enable")
    await this.send("Page.addScriptToEvaluateOnNewDocument", { source: `(${holdFrameClock})()` })
    await this.send("Emulation.setTouchEmulationEnabled", { enabled: this.isPhone, maxTouchPoints: 5 })
  }

  async resize(width, height) {
    await this.send("Emulation.setDeviceMetricsOverride", { width, height, deviceScaleFactor: 1, mobile: this.isPhone })
    await this.settle()
  }

  async open(width, height) {
    await this.resize(width, height)
    await this.send("Page.navigate", { url: `http://127.0.0.1:${this.port}/` })
    await this.until(() => document.querySelector("#scene") !== null)
  }

  // Calls a function in the page.
  async run(code, ...values) {
    const expression = `(${code})(...${JSON.stringify(values)})`
    const { result, exceptionDetails } = await this.send("Runtime.evaluate", { expression, returnByValue: true, awaitPromise: true })
    if (exceptionDetails) throw Error(result.description)
    return result.value
  }

  settle() { return this.run(() => new Promise(done => requestAnimationFrame(() => requestAnimationFrame(done)))) }

  async until(condition, ...values) {
    for (let tries = 0; tries < 100; tries++) {
      if (await this.run(condition, ...values)) return this.settle()
      await new Promise(done => setTimeout(done, 100))
    }

    throw Error(`this never came true: ${condition}`)
  }

  sail(seconds) {
    return this.run(async frames => {
      for (let frame = 0; frame <= frames; frame++) {
        await new Promise(requestAnimationFrame)
        if (frame < frames) frameClock += 250
      }
    }, 4 * seconds)
  }

  // Where the middle of an element is on the screen, however the page is zoomed.
  middleOf(selector, text = "") {
    return this.run((selector, text) => {
      const element = [...document.querySelectorAll(selector)].find(it => it.textContent.includes(text))
      if (!element) throw Error(`nothing matches ${selector} ${text}`)
      const { x, y, width, height } = element.getBoundingClientRect()
      const { offsetLeft, offsetTop, scale } = visualViewport
      return { x: (x + width / 2 - offsetLeft) * scale, y: (y + height / 2 - offsetTop) * scale }
    }, selector, text)
  }

  // The keyboard's unseen buttons lie on the passengers and the places that they name.
  spot(label) { return this.middleOf(`[aria-label^="${label}"]`) }

  has(label) { return this.run(label => document.querySelector(`[aria-label^="${label}"]`) !== null, label) }

  // Each step is an event's type and the fingers that are down after it. They're sent together, so
  // that a slow machine doesn't make a long press of a tap.
  async touch(...steps) {
    const scale = await this.run(() => visualViewport.scale)
    await Promise.all(steps.map(([type, ...fingers]) => {
      const touchPoints = fingers.map(({ x, y }, id) => ({ x: x / scale, y: y / scale, id }))
      return this.send("Input.dispatchTouchEvent", { type, touchPoints })
    }))

    await this.settle()
  }

  async mouse(...steps) {
    for (const [type, at] of steps) await this.send("Input.dispatchMouseEvent", { type, ...at, button: "left", clickCount: 1 })
    await this.settle()
  }

  async press(button) {
    const at = await this.middleOf("button", button)
    await (this.isPhone ? this.touch(["touchStart", at], ["touchEnd"]) : this.mouse(["mousePressed", at], ["mouseReleased", at]))
  }

  async embark(number) {
    await this.press("Go on a voyage")
    await this.run(() => document.querySelector("input").focus())
    await this.send("Input.insertText", { text: `${number}` })
    await this.press("Start the voyage")
  }

  async drag(passenger, place) {
    const from = await this.spot(passenger)
    await (this.isPhone ? this.touch(["touchStart", from]) : this.mouse(["mousePressed", from]))
    const to = await this.spot(place)
    await (this.isPhone ? this.touch(["touchMove", to], ["touchEnd"]) : this.mouse(["mouseMoved", to], ["mouseReleased", to]))
  }
}

export const lessons = [
  ["Pick up a crab", "Put between the bow rocker and medium stone 1 "],
  ["Pick up weed", "Put between medium stone 1 and small stone 3 "],
  ["Pick up a scallop", "Put on small stone 3 "],
]
