// Drives the built site in Chromium. It's for what a page test can't have: real time, a real worker
// and real graphics. The site is in SITE.
import { spawn } from "node:child_process"
import { EventEmitter, once } from "node:events"
import { existsSync, mkdtempSync, readFileSync, rmSync } from "node:fs"
import { rm } from "node:fs/promises"
import { createServer } from "node:http"
import { tmpdir } from "node:os"
import { extname, join, resolve } from "node:path"
import { setTimeout as sleep } from "node:timers/promises"

export { sleep }

const types = { ".html": "text/html", ".js": "text/javascript" }

// Asks until the answer is true, and returns it.
export async function until(what, ask) {
  for (const end = Date.now() + 120_000; Date.now() < end; await sleep(50)) {
    const answer = await ask()
    if (answer) return answer
  }
  throw new Error(`after two minutes, still waiting until ${what}`)
}

// Runs `visit` in a fresh browser, and clears up afterward.
export async function inBrowser(flags, visit) {
  const folder = mkdtempSync(join(tmpdir(), "meander-"))
  const browser = new Browser(folder, flags)
  const watchdog = setTimeout(() => browser.process.kill(), 900_000)
  try {
    await visit(browser)
  } finally {
    clearTimeout(watchdog)
    browser.process.kill()
    await browser.ended
    browser.server.close().closeAllConnections()

    // Chromium's helpers go on writing for a moment.
    await until("the profile is removed", () => rm(folder, { recursive: true }).then(() => true, () => false))
  }
}

class Browser {
  // While this is false, the page loads and its worker doesn't.
  servesWorker = true
  #calls = new Map()
  #lastCall = 0
  #events = new EventEmitter()

  constructor(folder, flags) {
    this.folder = folder
    this.server = createServer((request, response) => this.#serve(request, response))
    this.server.listen(0, "127.0.0.1")
    this.process = spawn(
      process.env.CHROME_PATH ?? "chromium",
      ["--headless", "--no-sandbox", "--remote-debugging-pipe", `--user-data-dir=${folder}`, ...flags],
      { stdio: ["ignore", "ignore", "ignore", "pipe", "pipe"] },
    )
    this.ended = new Promise(done => this.process.on("exit", done))
    let unread = ""
    this.process.stdio[4].setEncoding("utf8").on("data", text => {
      const messages = (unread + text).split("\0")
      unread = messages.pop()
      for (const message of messages) this.#hear(JSON.parse(message))
    })
    this.ended.then(() => this.#calls.forEach(call => call.reject(new Error("Chromium ended"))))
  }

  #serve(request, response) {
    const file = join(process.env.SITE, request.url === "/" ? "index.html" : request.url)
    if (file.includes("worker-") && !this.servesWorker) return request.destroy()
    if (!existsSync(file)) return response.writeHead(404).end()
    response.writeHead(200, { "content-type": types[extname(file)], "cache-control": "no-store" })
    response.end(readFileSync(file))
  }

  #hear({ id, method, params, sessionId, result, error }) {
    if (method) this.#events.emit(method, params)
    if (method === "Page.javascriptDialogOpening") {
      this.send("Page.handleJavaScriptDialog", { accept: true }, sessionId)
    }
    if (error) this.#calls.get(id)?.reject(new Error(error.message))
    else this.#calls.get(id)?.resolve(result)
    this.#calls.delete(id)
  }

  send(method, params = {}, sessionId = undefined) {
    const id = ++this.#lastCall
    this.process.stdio[3].write(JSON.stringify({ id, method, params, sessionId }) + "\0")
    return new Promise((resolve, reject) => this.#calls.set(id, { resolve, reject }))
  }

  // The page is paused, since the tab asks for less motion.
  async openTab({ width = 1280, height = 800, density = 1 } = {}) {
    const { targetId } = await this.send("Target.createTarget", { url: "about:blank", newWindow: true })
    const { sessionId } = await this.send("Target.attachToTarget", { targetId, flatten: true })
    await this.send("Browser.setDownloadBehavior", { behavior: "allow", downloadPath: this.folder })
    const tab = new Tab(this, sessionId)
    await tab.send("Page.enable")
    await tab.send("Emulation.setDeviceMetricsOverride", {
      width, height, deviceScaleFactor: density, mobile: false,
    })
    await tab.send("Emulation.setEmulatedMedia", {
      features: [{ name: "prefers-reduced-motion", value: "reduce" }],
    })
    await tab.load()
    return tab
  }

  // A new tab has to come back to this map, once the others have had their two seconds to store one.
  async expectRemembered(expected) {
    await sleep(2000)
    const tab = await this.openTab()
    await tab.shows(expected)
    await tab.close()
  }

  // The most milliseconds that a page worked without a break while these steps were taken. It goes by
  // the processor's time, so a busy machine makes little difference.
  async longestStall(steps) {
    const events = []
    this.#events.on("Tracing.dataCollected", ({ value }) => events.push(value))
    await this.send("Tracing.start", { traceConfig: { includedCategories: ["toplevel", "__metadata"] } })
    await steps()
    await Promise.all([once(this.#events, "Tracing.tracingComplete"), this.send("Tracing.end")])
    this.#events.removeAllListeners("Tracing.dataCollected")
    const pages = events.flat().filter(event => event.args?.name === "CrRendererMain").map(event => event.tid)
    const tasks = events.flat().filter(event => pages.includes(event.tid) && event.tdur)
    if (tasks.length === 0) throw new Error("no page's work was traced")
    return Math.round(tasks.reduce((most, task) => Math.max(most, task.tdur), 0) / 1000)
  }

  // Waits for a download, and takes it away so that its name is free again.
  async download(name) {
    const file = join(this.folder, name)
    await until(`${name} is downloaded`, () => existsSync(file))
    const contents = readFileSync(file)
    rmSync(file)
    return contents
  }
}

class Tab {
  constructor(browser, sessionId) {
    this.browser = browser
    this.send = (method, params) => browser.send(method, params, sessionId)
  }

  // Calls a function in the page.
  async run(inPage, ...values) {
    const { result, exceptionDetails } = await this.send("Runtime.evaluate", {
      expression: `(${inPage})(...${JSON.stringify(values)})`, awaitPromise: true, returnByValue: true,
    })
    if (exceptionDetails) throw new Error(exceptionDetails.exception.description)
    return result.value
  }

  async load() {
    await this.send("Page.navigate", { url: `http://127.0.0.1:${this.browser.server.address().port}/` })
    await until("the page shows", () => this.run(() => document.querySelector("#poster") !== null))
  }

  // Waits until the browser would let the tab go without asking.
  async remembered() {
    await sleep(1000)
    await until("the map is remembered", () => this.run(() => {
      return window.dispatchEvent(new Event("beforeunload", { cancelable: true }))
    }))
  }

  close() { return this.send("Page.close") }

  text(selector = "body") {
    return this.run(selector => document.querySelector(selector)?.innerText ?? "", selector)
  }

  // Enough to tell one map from another.
  async state() {
    return {
      river: await this.value("River"),
      year: await this.text(".year b"),
      showsChannels: await this.isChecked("Old channels"),
    }
  }

  // Waits until the state has these parts.
  shows(expected) {
    return until(`the tab shows ${JSON.stringify(expected)}`, async () => {
      const state = await this.state()
      return Object.entries(expected).every(([part, value]) => state[part] === value)
    })
  }

  // The control that has this label.
  #use(label, method) {
    return this.run((label, method) => {
      const found = [...document.querySelectorAll("button, label")].find(
        control => (control.ariaLabel ?? control.innerText).trim() === label,
      )
      const control = found.control ?? found
      return typeof control[method] === "function" ? void control[method]() : control[method]
    }, label, method)
  }

  click(label) { return this.#use(label, "click") }
  value(label) { return this.#use(label, "value") }
  isChecked(label) { return this.#use(label, "checked") }
  isDisabled(label) { return this.#use(label, "disabled") }

  // Replaces what's in a field. Like a person, it doesn't wait for the page between letters.
  async type(label, text, pause = 0) {
    await this.#use(label, "select")
    const letters = []
    for (const letter of text) {
      if (letters.length > 0) await sleep(pause)
      letters.push(this.send("Input.insertText", { text: letter }))
    }
    await Promise.all(letters)
  }

  async chooseFile(path) {
    const { result } = await this.send("Runtime.evaluate", {
      expression: `document.querySelector("input[type=file]")`,
    })
    await this.send("DOM.setFileInputFiles", { objectId: result.objectId, files: [resolve(path)] })
  }

  // The canvas as a PNG.
  async poster() {
    const address = await this.run(() => document.querySelector("#poster").toDataURL())
    return Buffer.from(address.split(",")[1], "base64")
  }

  // How many pixels of two pictures plainly differ, once they're brought to this width.
  differences(one, other, width) {
    return this.run(async (pictures, width) => {
      const [a, b] = await Promise.all(pictures.map(async base64 => {
        const blob = new Blob([Uint8Array.from(atob(base64), letter => letter.charCodeAt(0))])
        const picture = await createImageBitmap(blob, { resizeWidth: width, resizeQuality: "high" })
        const pen = new OffscreenCanvas(width, width).getContext("2d", { willReadFrequently: true })
        pen.drawImage(picture, 0, 0, width, Math.round(width * 820 / 1080))
        return pen.getImageData(0, 0, width, width).data
      }))
      let count = 0
      for (let i = 0; i < a.length; i += 4) {
        if ([0, 1, 2, 3].some(part => Math.abs(a[i + part] - b[i + part]) > 48)) count += 1
      }
      return count
    }, [one.toString("base64"), other.toString("base64")], width)
  }

  // Places are in kilometers from the map's top left corner.
  async drag(places, pause = 0) {
    await this.pressAndMove(places, { pause })
    await this.letGo(places.at(-1))
  }

  async pressAndMove(places, { pause = 0, button = "left" } = {}) {
    const mouse = await this.#mouse(button)
    await mouse("mousePressed", places[0])
    for (const place of places.slice(1)) await Promise.all([mouse("mouseMoved", place), sleep(pause)])
  }

  async letGo(place, { button = "left" } = {}) {
    const mouse = await this.#mouse(button)
    await mouse("mouseReleased", place)
  }

  async #mouse(button) {
    const box = await this.run(() => document.querySelector(".sheet").getBoundingClientRect().toJSON())
    return (type, [x, y]) => this.send("Input.dispatchMouseEvent", {
      type, button, buttons: { left: 1, right: 2 }[button], clickCount: 1,
      x: box.x + (40 + 10 * x) * box.width / 1080,
      y: box.y + (96 + 10 * y) * box.width / 1080,
    })
  }
}
