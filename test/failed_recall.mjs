#!/usr/bin/env node
// Whichever step of bringing back the remembered map fails, nothing but Cancel gives that map up.
import assert from "node:assert/strict"
import { inBrowser, until } from "./support/visitor.mjs"

// Each of these runs in the page before it starts, and breaks one step while `isBroken` is set.
const faults = {
  "storage can't be read": () => {
    const { get } = IDBObjectStore.prototype
    IDBObjectStore.prototype.get = function (key) {
      if (window.isBroken) throw new DOMException("The disk is busy.", "UnknownError")
      return get.call(this, key)
    }
  },
  "the stored file can't be read": () => {
    const { arrayBuffer } = Blob.prototype
    File.prototype.arrayBuffer = function () {
      if (!window.isBroken) return arrayBuffer.call(this)
      return Promise.reject(new DOMException("The disk is busy.", "NotReadableError"))
    }
  },
  "the worker can't be loaded": () => {
    window.Worker = class extends Worker {
      constructor(address, options) { super(window.isBroken ? "/missing.js" : address, options) }
    }
  },
  "the worker breaks down midway": () => {
    const { postMessage } = Worker.prototype
    let calls = 0
    Worker.prototype.postMessage = function (...parts) {
      if (window.isBroken && ++calls > 2) throw new DOMException("Out of memory.", "DataCloneError")
      postMessage.apply(this, parts)
    }
  },
}

// Gives a tab that couldn't bring back the remembered map, and now could.
async function troubledTab(browser, fault) {
  const tab = await browser.openTab()
  await tab.send("Page.addScriptToEvaluateOnNewDocument", { source: `isBroken = true; (${fault})()` })
  await tab.load()
  await until("the page tells of it", async () => /couldn't be opened|can't remember/.test(await tab.text()))
  await tab.run(() => { window.isBroken = false })
  return tab
}

await inBrowser([], async browser => {
  const home = await browser.openTab()
  await home.click("Surprise me")
  await until("the worker would have years to play", async () => Number(await home.text(".year b")) > 1410)
  await home.click("Pause")
  await home.type("River", "Precious")
  await home.remembered()

  for (const [name, fault] of Object.entries(faults)) {
    console.log(name)
    const tab = await troubledTab(browser, fault)
    await tab.type("River", "W")
    await browser.expectRemembered({ river: "Precious" })
    if ((await tab.text()).includes("Try again")) await tab.click("Try again")
    await tab.shows({ river: "Precious" })
    await tab.close()
  }

  const tab = await troubledTab(browser, faults["the worker can't be loaded"])
  await tab.chooseFile("test/maps/narrow.map")
  await until("the other map opens", async () => await tab.text(".year b") === "2000")
  await browser.expectRemembered({ river: "Precious" })
  await tab.click("Cancel")
  assert(!(await tab.text()).includes("Try again"))
  await tab.type("River", "Wend")
  await tab.remembered()
  await browser.expectRemembered({ river: "Wend" })
})
