#!/usr/bin/env node
// Naming the countries on a carved map, by the clock. Run it on an idle machine, after `stet build`:
//
//     SITE=site/tmp/site slow/naming.mjs
import assert from "node:assert/strict"
import { inBrowser, sleep, until } from "../test/support/visitor.mjs"

const names = { "Left bank": "Republic of Valdoria", "Right bank": "Kingdom of Ostmere" }

// To and fro across the map, in so many moves a row.
const rows = (ys, moves) => ys.flatMap((y, row) => Array.from({ length: moves + 1 }, (_, i) => {
  return [row % 2 === 0 ? 1 + 98 * i / moves : 99 - 98 * i / moves, y]
}))

const every = (step, from, to) => Array.from({ length: (to - from) / step + 1 }, (_, i) => from + i * step)

const maps = {
  carved: tab => tab.chooseFile("test/maps/carved.map"),
  async shaded(tab) {
    await tab.drag([[3, 30], [97, 30]])
    await tab.click("Rock")
    await tab.drag(rows(every(5, 2, 52), 54), 50)
  },
  async "all rock, and erased"(tab) {
    await tab.click("Rock")
    await tab.drag(rows(every(4, 0, 60), 1))
    await tab.click("Border")
    await tab.drag([[3, 30], [97, 30]])
    await tab.click("Eraser")
    await tab.drag(rows(every(5, 34, 54), 120), 50)
  },
}

for (const [name, make] of Object.entries(maps)) {
  await inBrowser([], async browser => {
    const tab = await browser.openTab()
    await make(tab)
    await until("it's 2000", async () => await tab.text(".year b") === "2000")
    await sleep(2000)
    await tab.run(() => {
      window.stall = 0
      new PerformanceObserver(list => {
        for (const task of list.getEntries()) window.stall = Math.max(window.stall, task.duration)
      }).observe({ type: "longtask" })
    })

    const began = Date.now()
    for (const [field, text] of Object.entries(names)) await tab.type(field, text, 200)
    const typed = Date.now()
    await tab.click("Save poster")
    const saved = await browser.download("meander-2000.png")
    const saving = Date.now() - typed
    await sleep(Math.max(5000 - saving, 0))
    const caughtUp = await tab.poster()
    await sleep(3000)
    assert(caughtUp.equals(await tab.poster()), "the poster has caught up within five seconds")
    for (const _ of [1, 2, 3]) {
      await tab.click("Zoom in")
      await sleep(2000)
    }

    const stall = await tab.run(() => window.stall)
    console.log(`${name}: typed in ${typed - began} ms, saved in ${saving}, longest stall ${stall}`)
    for (const [field, text] of Object.entries(names)) assert.equal(await tab.value(field), text)
    assert(typed - began <= 10_000 && stall <= 500)
    assert.equal(await tab.differences(saved, await tab.poster(), 3240), 0)
  })
}
