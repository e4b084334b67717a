#!/usr/bin/env node
// On a map whose rock changed in every year, nothing stops the page answering for half a second, and
// every picture that it makes is of the map as it was asked for.
import assert from "node:assert/strict"
import { inBrowser, sleep, until } from "./support/visitor.mjs"

await inBrowser([], async browser => {
  const tab = await browser.openTab()

  // The page has nothing left to do once it has spent half a second mostly idle.
  await tab.send("Performance.enable")
  const busy = async () => {
    await tab.run(() => 0)
    const { metrics } = await tab.send("Performance.getMetrics")
    return metrics.find(metric => metric.name === "TaskDuration").value
  }
  const rest = () => until("the page rests", async () => {
    const before = await busy()
    await sleep(500)
    return await busy() - before < 0.05
  })

  const stalls = {}
  async function step(what, take) {
    stalls[what] = await browser.longestStall(async () => {
      await take()
      await rest()
    })
  }

  await step("opening", async () => {
    await tab.chooseFile("test/maps/carved.map")
    await until("it's open", async () => await tab.text(".year b") === "2000")
  })
  await step("naming", () => tab.type("Left bank", "Wu"))
  await step("zooming", async () => { for (const _ of [1, 2, 3]) await tab.click("Zoom in") })
  const wu = await tab.poster()
  await step("unticking", async () => { for (const _ of [1, 2]) await tab.click("Old channels") })
  await step("undoing the opening", () => tab.click("Undo"))
  await step("redoing it", () => tab.click("Redo"))
  await step("erasing in the past", async () => {
    await tab.click("Replay")
    await tab.click("Pause")
    await tab.click("Eraser")
    await tab.drag([[50, 40]])
  })
  await step("undoing that, and sliding to the end", async () => {
    await tab.click("Undo")
    await tab.run(() => {
      const slider = document.querySelector("[aria-label=Year]")
      slider.value = 2000
      slider.dispatchEvent(new Event("input", { bubbles: true }))
    })
  })
  assert.equal(await tab.differences(await tab.poster(), wu, 3240), 0, "it's back as it was")

  await step("naming again", () => tab.type("Left bank", "Arden"))
  const arden = await tab.poster()
  assert(await tab.differences(arden, wu, 3240) > 1000)
  let saved
  await step("saving between two names", async () => {
    await tab.type("Left bank", "Wu")
    await tab.click("Save poster")
    await tab.click("Keep")
    await tab.type("Left bank", "Arden")
    saved = await browser.download("meander-2000.png")
  })
  assert.equal(await tab.differences(saved, wu, 3240), 0, "the saved poster has the name as typed")
  assert.equal(await tab.differences(await tab.poster(), arden, 3240), 0, "the page has the later name")

  console.log(stalls)
  assert.deepEqual(Object.keys(stalls).filter(what => stalls[what] > 500), [])
})
