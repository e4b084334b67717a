#!/usr/bin/env node
// The remembered map outlasts whatever keeps it from loading.
import assert from "node:assert/strict"
import { inBrowser, sleep, until } from "./support/visitor.mjs"

const trouble = "Your last map couldn't be opened."

const precious = { river: "Precious", year: "2000", showsChannels: true }
const unticked = { river: "Serrin", year: "1660", showsChannels: false }
const arrival = tab => tab.shows({ year: "2000" })
const isInTrouble = async tab => (await tab.text()).includes(trouble)

await inBrowser([], async browser => {
  const tab = await browser.openTab()
  await tab.chooseFile("test/maps/carved.map")
  await arrival(tab)
  await tab.type("River", "Precious")
  await tab.remembered()

  browser.servesWorker = false
  await tab.load()
  await until("the page tells of it", () => isInTrouble(tab))
  await sleep(15_000)
  assert(await isInTrouble(tab), "the page goes on saying so")
  browser.servesWorker = true
  await tab.click("Old channels")
  await browser.expectRemembered(precious)
  await tab.click("Try again")
  await arrival(tab)
  assert.deepEqual([await tab.state(), await isInTrouble(tab)], [precious, false])
  await tab.click("Undo")
  assert.deepEqual(await tab.state(), unticked)
})
