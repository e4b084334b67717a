#!/usr/bin/env node
// The remembered map outlasts whatever keeps it from loading.
import assert from "node:assert/strict"
import { inBrowser, sleep, until } from "./support/visitor.mjs"

const trouble = "Your last map couldn't be opened."

const state = async tab => [
  await tab.value("River"), await tab.text(".year b"), await tab.isChecked("Old channels"),
]

const precious = ["Precious", "2000", true]
const unticked = ["Serrin", "1660", false]
const arrival = tab => until("a finished map arrives", async () => (await state(tab))[1] === "2000")
const isInTrouble = async tab => (await tab.text()).includes(trouble)

async function expectRemembered(browser, expected) {
  const tab = await browser.openTab()
  await until(`a new tab shows ${expected}`, async () => `${await state(tab)}` === `${expected}`)
  await tab.close()
}

await inBrowser([], async browser => {
  const tab = await browser.openTab()
  await tab.chooseFile("test/maps/carved.map")
  await arrival(tab)
  await tab.type("River", "Precious")
  await tab.remembered()

  browser.servesWorker = false
  await tab.load()
  await until("the page tells of it", () => isInTrouble(tab))
  await sleep(15_000)
  assert(await isInTrouble(tab), "the page goes on saying so")
  browser.servesWorker = true
  await tab.click("Old channels")
  await sleep(2000)
  await expectRemembered(browser, precious)
  await tab.click("Try again")
  await arrival(tab)
  assert.deepEqual([await state(tab), await isInTrouble(tab)], [precious, false])
  await tab.click("Undo")
  assert.deepEqual(await state(tab), unticked)
})
