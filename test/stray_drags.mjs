#!/usr/bin/env node
// A drag draws no border if the window loses the focus, or if it's made with the right button.
import assert from "node:assert/strict"
import { inBrowser, sleep, until } from "./support/visitor.mjs"

const eastward = [[20, 15], [80, 15]]
const isSketched = tab => tab.run(() => document.querySelector(".drawn") !== null)

async function expectUntouched(tab) {
  await sleep(500)
  assert.deepEqual(
    [await isSketched(tab), await tab.text(".year b"), await tab.text(".toast"), await tab.isDisabled("Undo")],
    [false, "1660", "", true],
  )
}

await inBrowser([], async browser => {
  const tab = await browser.openTab()
  await tab.pressAndMove(eastward)
  await until("the border is half drawn", () => isSketched(tab))

  // A headless window has no neighbor to lose the focus to.
  await tab.run(() => { window.dispatchEvent(new FocusEvent("blur")) })
  await until("the half-drawn border vanishes", async () => !await isSketched(tab))
  await tab.letGo(eastward.at(-1))
  await expectUntouched(tab)

  await tab.pressAndMove(eastward, { button: "right" })
  await expectUntouched(tab)
  await tab.letGo(eastward.at(-1), { button: "right" })
  await expectUntouched(tab)

  await tab.drag(eastward)
  await until("an ordinary drag does draw", async () => !await tab.isDisabled("Undo"))
})
