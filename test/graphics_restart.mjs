#!/usr/bin/env node
// After the browser's graphics restart, the poster and Keep's pictures are as they'd be without that.
import assert from "node:assert/strict"
import * as graphics from "./support/graphics.mjs"
import { sleep } from "./support/visitor.mjs"

await graphics.withGraphics(async browser => {
  const tab = await browser.openTab()
  async function paint(places) {
    await tab.click("Rock")
    await tab.drag(places)
    await tab.click("Look")
  }

  const keep = async () => assert.match(await graphics.answerTo(tab, "Keep"), /^Kept/)

  await paint([[10, 10], [40, 10]])
  const ranged = await graphics.settledOnScreen(tab)
  await keep()
  await paint([[50, 50]])
  const dabbed = await graphics.settledOnScreen(tab)
  await keep()
  const expected = await graphics.emptyShelf(tab)
  await tab.click("Undo")
  await graphics.expectOnScreen(tab, ranged)

  await graphics.restart(browser)
  await sleep(10_000)
  await graphics.expectOnScreen(tab, ranged)
  await keep()
  await paint([[50, 50]])
  await keep()
  await graphics.expectOnScreen(tab, dabbed)
  const pictures = await graphics.emptyShelf(tab)
  assert(await tab.differences(expected[0], expected[1], 432) > 100)
  for (const i of [0, 1]) assert.equal(await tab.differences(pictures[i], expected[i], 432), 0)
})
