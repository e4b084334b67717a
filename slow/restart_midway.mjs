#!/usr/bin/env node
// Whatever the page is doing as the browser's graphics restart, the poster comes back by itself, and
// a picture is either right or refused. Run it after `stet build`:
//
//     SITE=site/tmp/site slow/restart_midway.mjs
import assert from "node:assert/strict"
import * as graphics from "../test/support/graphics.mjs"
import { sleep, until } from "../test/support/visitor.mjs"

await graphics.withGraphics(async browser => {
  const tab = await browser.openTab({ width: 900, height: 500, density: 2 })
  const poster = await graphics.settledOnScreen(tab)
  await graphics.answerTo(tab, "Keep")
  const [kept] = await graphics.emptyShelf(tab)
  await tab.click("Save poster")
  const saved = await browser.download("meander-1660.png")

  const deeds = {
    async naming() { for (const name of ["Wu", "Valdoria"]) await tab.type("Left bank", name) },
    async "Surprise me and Undo"() { for (const button of ["Surprise me", "Undo"]) await tab.click(button) },
    async Keep() {
      const answer = await graphics.answerTo(tab, "Keep")
      const pictures = await graphics.emptyShelf(tab)
      assert.equal(pictures.length, answer.startsWith("Kept") ? 1 : 0)
      for (const picture of pictures) assert.equal(await tab.differences(picture, kept, 432), 0)
    },
    async "Save poster"() {
      await tab.click("Save poster")
      await until("it's over", () => tab.run(() => !document.querySelector("[aria-busy=true]")))
      if (await tab.text(".toast")) return tab.click("Dismiss")
      assert.equal(await tab.differences(await browser.download("meander-1660.png"), saved, 1080), 0)
    },
  }

  for (const [name, deed] of Object.entries(deeds)) {
    for (const delay of [0, 60]) {
      console.log(`${name}, with a restart after ${delay} ms`)
      await Promise.all([sleep(delay).then(() => graphics.restart(browser)), deed()])
      await sleep(1000)
      await graphics.expectOnScreen(tab, poster)
    }
  }
})
