#!/usr/bin/env node
// A poster is of the map on which it was asked for, even if that's replaced before it's ready.
import assert from "node:assert/strict"
import { inBrowser, until } from "./support/visitor.mjs"

const isSaving = tab => tab.run(() => document.querySelector("footer [aria-busy=true]") !== null)

// Saves the carved map as soon as it's named, while the names' places still have seconds to go.
async function savedPoster(meanwhile) {
  let poster
  await inBrowser([], async browser => {
    const tab = await browser.openTab()
    await tab.chooseFile("test/maps/carved.map")
    await until("it's open", async () => await tab.text(".year b") === "2000")
    await tab.type("Left bank", "Arden")
    await tab.click("Save poster")
    await meanwhile(tab)
    poster = await browser.download("meander-2000.png")
  })
  return poster
}

const patient = await savedPoster(() => {})
const hasty = await savedPoster(async tab => {
  await tab.click("Surprise me")
  assert(await isSaving(tab), "the poster isn't ready yet")
  await until("the new map plays", async () => {
    const year = Number(await tab.text(".year b"))
    return 1400 < year && year < 2000
  })
})
assert(hasty.equals(patient), "it's the poster that comes of waiting")
