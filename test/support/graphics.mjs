// A browser whose canvases are on a GPU, which is drawn in software and can be restarted.
import { writeFileSync } from "node:fs"
import { inBrowser, until } from "./visitor.mjs"

const flags = [
  "--enable-gpu", "--ignore-gpu-blocklist", "--enable-gpu-rasterization", "--use-angle=swiftshader",
  "--enable-unsafe-swiftshader", "--disable-gpu-process-crash-limit",
]

export function withGraphics(visit) {
  return inBrowser(flags, async browser => {
    const { gpu } = await browser.send("SystemInfo.getInfo")
    if (gpu.featureStatus["2d_canvas"].startsWith("enabled")) return visit(browser)
    writeFileSync(process.env.SKIP_FILE ?? 2, "This Chromium won't put a canvas on the GPU.\n")
  })
}

export const restart = browser => browser.send("Browser.crashGpuProcess")

// What's on the screen. Reading the canvas itself would soon make Chromium take it off the GPU.
export async function onScreen(tab) {
  const { x, y, width, height } = await tab.run(() => document.querySelector(".easel").getBoundingClientRect().toJSON())
  const { data } = await tab.send("Page.captureScreenshot", { clip: { x, y, width, height, scale: 1 } })
  return Buffer.from(data, "base64")
}

export async function settledOnScreen(tab) {
  let last = Buffer.alloc(0), repeats = 0
  await until("the poster is still", async () => {
    const now = await onScreen(tab)
    repeats = now.equals(last) ? repeats + 1 : 0
    last = now
    return repeats === 4
  })
  return last
}

export function expectOnScreen(tab, picture) {
  return until("the poster is right", async () => await tab.differences(await onScreen(tab), picture, 900) === 0)
}

// Presses a button, and then dismisses and returns the page's message.
export async function answerTo(tab, button) {
  await tab.click(button)
  const answer = await until(`${button} answers`, () => tab.text(".toast"))
  await tab.click("Dismiss")
  await until("the message goes", async () => await tab.text(".toast") === "")
  return answer
}

// Returns the pictures in My maps, newest first, and takes their maps off the shelf.
export async function emptyShelf(tab) {
  await tab.click("My maps")
  await until("the shelf is listed", async () => (await tab.text(".gallery header")).includes("of 12"))
  const pictures = await tab.run(() => Promise.all([...document.querySelectorAll(".gallery li")].map(async item => {
    const image = item.querySelector("img")
    await image.decode()
    const canvas = Object.assign(document.createElement("canvas"), { width: 432, height: 328 })
    canvas.getContext("2d", { willReadFrequently: true }).drawImage(image, 0, 0)
    return canvas.toDataURL().split(",")[1]
  })))
  for (let left = pictures.length - 1; left >= 0; left--) {
    await tab.run(() => document.querySelector(".gallery li .ghost").click())
    await until("Remove asks", () => tab.text(".confirm"))
    await tab.click("Remove")
    await until("the map goes", async () => (await tab.text(".gallery header")).includes(`${left} of 12`))
  }
  await tab.click("Close")
  return pictures.map(base64 => Buffer.from(base64, "base64"))
}
