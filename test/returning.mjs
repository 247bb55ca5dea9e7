#!/usr/bin/env node
// A real reload lets go of the brush, and the welcome screen that follows fits the same screens as
// a studio does, with all that it can ever say.
import assert from "node:assert/strict"
import { until, withBrowser } from "./chromium.mjs"
import { phones, screens } from "./looking.mjs"

// Runs in the page. If nothing can scroll, it doesn't matter where a reload leaves the page.
function faults() {
  const found = []
  const page = document.documentElement
  if (page.scrollWidth > page.clientWidth) found.push("the page is too wide")
  if (page.scrollHeight > innerHeight) found.push("the page is too tall")
  for (const selector of [".damaged", "#kept", ".grand", ".link", ".best"]) {
    const box = document.querySelector(selector).getBoundingClientRect()
    if (box.height === 0 || box.top < 0 || box.left < 0) found.push(`${selector} is out of sight`)
  }
  return found
}

const offersToCarryOn = tab =>
  until("the season is offered", async () => (await tab.text(".grand")) === "Carry on")

// With 25 touches on every feature, this is the fifth wedding.
const works = Array(5).fill({ strokes: Array(6).fill(25) })
const bookmark = JSON.stringify({ seed: 1, works, stage: "wedding" })

await withBrowser(async openStudio => {
  const tab = await openStudio()
  await tab.space("keyDown")
  await tab.call("Page.reload")
  await offersToCarryOn(tab)
  await tab.run(`document.querySelector(".grand").click()`)
  await until("the studio opens", () => tab.text("#brush"))
  assert.equal(await tab.text("#brush"), "Hold to flatter the eyes")

  await tab.run(`localStorage.season = '${bookmark}'; localStorage["best purse"] = 12345`)
  await tab.run(`location.search = "?season=abc"`)
  await offersToCarryOn(tab)
  assert.equal(await tab.text("#kept"), "Commission 5 of 5, with 3,075 crowns.")

  // These are at the edges of the welcome screen's own layouts.
  const edges = [640, 641, 992, 993].flatMap(width => [550, 672, 673].map(high => [width, high]))
  const wrong = []
  await tab.call("Emulation.setScrollbarsHidden", { hidden: true })
  for (const [width, height] of [...screens, ...phones, ...edges]) {
    const metrics = { width, height, deviceScaleFactor: 1, mobile: false }
    await tab.call("Emulation.setDeviceMetricsOverride", metrics)
    const [fault] = await tab.run(`(${faults})()`)
    if (fault) wrong.push(`${width} by ${height}: ${fault}`)
  }
  assert.deepEqual(wrong, [])
})
