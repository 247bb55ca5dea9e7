#!/usr/bin/env node
// All that a painter needs is in sight together, and legible, on any screen from 320 by 550 upright
// and from 660 by 360 sideways. A page test can't measure text, so this drives the built site.
import assert from "node:assert/strict"
import { until, withBrowser } from "./chromium.mjs"

const phones = [[320, 550], [375, 553], [360, 640], [660, 360], [667, 375], [844, 390]]

// Many of these are at the edge of a layout.
const widths = [320, 360, 393, 414, 551, 655, 660, 704, 705, 896, 897, 1088, 1089, 1120, 1168, 1920]
const heights = [360, 480, 481, 550, 589, 605, 610, 652, 662, 678, 691, 701, 760, 1000]
const screens = widths
  .flatMap(width => heights.map(height => [width, height]))
  .filter(([width, height]) => height >= 550 || width >= 660)

// Runs in the page, and lists what is wrong there.
function faults() {
  const found = []
  const all = selector => [...document.querySelectorAll(selector)].filter(e => e.checkVisibility())
  const boxOf = element => element.getBoundingClientRect()
  const name = element => `${element.classList[0] ?? element.tagName} "${element.textContent}"`
  const screen = new DOMRect(0, 0, document.documentElement.clientWidth, innerHeight)
  const isInside = (a, b) =>
    Math.max(b.left - a.left, a.right - b.right, b.top - a.top, a.bottom - b.bottom) < 0.5
  const overlap = (a, b) =>
    a.left < b.right && b.left < a.right && a.top < b.bottom && b.top < a.bottom

  // There has to be room for the longest remark and the largest fee, whatever is showing now.
  const [remark, fee] = [".apprentice p", ".plaque"].map(selector =>
    document.createTreeWalker(all(selector)[0], NodeFilter.SHOW_TEXT).nextNode(),
  )
  const shown = [remark.data, fee.data]
  remark.data = "Master, that’s the chaplain! Is there a ▽ left to save us?"
  fee.data = "Fee: 2,745 crowns"

  if (scrollY > 0) found.push("the page has scrolled")
  if (document.documentElement.scrollWidth > screen.width) found.push("the page is too wide")

  const ruler = [".ruler", ".pin span"]
  const needed = [".canvas", ".plaque", ...ruler, ".grand", ".apprentice p", ".passenger"]
  if (all(".progress")[0].textContent !== "Commission 1 of 5") needed.push(".passion")
  const isFinished = all(".done").length > 0
  for (const selector of needed) {
    const isExpected = !(isFinished && ruler.includes(selector))
    if (isExpected && all(selector).length === 0) found.push(`${selector} is missing`)
  }

  // Only the fee and the passion may lie over anything, and only over the portrait's frame.
  const parts = all(needed.join())
  const others = all("main > header, .request, .done, .hint, .legend, .letter")
  for (const [i, part] of parts.entries()) {
    if (!isInside(boxOf(part), screen)) found.push(`${name(part)} is off the screen`)
    for (const other of [...parts.slice(i + 1), ...others]) {
      const isOnFrame = [part, other].every(it => it.matches(".canvas, .plaque, .passion"))
      if (isOnFrame || !overlap(boxOf(part), boxOf(other))) continue
      found.push(`${name(part)} overlaps ${name(other)}`)
    }
  }

  const texts = ".plaque, .passion, .pin span, .grand, .apprentice p, .passenger h3, .quirk"
  for (const text of all(texts)) {
    const range = new Range()
    range.selectNodeContents(text)
    const [words, room] = [boxOf(range), boxOf(text)]
    if (words.right > room.right + 0.5) found.push(`${name(text)} is cut off`)
    if (parseFloat(getComputedStyle(text).fontSize) < 10) found.push(`${name(text)} is too small`)
  }

  // A drawing's scale is in pixels to one of its own units, of which a head is about 100 across.
  for (const [selector, least] of [[".canvas", 0.45], [".passenger svg", 0.2]]) {
    if (all(selector).some(svg => svg.getCTM().a < least)) found.push(`${selector} is too small`)
  }

  remark.data = shown[0]
  fee.data = shown[1]
  return found
}

const wrong = new Map()

async function look(tab, sizes, where) {
  for (const [width, height] of sizes) {
    const metrics = { width, height, deviceScaleFactor: 1, mobile: false }
    await tab.call("Emulation.setDeviceMetricsOverride", metrics)
    const [fault] = await tab.run(`(${faults})()`)
    const screen = `${width} by ${height}`
    if (fault && !wrong.has(screen)) wrong.set(screen, `${screen}, ${where}: ${fault}`)
  }
}

async function goOnToNextStudio(tab) {
  await until("the next commission is taken", () =>
    tab.run(`document.querySelector(".grand, .link").click(), !!document.querySelector("#brush")`),
  )
  await tab.run("new Promise(resolve => setTimeout(resolve, 500))")
}

// Season 1 has long names side by side on the ruler. Season 14 has every size of ship too, and its
// last neck has the tallest stack of names that there can be.
await withBrowser(async openStudio => {
  for (const season of [1, 14]) {
    const tab = await openStudio(season)
    await tab.call("Emulation.setScrollbarsHidden", { hidden: true })
    for (let commission = 1; commission <= 5; commission++) {
      for (let painted = 0; painted <= 6; painted++) {
        const where = `season ${season}, commission ${commission}, ${painted} painted`
        assert.equal(await tab.run(`document.querySelectorAll(".painted").length`), painted, where)
        if (season === 14 && painted === 5) await look(tab, screens, where)
        await look(tab, phones, where)
        if (painted === 6) break
        await tab.space("keyDown")
        await tab.space("keyUp")
      }
      if (commission < 5) await goOnToNextStudio(tab)
    }
  }
})
assert.equal(wrong.size, 0, `${wrong.size} screens don't fit:\n${[...wrong.values()].join("\n")}`)
