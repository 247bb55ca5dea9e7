#!/usr/bin/env node
// A real reload lets go of the brush, and the welcome screen that follows fits the same screens as
// a studio does, with all that it can ever say. So does the one in a page that has been overtaken,
// which is returned to by a real tab and a real Back.
import assert from "node:assert/strict"
import { until, withBrowser } from "./chromium.mjs"
import { phones, screens } from "./looking.mjs"
import { goOnTo, openStudio, reloadAt, waitForOffer } from "./playing.mjs"

// Runs in the page. If nothing can scroll, it doesn't matter where a reload leaves the page.
function faults(needed) {
  const found = []
  const page = document.documentElement
  if (page.scrollWidth > page.clientWidth) found.push("the page is too wide")
  if (page.scrollHeight > innerHeight) found.push("the page is too tall")
  for (const selector of needed) {
    const box = document.querySelector(selector).getBoundingClientRect()
    if (box.height === 0 || box.top < 0 || box.left < 0) found.push(`${selector} is out of sight`)
  }
  return found
}

// These are at the edges of the welcome screen's own layouts.
const edges = [640, 641, 992, 993].flatMap(width => [550, 672, 673].map(high => [width, high]))

async function expectToFit(tab, needed) {
  const wrong = []
  await tab.call("Emulation.setScrollbarsHidden", { hidden: true })
  for (const [width, height] of [...screens, ...phones, ...edges]) {
    await tab.resize([width, height])
    const [fault] = await tab.run(`(${faults})(${JSON.stringify(needed)})`)
    if (fault) wrong.push(`${width} by ${height}: ${fault}`)
  }
  assert.deepEqual(wrong, [])
}

const line = "You have played on in another page."
const givesWay = tab =>
  until("the page gives way", async () => (await tab.text(".overtaken")) === line)

await withBrowser(async browser => {
  const tab = await openStudio(browser)
  await tab.space("keyDown")
  await tab.navigate("location.reload()")
  await waitForOffer(tab)
  await goOnTo(tab, ".purse")
  assert.equal(await tab.text("#brush"), "Hold to flatter the eyes")

  await reloadAt(tab, 5, "wedding")
  await tab.run(`localStorage["best purse"] = 12345`)
  await tab.navigate(`location.search = "?season=abc"`)
  await waitForOffer(tab)
  assert.equal(await tab.text("#kept"), "Commission 5 of 5, with 3,075 crowns.")
  await expectToFit(tab, [".damaged", "#kept", ".grand", ".link", ".best"])

  await goOnTo(tab, ".purse")
  await tab.navigate(`location.search = "?season=1"`)
  await waitForOffer(tab)
  await goOnTo(tab, ".purse")
  await tab.navigate("history.back()")
  await givesWay(tab)
  await expectToFit(tab, [".overtaken", "#kept", ".grand", ".link", ".best"])

  await tab.navigate(`location.search = "?season=1"`)
  await waitForOffer(tab)
  await goOnTo(tab, ".purse")
  const other = await openStudio(browser, 14)
  await other.run(`localStorage["best purse"] = 12345`)
  await tab.call("Page.bringToFront")
  await givesWay(tab)
  await until("the best purse is shown", () => tab.text(".best"))
  assert.equal(await tab.text("#kept"), "This replaces your unfinished season.")
  await expectToFit(tab, [".overtaken", "#kept", ".grand", ".best"])
})
