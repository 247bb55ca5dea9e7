#!/usr/bin/env node
// A real reload lets go of the brush, and the welcome screen that follows fits the same screens as
// a studio does, with all that it can ever say. So does the one in a page that has been overtaken,
// which is returned to by a real tab and a real Back.
import assert from "node:assert/strict"
import { until, withBrowser } from "./chromium.mjs"
import { welcome } from "./layouts.mjs"
import { expectAllToFit, grid, look, phones, screens } from "./looking.mjs"
import { goOnTo, openStudio, reloadAt, waitForOffer } from "./playing.mjs"

// These are at the edges of the welcome screen's own layouts.
const edges = grid([640, 641, 992, 993], [550, 672, 673])
const sizes = [...screens, ...phones, ...edges]

const line = "You have played on in another page."
const givesWay = tab =>
  until("the page gives way", async () => (await tab.text(".overtaken")) === line)

await withBrowser(async browser => {
  const tab = await openStudio(browser)
  await tab.hideScrollbars()
  await tab.space("keyDown")
  await tab.navigate("location.reload()")
  await waitForOffer(tab)
  await goOnTo(tab, ".purse")
  assert.equal(await tab.text("#brush"), "Hold to flatter the eyes")

  await reloadAt(tab, 5, "wedding")
  await tab.run(`localStorage["best purse"] = 12345`)
  await tab.navigate(`location.search = "?season=abc"`)
  await waitForOffer(tab)
  assert.equal(await tab.text("#kept"), "Commission 5 of 5, with 3,075 crowns.")
  await look(tab, welcome(".damaged", ".link"), sizes, "with a damaged link")

  await goOnTo(tab, ".purse")
  await tab.navigate(`location.search = "?season=1"`)
  await waitForOffer(tab)
  await goOnTo(tab, ".purse")
  await tab.navigate("history.back()")
  await givesWay(tab)
  await look(tab, welcome(".overtaken", ".link"), sizes, "overtaken in the same season")

  await tab.navigate(`location.search = "?season=1"`)
  await waitForOffer(tab)
  await goOnTo(tab, ".purse")
  const other = await openStudio(browser, 14)
  await other.run(`localStorage["best purse"] = 12345`)
  await tab.call("Page.bringToFront")
  await givesWay(tab)
  await until("the best purse is shown", () => tab.text(".best"))
  assert.equal(await tab.text("#kept"), "This replaces your unfinished season.")
  await look(tab, welcome(".overtaken"), sizes, "overtaken by another season")
})
expectAllToFit()
