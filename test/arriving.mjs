#!/usr/bin/env node
// A voyage and a wedding fit the same screens as a studio does, from their first moment and with no
// scrolling, whatever they have to say and wherever the last screen was scrolled to.
import assert from "node:assert/strict"
import { withBrowser } from "./chromium.mjs"
import { voyage, wedding } from "./layouts.mjs"
import { expectAllToFit, grid, look, phones, screens } from "./looking.mjs"
import { goOnTo, openStudio, reloadAt } from "./playing.mjs"

// These are at the edges of the arrival's own layouts.
const edges = grid(
  [320, 432, 433, 550, 589, 704, 705, 960, 961, 1280],
  [550, 588, 589, 704, 720, 760, 761, 800, 832, 833],
)

const paidTheGoat = { ashore: "goat" }

await withBrowser(async browser => {
  const tab = await openStudio(browser)
  for (const size of phones) {
    await tab.resize(size)
    await reloadAt(tab, 5, "studio", paidTheGoat)
    await goOnTo(tab, ".done")
    await goOnTo(tab, ".harbor")
    await look(tab, voyage, [size], "as the ship sails")
    await goOnTo(tab, ".spouse")
    await look(tab, wedding, [size], "on skipping to the wedding")
    await reloadAt(tab, 5, "wedding", paidTheGoat)
    await goOnTo(tab, ".spouse")
    await look(tab, wedding, [size], "on carrying on")
  }

  // With no timers the ship stays at sea, and with no motion everything is in its final place.
  const features = [{ name: "prefers-reduced-motion", value: "reduce" }]
  await tab.call("Emulation.setEmulatedMedia", { features })
  for (const [stage, layout] of Object.entries({ wedding, voyage })) {
    await reloadAt(tab, 5, stage, paidTheGoat)
    await goOnTo(tab, ".harbor")
    if (stage === "voyage") await tab.run("window.setTimeout = () => 0")
    for (const hidden of [true, false]) {
      await tab.hideScrollbars(hidden)
      const where = `at the ${stage}${hidden ? "" : ", with a scrollbar"}`
      await look(tab, layout, [...screens, ...phones, ...edges], where)
    }
  }
  assert.equal(await tab.text(".verdict button"), "Skip to the wedding")
})
expectAllToFit()
