#!/usr/bin/env node
// All that a painter needs is in sight together, and legible, on any screen from 320 by 550 upright
// and from 660 by 360 sideways. A page test can't measure text, so this drives the built site.
import assert from "node:assert/strict"
import { withBrowser } from "./chromium.mjs"
import { studio } from "./layouts.mjs"
import { expectAllToFit, look, phones, screens } from "./looking.mjs"
import { goOnTo, openStudio, settle, tapSpace } from "./playing.mjs"

// Season 1 has long names side by side on the ruler. Season 14 has every size of ship too, and its
// last neck has the tallest stack of names that there can be.
await withBrowser(async browser => {
  for (const season of [1, 14]) {
    const tab = await openStudio(browser, season)
    await tab.hideScrollbars()
    for (let commission = 1; commission <= 5; commission++) {
      for (let painted = 0; painted <= 6; painted++) {
        const where = `season ${season}, commission ${commission}, ${painted} painted`
        assert.equal(await tab.run(`document.querySelectorAll(".painted").length`), painted, where)
        const layout = studio({ hasPassion: commission > 1, isFinished: painted === 6 })
        if (season === 14 && painted === 5) await look(tab, layout, screens, where)
        await look(tab, layout, phones, where)
        if (painted === 6) break
        await tapSpace(tab)
      }
      if (commission === 5) break
      await goOnTo(tab, "#brush")
      await settle(tab)
    }
  }
})
expectAllToFit()
