#!/usr/bin/env node
// A dock fits the same screens as a studio does, with each size of ship, and so does the studio
// after a bribe.
import assert from "node:assert/strict"
import { withBrowser } from "./chromium.mjs"
import { dock, studio } from "./layouts.mjs"
import { expectAllToFit, look, phones, screens } from "./looking.mjs"
import { goOnTo, holdToTheLimit, openStudio, settle } from "./playing.mjs"

// Nobody on season 1's first two ships has a ▲ for the eyes, so those can earn enough for a bribe.
async function paint(tab, { flattersEyes }) {
  for (let painted = 0; painted < 6; painted++) {
    await (flattersEyes && painted === 1 ? holdToTheLimit(tab) : tab.space("keyDown"))
    await tab.space("keyUp")
  }
}

await withBrowser(async browser => {
  const tab = await openStudio(browser, 1)
  const sizes = [...screens, ...phones]
  await tab.hideScrollbars()
  for (let commission = 2; commission <= 5; commission++) {
    await paint(tab, { flattersEyes: commission <= 3 })
    await goOnTo(tab, ".dock")
    await settle(tab)

    // The chaplain's is the longest name.
    const isBribing = commission === 3
    if (isBribing) await tab.run(`document.querySelector("[aria-label$='chaplain']").click()`)

    // The fifth ship is no fuller than the fourth.
    await look(tab, dock, commission < 5 ? sizes : phones, `dock ${commission}`)
    await goOnTo(tab, "#brush")
    await settle(tab)
    if (!isBribing) continue
    assert.equal(await tab.text(".ashore"), "The chaplain stays ashore.")
    await look(tab, studio(), sizes, "with the chaplain ashore")
  }
})
expectAllToFit()
