#!/usr/bin/env node
// The link to a season stays in the site's folder, and is shown in full if the browser won't copy
// it. When a new season drops the old one from the address, that stays in the folder too.
import assert from "node:assert/strict"
import { folder, until, withBrowser } from "./chromium.mjs"
import { goOnTo, openStudio, tapSpace } from "./playing.mjs"

await withBrowser(async browser => {
  const tab = await openStudio(browser)

  // Taps of Space get through every screen as far as the gallery.
  await until("the gallery is hung", async () => {
    await tapSpace(tab)
    return tab.text(".gallery")
  })

  await tab.run(`navigator.clipboard.writeText = () => Promise.reject(new DOMException("Refused"))`)
  await tab.run(`document.querySelector(".gallery .link").click()`)
  await until("the challenge is answered", () => tab.text(".notice"))
  const link = `${await tab.run("location.origin")}${folder}?season=1`
  assert.equal(await tab.text(".notice"), `Send your friend this link: ${link}`)

  await goOnTo(tab, "#brush")
  assert.deepEqual(await tab.run("[location.pathname, location.search]"), [folder, ""])
})
