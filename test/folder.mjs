#!/usr/bin/env node
// When a new season drops the old one from the address, the address stays in the site's folder.
import assert from "node:assert/strict"
import { folder, until, withBrowser } from "./chromium.mjs"

await withBrowser(async openStudio => {
  const tab = await openStudio()

  // Taps of Space get through every screen as far as the gallery.
  await until("the gallery is hung", async () => {
    await tab.space("keyDown")
    await tab.space("keyUp")
    return tab.text(".gallery")
  })
  await until("a new season begins", async () => {
    await tab.run(`document.querySelector(".gallery .grand")?.click()`)
    return tab.text("#brush")
  })
  assert.deepEqual(await tab.run("[location.pathname, location.search]"), [folder, ""])
})
