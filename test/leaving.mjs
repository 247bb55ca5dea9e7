#!/usr/bin/env node
// Leaving the page counts as letting go, whether it loses the focus, as it does beside another
// window, or only goes out of view, as when a phone is locked. A page test can't do one without the
// other, so this drives the built site in Chromium.
import assert from "node:assert/strict"
import { setTimeout as sleep } from "node:timers/promises"
import { until, withBrowser } from "./chromium.mjs"
import { openStudio } from "./playing.mjs"

// The browser blurs the page's window when a frame takes the focus, and doesn't hide it.
const loseFocus = `document.body.appendChild(document.createElement("iframe")).contentWindow.focus()`
const reportHidden = `document.dispatchEvent(new Event("visibilitychange", { bubbles: true }))`

async function leaveMidStroke(tab, leave, feature, next) {
  const fee = () => tab.text(".plaque")
  assert.equal(await tab.text("#brush"), `Hold to flatter the ${feature}`)
  const before = await fee()
  await tab.space("keyDown")
  await until("holding Space raises the fee", async () => (await fee()) !== before)

  await tab.run(leave)
  const movedOn = `Hold to flatter the ${next}`
  await until("leaving ends the stroke", async () => (await tab.text("#brush")) === movedOn)
  assert.equal(await tab.run("document.visibilityState"), "visible")

  // The brush stays still, and the late release doesn't spend another feature.
  const fixed = await fee()
  await sleep(500)
  await tab.run(`document.querySelector("#brush").focus()`)
  await tab.space("keyUp")
  await sleep(200)
  assert.deepEqual([await fee(), await tab.text("#brush")], [fixed, movedOn])
}

await withBrowser(async browser => {
  const tab = await openStudio(browser)
  await leaveMidStroke(tab, loseFocus, "brow", "eyes")
  await leaveMidStroke(tab, reportHidden, "eyes", "nose")
  await leaveMidStroke(tab, loseFocus, "nose", "ears")
})
