#!/usr/bin/env node
// A voyage and a wedding fit the same screens as a studio does, from their first moment and with no
// scrolling, whatever they have to say and wherever the last screen was scrolled to.
import assert from "node:assert/strict"
import { withBrowser } from "./chromium.mjs"
import { phones, screens } from "./looking.mjs"
import { goOnTo, openStudio, reloadAt } from "./playing.mjs"

// Runs in the page, and lists what is wrong there.
function faults() {
  const found = []
  const page = document.documentElement
  const boxOf = selector => document.querySelector(selector).getBoundingClientRect()
  const screen = new DOMRect(0, 0, page.clientWidth, innerHeight)
  const isInside = (a, b) =>
    Math.max(b.left - a.left, a.right - b.right, b.top - a.top, a.bottom - b.bottom) < 0.5
  if (scrollY > 0) found.push(`the page has scrolled by ${scrollY}`)
  if (page.scrollWidth > screen.width) found.push("the page is too wide")
  for (const part of [".harbor", "[role='status']", ".verdict button"]) {
    if (!isInside(boxOf(part), screen)) found.push(`${part} is off the screen`)
  }

  // The harbor hides whatever doesn't fit in it. A head is about 100 of its figure's units across.
  if (!document.querySelector(".spouse")) return found
  for (const part of [".picture", ".spouse .brow", ".alive:not(.spouse) .brow"]) {
    if (!isInside(boxOf(part), boxOf(".harbor"))) found.push(`${part} is cut off`)
    if (boxOf(part).width < 33) found.push(`${part} is too small`)
  }
  return found
}

// Runs in the page. There has to be room for the longest words, whatever is showing now.
function sayTheMost(longest) {
  for (const [selector, words] of Object.entries(longest)) {
    const element = document.querySelector(selector)
    document.createTreeWalker(element, NodeFilter.SHOW_TEXT).nextNode().data = words
  }
}

const longestAtSea = {
  ".verdict h2": "Margravine Grizelda peers at the mouth…",
  ".verdict h2 + p": "2,745 crowns are at stake.",
}

const longestAtWedding = {
  ".verdict h2": "Margravine Grizelda marries Duchess Zenobia!",
  ".verdict h2 + p":
    "The cousin only came to carry the luggage, and has already chosen new curtains.",
  ".payment": "You lose your fee of 2,745 crowns.",
  ".reckoning": "Money well spent: the chaplain would have been wed.",
  ".rival p":
    "Your rival, the Maestro, would have sent this, and earned 2,545 crowns after paying " +
    "the chaplain 200 to stay ashore. He is not taking it well.",
}

// These are at the edges of the arrival's own layouts.
const edges = [320, 432, 433, 550, 589, 704, 705, 960, 961, 1280].flatMap(width =>
  [550, 588, 589, 704, 720, 760, 761, 800, 832, 833].map(height => [width, height]),
)

const paidTheGoat = { ashore: "goat" }

const wrong = []

async function look(tab, size, where, longest = {}) {
  const [fault] = await tab.run(`(${sayTheMost})(${JSON.stringify(longest)}), (${faults})()`)
  if (fault) wrong.push(`${size.join(" by ")}, ${where}: ${fault}`)
}

await withBrowser(async browser => {
  const tab = await openStudio(browser)
  for (const size of phones) {
    await tab.resize(size)
    await reloadAt(tab, 5, "studio", paidTheGoat)
    await goOnTo(tab, ".done")
    await goOnTo(tab, ".harbor")
    await look(tab, size, "as the ship sails")
    await goOnTo(tab, ".spouse")
    await look(tab, size, "on skipping to the wedding")
    await reloadAt(tab, 5, "wedding", paidTheGoat)
    await goOnTo(tab, ".spouse")
    await look(tab, size, "on carrying on")
  }

  // With no timers the ship stays at sea, and with no motion everything is in its final place.
  const features = [{ name: "prefers-reduced-motion", value: "reduce" }]
  await tab.call("Emulation.setEmulatedMedia", { features })
  for (const [stage, longest] of [["wedding", longestAtWedding], ["voyage", longestAtSea]]) {
    await reloadAt(tab, 5, stage, paidTheGoat)
    await goOnTo(tab, ".harbor")
    if (stage === "voyage") await tab.run("window.setTimeout = () => 0")
    for (const hidden of [true, false]) {
      await tab.call("Emulation.setScrollbarsHidden", { hidden })
      for (const size of [...screens, ...phones, ...edges]) {
        await tab.resize(size)
        await look(tab, size, `at the ${stage}${hidden ? "" : ", with a scrollbar"}`, longest)
      }
    }
  }
  assert.equal(await tab.text(".verdict button"), "Skip to the wedding")
})
assert.equal(wrong.length, 0, `${wrong.length} screens don't fit:\n${wrong.join("\n")}`)
