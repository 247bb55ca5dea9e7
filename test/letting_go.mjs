#!/usr/bin/env node
// A stroke ends when whatever began it is let go, no matter what else is held down. A page test has
// only one mouse button and one name for each key, so this drives the built site in Chromium.
import assert from "node:assert/strict"
import { withBrowser } from "./chromium.mjs"

// The numbers are the bits of an event's `buttons`.
const mouseButtons = { left: 1, right: 2, middle: 4 }

// A key's name depends on what else is held. On a Mac, Option makes Space a no-break space.
const keyNames = {
  Space: held => (held.has("AltLeft") ? "\u00a0" : " "),
  AltLeft: () => "Alt",
}

// Returns a function that presses a button or a key, or lets it go if it's down. The mouse is over
// the brush's button.
async function handsOn(tab) {
  const { x, y } = await tab.run(`document.querySelector("#brush").getBoundingClientRect().toJSON()`)
  const held = new Set()
  return async input => {
    const isDown = !held.delete(input)
    if (isDown) held.add(input)
    const modifiers = held.has("AltLeft") ? 1 : 0
    if (input in mouseButtons) {
      const type = isDown ? "mousePressed" : "mouseReleased"
      const buttons = [...held].reduce((bits, name) => bits | (mouseButtons[name] ?? 0), 0)
      const event = { type, button: input, buttons, modifiers, x: x + 20, y: y + 20 }
      await tab.call("Input.dispatchMouseEvent", event)
    } else {
      const type = isDown ? "keyDown" : "keyUp"
      const event = { type, code: input, key: keyNames[input](held), modifiers }
      await tab.call("Input.dispatchKeyEvent", event)
    }
    await tab.run("new Promise(requestAnimationFrame)")
  }
}

await withBrowser(async openStudio => {
  const labels = []
  for (const [holder, other] of [["left", "right"], ["Space", "AltLeft"]]) {
    const tab = await openStudio()
    const toggle = await handsOn(tab)
    for (const input of [holder, other, holder]) await toggle(input)
    labels.push(await tab.text("#brush"))
  }
  assert.deepEqual(labels, ["Hold to flatter the eyes", "Hold to flatter the eyes"])
})
