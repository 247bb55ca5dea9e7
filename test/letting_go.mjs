#!/usr/bin/env node
// A stroke ends when whatever began it is let go, no matter what else is held down, and the click
// that a browser adds never starts another. A page test has only one mouse button, one name for
// each key and one kind of bare click, so this drives the built site in Chromium.
import assert from "node:assert/strict"
import { isDeepStrictEqual } from "node:util"
import { withBrowser } from "./chromium.mjs"
import { openStudio } from "./playing.mjs"

// The numbers are the bits of an event's `buttons`.
const mouseButtons = { left: 1, right: 2, middle: 4 }

// A key's name depends on what else is held. On a Mac, Option makes Space a no-break space.
const keyNames = {
  Space: held => (held.has("AltLeft") ? "\u00a0" : " "),
  Enter: () => "Enter",
  NumpadEnter: () => "Enter",
  AltLeft: () => "Alt",
  KeyA: held => (held.has("AltLeft") ? "å" : "a"),
}

// Software's clicks differ in the count that they give. One is sent for a press, and one to let go.
const bareClicks = {
  click: `document.querySelector("#brush").click()`,
  countedClick: `document.querySelector("#brush")
    .dispatchEvent(new MouseEvent("click", { bubbles: true, detail: 1 }))`,
}

const brushBox = `document.querySelector("#brush").getBoundingClientRect().toJSON()`

// Returns a function that presses a button or a key, or lets it go if it's down. The mouse is over
// the brush's button.
async function handsOn(tab) {
  const { x, y } = await tab.run(brushBox)
  const held = new Set()
  return async input => {
    const isDown = !held.delete(input)
    if (isDown) held.add(input)
    const modifiers = held.has("AltLeft") ? 1 : 0
    if (input in bareClicks) {
      await tab.run(bareClicks[input])
    } else if (input in mouseButtons) {
      const type = isDown ? "mousePressed" : "mouseReleased"
      const buttons = [...held].reduce((bits, name) => bits | (mouseButtons[name] ?? 0), 0)
      const event = { type, button: input, buttons, modifiers, clickCount: 1 }
      await tab.call("Input.dispatchMouseEvent", { ...event, x: x + 20, y: y + 20 })
    } else {
      const type = isDown ? "keyDown" : "keyUp"
      const key = keyNames[input](held)
      const text = key === "Enter" ? "\r" : key.length === 1 ? key : ""
      const event = { type, code: input, key, text: isDown ? text : "", modifiers }
      await tab.call("Input.dispatchKeyEvent", event)
    }
    await tab.nextFrame()
  }
}

const holders = ["left", "Space", "Enter", "NumpadEnter", ...Object.keys(bareClicks)]
const inputs = [...Object.keys(mouseButtons), ...Object.keys(keyNames)]

// Each holder is joined by each other input, which is let go either before it or after it.
const strokes = holders.flatMap(holder =>
  inputs
    .filter(other => other !== holder)
    .flatMap(other => [[holder, other, other, holder], [holder, other, holder, other]]),
)

// A bare click does nothing while something else holds the brush.
for (const holder of holders.filter(holder => !(holder in bareClicks))) {
  for (const click of Object.keys(bareClicks)) strokes.push([holder, click, holder])
}

// The last feature is left out, since the button goes once that's painted.
const strokesPerPortrait = 5

// The page's margins are outside <main>, and a right click there reaches only <html>.
const brushState = `({
  isHeld: document.querySelector("#brush").classList.contains("held"),
  opensMenu: ["#brush", ".canvas", ".letter", "html"].map(selector =>
    document.querySelector(selector)
      .dispatchEvent(new MouseEvent("contextmenu", { bubbles: true, cancelable: true }))),
  paintedCount: document.querySelectorAll(".letter .painted").length,
})`

// The brush is held until its holder comes up, and at that moment exactly one feature is fixed.
// Until then the right-click menu, which may swallow the release, opens nowhere.
async function isPaintedRightly(tab, toggle, stroke, earlierCount) {
  const releasedAt = stroke.lastIndexOf(stroke[0])
  let isRight = true
  for (const [step, input] of stroke.entries()) {
    await toggle(input)
    const isHeld = step < releasedAt
    const opensMenu = [false, !isHeld, !isHeld, !isHeld]
    const expected = { isHeld, opensMenu, paintedCount: earlierCount + (isHeld ? 0 : 1) }
    isRight &&= isDeepStrictEqual(await tab.run(brushState), expected)
  }
  return isRight
}

await withBrowser(async browser => {
  const wrong = []
  while (strokes.length > 0) {
    const tab = await openStudio(browser)
    const toggle = await handsOn(tab)
    for (let count = 0; count < strokesPerPortrait && strokes.length > 0; count++) {
      const stroke = strokes.shift()
      if (await isPaintedRightly(tab, toggle, stroke, count)) continue
      wrong.push(stroke.join(" "))
      break
    }
  }
  assert.deepEqual(wrong, [])
})
