#!/usr/bin/env node
// With forced colors, dark or light, the ruler, the bars of doubts and any other marks are plain to
// see. A page test can't force colors or read the screen's pixels, so this drives the built site.
import assert from "node:assert/strict"
import { withBrowser } from "./chromium.mjs"
import { goOnTo, holdToTheLimit, openStudio, reloadAt } from "./playing.mjs"

// Runs in the page. For each pixel of two pictures, says whether their contrast is at least 3 to 1.
async function contrasts(pictures) {
  const [one, other] = await Promise.all(pictures.map(async base64 => {
    const bytes = Uint8Array.from(atob(base64), char => char.charCodeAt(0))
    const bitmap = await createImageBitmap(new Blob([bytes]))
    const pen = new OffscreenCanvas(bitmap.width, bitmap.height).getContext("2d")
    pen.drawImage(bitmap, 0, 0)
    return pen.getImageData(0, 0, bitmap.width, bitmap.height)
  }))
  const linear = byte => (byte <= 10 ? byte / 3294.6 : ((byte / 255 + 0.055) / 1.055) ** 2.4)
  const light = ({ data }, at) =>
    0.05 + 0.2126 * linear(data[at]) + 0.7152 * linear(data[at + 1]) + 0.0722 * linear(data[at + 2])
  return Array.from({ length: one.height }, (_, y) => Array.from({ length: one.width }, (_, x) => {
    const [a, b] = [one, other].map(picture => light(picture, 4 * (y * one.width + x)))
    return Math.max(a, b) / Math.min(a, b) >= 3
  }))
}

// The rows of an element's pixels, each true if it stands out from what's behind it.
async function standingOut(tab, element) {
  const { x, y, width, height } = await tab.run(`${element}.getBoundingClientRect().toJSON()`)
  const clip = { x: Math.round(x), y: Math.round(y), width: Math.ceil(width), height, scale: 1 }
  const pictures = []
  for (const visibility of ["hidden", ""]) {
    await tab.run(`${element}.style.visibility = "${visibility}"`)
    pictures.push((await tab.call("Page.captureScreenshot", { clip })).data)
  }
  return tab.run(`(${contrasts})(${JSON.stringify(pictures)})`)
}

const wrong = []

// A mark has to stand out along nearly all of its length. Its ends may share a pixel with another.
async function expectPlain(tab, element, what) {
  const rows = await standingOut(tab, element)
  const columns = rows[0].map((_, x) => rows.map(row => row[x]))
  const slices = rows.length > columns.length ? rows : columns
  const missing = slices.filter(slice => !slice.includes(true)).length
  if (missing > 2 + 0.1 * slices.length) wrong.push(`${what} can't be seen`)
}

async function expectAllPlain(tab, selector, count, where) {
  const all = `document.querySelectorAll("${selector}")`
  assert.equal(await tab.run(`${all}.length`), count, selector)
  for (let i = 0; i < count; i++) {
    await expectPlain(tab, `${all}[${i}]`, `${where}: ${selector} ${i}`)
  }
}

// The stroke begins at 41, so the ticks of the scale's first four tenths are in the open.
async function expectScale(tab, where) {
  const rows = await standingOut(tab, `document.querySelector(".ruler")`)
  const row = rows[3].slice(0, 0.4 * rows[3].length)
  const ticks = row.filter((isMarked, x) => isMarked && !row[x - 1]).length
  if (ticks < 20) wrong.push(`${where}: the scale has ${ticks} of its first 20 ticks`)
}

function setColors(tab, scheme, forced) {
  const features = [
    { name: "forced-colors", value: forced },
    { name: "prefers-color-scheme", value: scheme },
    { name: "prefers-reduced-motion", value: "reduce" },
  ]
  return tab.call("Emulation.setEmulatedMedia", { features })
}

// Runs in the page. A mark is a colored box that is part of a picture, or has nothing in it.
function findMarks() {
  window.boxes = [...document.querySelectorAll("main *:not(svg, svg *)")].filter(element => {
    const { backgroundColor, backgroundImage } = getComputedStyle(element)
    const isColored = backgroundColor !== "rgba(0, 0, 0, 0)" || backgroundImage !== "none"
    const isPicture = element.closest("[role='img'], [aria-hidden='true']")
    const isEmpty = element.textContent === "" && element.childElementCount === 0
    return isColored && (isPicture || isEmpty)
  })
  window.marks = boxes.filter(box => box.getBoundingClientRect().width >= 2)
  return marks.map(mark => mark.classList[0] ?? mark.textContent)
}

// Whatever marks the screen has in its usual colors have to show in forced ones.
async function expectEveryMark(tab, scheme, where) {
  await setColors(tab, scheme, "none")
  const names = await tab.run(`(${findMarks})()`)
  await setColors(tab, scheme, "active")
  for (const [i, name] of names.entries()) {
    // The brush's mark lies over the sitter's pin, in any colors, so each is looked at alone.
    await tab.run(`for (const it of boxes) it.style.opacity = it.contains(marks[${i}]) ? "" : 0`)
    await expectPlain(tab, `marks[${i}]`, `${scheme}, ${where}: ${name}`)
  }
  return names.length
}

// These are the screens of the fourth commission, which has the fullest ship.
const places = { dock: { strokes: [] }, studio: { strokes: [25] }, wedding: {} }

await withBrowser(async browser => {
  for (const scheme of ["dark", "light"]) {
    const tab = await openStudio(browser)
    await tab.resize([1280, 800])
    await setColors(tab, scheme, "active")
    await holdToTheLimit(tab)
    await expectScale(tab, scheme)
    await expectAllPlain(tab, ".pin", 2, scheme)
    await expectAllPlain(tab, ".stroke", 1, scheme)
    await expectAllPlain(tab, "button.icon", 1, scheme)
    await tab.space("keyUp")

    await reloadAt(tab, 1, "wedding", { strokes: [20, 0, 0, 0, 0, 0] })
    await goOnTo(tab, ".purse")
    const doubts = `[...document.querySelectorAll(".doubts")].map(it => it.textContent)`
    assert.deepEqual(await tab.run(doubts), ["400", "2,839", "4,615"])
    await expectAllPlain(tab, ".share:first-child", 3, scheme)

    for (const [stage, work] of Object.entries(places)) {
      await reloadAt(tab, 4, stage, work)
      await goOnTo(tab, ".purse")
      const count = await expectEveryMark(tab, scheme, stage)
      if (stage !== "dock") assert.ok(count > 0, `the ${stage} has no marks`)
    }

    await reloadAt(tab, 5, "wedding")
    await goOnTo(tab, ".gallery")
    await expectEveryMark(tab, scheme, "gallery")
  }
})
assert.deepEqual(wrong, [])
