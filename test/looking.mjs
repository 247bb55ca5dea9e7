// Checks that a screen of the game fits windows of many sizes. layouts.mjs says what each needs.
import assert from "node:assert/strict"

export const phones = [[320, 550], [375, 553], [360, 640], [660, 360], [667, 375], [844, 390]]

// Each width with each height.
export const grid = (widths, heights) =>
  widths.flatMap(width => heights.map(height => [width, height]))

// These go from 320 by 550 upright and from 660 by 360 sideways. Many are at the edge of a layout.
export const screens = grid(
  [320, 360, 393, 414, 551, 655, 660, 704, 705, 896, 897, 1088, 1089, 1120, 1168, 1920],
  [360, 480, 481, 550, 589, 605, 610, 652, 662, 678, 691, 701, 737, 760, 1000],
).filter(([width, height]) => height >= 550 || width >= 660)

// Runs in the page, and lists what is wrong there. A layout names its parts by selectors.
function faults({
  needed, // These have to be wholly in sight.
  longest = {}, // There has to be room for these words, whatever is showing now.
  isWhole = false, // Whether the whole page has to fit, with nothing to scroll to.
  clearOf, // If this is given, a needed part may lie over neither these nor another needed part,
  stacked = [], // unless both are among these.
  inside = {}, // Each of these has to be within a part that hides whatever doesn't fit.
  legible = [], // These words can't be cut off, or under 10 pixels.
  leastWidth = {}, // This is in pixels.
  leastScale = {}, // This is in pixels to one of a drawing's units. A head is about 100 across.
}) {
  const found = []
  const page = document.documentElement
  const screen = new DOMRect(0, 0, page.clientWidth, innerHeight)
  const all = (...selectors) =>
    selectors.length === 0
      ? []
      : [...document.querySelectorAll(selectors.join())].filter(it => it.checkVisibility())
  const boxOf = element => element.getBoundingClientRect()
  const report = (element, fault) => found.push(`${nameOf(element)} ${fault}`)
  const nameOf = element => `${element.classList[0] ?? element.tagName} "${element.textContent}"`
  const isInside = (a, b) =>
    a.left >= b.left && a.top >= b.top && a.right < b.right + 0.5 && a.bottom < b.bottom + 0.5
  const overlap = (a, b) =>
    a.left < b.right && b.left < a.right && a.top < b.bottom && b.top < a.bottom

  const restorers = Object.entries(longest).map(([selector, words]) => {
    const node = document.createTreeWalker(all(selector)[0], NodeFilter.SHOW_TEXT).nextNode()
    const shown = node.data
    node.data = words
    node.parentElement.style.whiteSpace = words.includes("\n") ? "pre-line" : ""
    return () => (node.data = shown)
  })

  if (scrollY > 0) found.push(`the page has scrolled by ${scrollY}`)
  if (page.scrollWidth > screen.width) found.push("the page is too wide")
  if (isWhole && page.scrollHeight > screen.height) found.push("the page is too tall")

  for (const selector of [...needed, ...Object.keys(inside)]) {
    if (!all(selector).some(it => boxOf(it).height > 0)) found.push(`${selector} is missing`)
  }

  const parts = all(...needed)
  const others = clearOf && all(...clearOf)
  const layers = all(...stacked)
  for (const [i, part] of parts.entries()) {
    if (!isInside(boxOf(part), screen)) report(part, "is off the screen")
    for (const other of others ? [...parts.slice(i + 1), ...others] : []) {
      if (layers.includes(part) && layers.includes(other)) continue
      if (overlap(boxOf(part), boxOf(other))) report(part, `overlaps ${nameOf(other)}`)
    }
  }

  for (const [selector, frame] of Object.entries(inside)) {
    for (const part of all(selector)) {
      if (!isInside(boxOf(part), boxOf(all(frame)[0]))) report(part, "is cut off")
    }
  }

  for (const text of all(...legible)) {
    const range = new Range()
    range.selectNodeContents(text)
    if (boxOf(range).right > boxOf(text).right + 0.5) report(text, "is cut off")
    if (parseFloat(getComputedStyle(text).fontSize) < 10) report(text, "is too small")
  }

  for (const [selector, least] of Object.entries(leastWidth)) {
    if (all(selector).some(it => boxOf(it).width < least)) found.push(`${selector} is too small`)
  }

  for (const [selector, least] of Object.entries(leastScale)) {
    if (all(selector).some(svg => svg.getCTM().a < least)) found.push(`${selector} is too small`)
  }

  for (const restore of restorers) restore()
  return found
}

// The first fault at each size.
const wrong = new Map()

export async function look(tab, layout, sizes, where) {
  for (const size of sizes) {
    await tab.resize(size)
    const [fault] = await tab.run(`(${faults})(${JSON.stringify(layout)})`)
    const screen = size.join(" by ")
    if (fault && !wrong.has(screen)) wrong.set(screen, `${screen}, ${where}: ${fault}`)
  }
}

export function expectAllToFit() {
  const list = [...wrong.values()].join("\n")
  assert.equal(wrong.size, 0, `${wrong.size} screens don't fit:\n${list}`)
}
