// Checks that a studio or a dock fits screens of many sizes, for fitting.mjs and docking.mjs.
import assert from "node:assert/strict"

export const phones = [[320, 550], [375, 553], [360, 640], [660, 360], [667, 375], [844, 390]]

// Many of these are at the edge of a layout.
const widths = [320, 360, 393, 414, 551, 655, 660, 704, 705, 896, 897, 1088, 1089, 1120, 1168, 1920]
const heights = [360, 480, 481, 550, 589, 605, 610, 652, 662, 678, 691, 701, 737, 760, 1000]
export const screens = widths
  .flatMap(width => heights.map(height => [width, height]))
  .filter(([width, height]) => height >= 550 || width >= 660)

// Runs in the page, and lists what is wrong there.
function faults() {
  const found = []
  const all = selector => [...document.querySelectorAll(selector)].filter(e => e.checkVisibility())
  const boxOf = element => element.getBoundingClientRect()
  const name = element => `${element.classList[0] ?? element.tagName} "${element.textContent}"`
  const screen = new DOMRect(0, 0, document.documentElement.clientWidth, innerHeight)
  const isInside = (a, b) =>
    Math.max(b.left - a.left, a.right - b.right, b.top - a.top, a.bottom - b.bottom) < 0.5
  const overlap = (a, b) =>
    a.left < b.right && b.left < a.right && a.top < b.bottom && b.top < a.bottom

  // There has to be room for the longest words, whatever is showing now.
  const isDock = all(".dock").length > 0
  const refusal = "The chaplain won't be bought."
  const longest = isDock
    ? [
        [".price", `For 200 crowns, one passenger will stay ashore.\n${refusal}`],
        [".grand", "Pay the chaplain 160 crowns"],
      ]
    : [
        [".apprentice p", "Master, that’s the chaplain! Is there a ▽ left to save us?"],
        [".plaque", "Fee: 2,745 crowns"],
      ]
  const restorers = longest.map(([selector, words]) => {
    const node = document.createTreeWalker(all(selector)[0], NodeFilter.SHOW_TEXT).nextNode()
    const shown = node.data
    node.data = words
    node.parentElement.style.whiteSpace = words.includes("\n") ? "pre-line" : ""
    return () => (node.data = shown)
  })

  if (scrollY > 0) found.push("the page has scrolled")
  if (document.documentElement.scrollWidth > screen.width) found.push("the page is too wide")

  const ruler = [".ruler", ".pin span"]
  const needed = isDock
    ? [".passenger", ".price", ".grand"]
    : [".canvas", ".plaque", ...ruler, ".grand", ".apprentice p", ".passenger"]
  if (all(".progress")[0].textContent !== "Commission 1 of 5") needed.push(".passion")
  const isFinished = all(".done").length > 0
  for (const selector of needed) {
    const isExpected = !(isFinished && ruler.includes(selector))
    if (isExpected && all(selector).length === 0) found.push(`${selector} is missing`)
  }

  // Only the fee and the passion may lie over anything, and only over the portrait's frame.
  const parts = all(needed.join())
  const others = all("main > header, .request, .done, .hint, .legend, .letter, .ashore, .pier h2")
  for (const [i, part] of parts.entries()) {
    if (!isInside(boxOf(part), screen)) found.push(`${name(part)} is off the screen`)
    for (const other of [...parts.slice(i + 1), ...others]) {
      const isOnFrame = [part, other].every(it => it.matches(".canvas, .plaque, .passion"))
      if (isOnFrame || !overlap(boxOf(part), boxOf(other))) continue
      found.push(`${name(part)} overlaps ${name(other)}`)
    }
  }

  // The pier hides whatever doesn't fit on it.
  for (const card of all(".pier .passenger")) {
    if (!isInside(boxOf(card), boxOf(all(".pier")[0]))) found.push(`${name(card)} is cut off`)
  }

  const labels = ".passion, .passenger h3, .quirk, .choice"
  for (const text of all(`.plaque, .pin span, .grand, .apprentice p, ${labels}`)) {
    const range = new Range()
    range.selectNodeContents(text)
    const [words, room] = [boxOf(range), boxOf(text)]
    if (words.right > room.right + 0.5) found.push(`${name(text)} is cut off`)
    if (parseFloat(getComputedStyle(text).fontSize) < 10) found.push(`${name(text)} is too small`)
  }

  // A drawing's scale is in pixels to one of its own units, of which a head is about 100 across.
  for (const [selector, least] of [[".canvas", 0.45], [".passenger svg", 0.2]]) {
    if (all(selector).some(svg => svg.getCTM().a < least)) found.push(`${selector} is too small`)
  }

  for (const restore of restorers) restore()
  return found
}

const wrong = new Map()

export async function look(tab, sizes, where) {
  for (const [width, height] of sizes) {
    await tab.resize([width, height])
    const [fault] = await tab.run(`(${faults})()`)
    const screen = `${width} by ${height}`
    if (fault && !wrong.has(screen)) wrong.set(screen, `${screen}, ${where}: ${fault}`)
  }
}

export function expectAllToFit() {
  const list = [...wrong.values()].join("\n")
  assert.equal(wrong.size, 0, `${wrong.size} screens don't fit:\n${list}`)
}
