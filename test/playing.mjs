// Steps through the game, for any script.
import { until } from "./chromium.mjs"

// A new screen takes no presses for 400 ms. This waits on the page's clock, in case it's slow.
export const settle = tab => tab.run("new Promise(resolve => setTimeout(resolve, 500))")

// Runs in the page. It presses from the bottom, since each new screen has to open at the top.
async function pressUnlessAt(selector) {
  if (document.querySelector(selector)) return true
  scrollTo(0, 1000)
  document.querySelector(".grand, .link").click()
  await new Promise(requestAnimationFrame)
  return false
}

// Presses each screen's button until the selector matches, and then lets that screen be drawn.
export async function goOnTo(tab, selector) {
  await until(`${selector} is reached`, () => tab.run(`(${pressUnlessAt})("${selector}")`))
  await tab.nextFrame()
}

// Opens a season afresh in a new tab, and waits until its first feature can be painted.
export async function openStudio(browser, season = 1) {
  const tab = await browser.openTab(`?season=${season}`)
  await waitForOffer(tab, "Take up the brush")
  await goOnTo(tab, "#brush")
  await settle(tab)
  return tab
}

export const waitForOffer = (tab, words = "Carry on") =>
  until(`the page offers "${words}"`, async () => (await tab.text(".grand")) === words)

export async function tapSpace(tab) {
  await tab.space("keyDown")
  await tab.space("keyUp")
}

// Leaves Space down.
export async function holdToTheLimit(tab) {
  await tab.space("keyDown")
  await until("the feature is perfect", async () => /Perfection/.test(await tab.text("#brush")))
}

const bold = Array(6).fill(25)

// Has the browser keep season 1 at this stage of this commission, and reloads to be offered it.
// Every feature has had 25 touches and nobody has been paid, unless the last work says otherwise.
export async function reloadAt(tab, commission, stage, lastWork = {}) {
  const works = [...Array(commission - 1).fill({ strokes: bold }), { strokes: bold, ...lastWork }]
  await tab.run(`localStorage.season = '${JSON.stringify({ seed: 1, works, stage })}'`)
  await tab.run("scrollTo(0, 1000)")
  await tab.navigate("location.reload()")
  await waitForOffer(tab)
}
