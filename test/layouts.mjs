// What each screen of the game has to show, in the terms of `faults` in looking.mjs.

const cardWords = [".passenger h3", ".quirk"]

export const studio = ({ hasPassion = true, isFinished = false } = {}) => ({
  needed: [
    ...[".canvas", ".plaque", ".grand", ".apprentice p", ".passenger"],
    ...(hasPassion ? [".passion"] : []),
    ...(isFinished ? [] : [".ruler", ".pin span"]),
  ],
  longest: {
    ".apprentice p": "Master, that’s the chaplain! Is there a ▽ left to save us?",
    ".plaque": "Fee: 2,745 crowns",
  },
  clearOf: ["main > header", ".request", ".done", ".hint", ".legend", ".letter", ".ashore"],
  stacked: [".canvas", ".plaque", ".passion"],
  legible: [".plaque", ".pin span", ".grand", ".apprentice p", ".passion", ...cardWords],
  leastScale: { ".canvas": 0.45, ".passenger svg": 0.2 },
})

export const dock = {
  needed: [".passenger", ".passion", ".price", ".grand"],
  longest: {
    ".price": "For 200 crowns, one passenger will stay ashore.\nThe chaplain won't be bought.",
    ".grand": "Pay the chaplain 160 crowns",
  },
  clearOf: ["main > header", ".letter", ".pier h2"],
  inside: { ".passenger": ".pier" },
  legible: [".plaque", ".grand", ".passion", ".choice", ...cardWords],
  leastScale: { ".passenger svg": 0.2 },
}

export const voyage = {
  needed: [".harbor", "[role='status']", ".verdict button"],
  longest: {
    ".verdict h2": "Margravine Grizelda peers at the mouth…",
    ".verdict h2 + p": "2,745 crowns are at stake.",
  },
}

const portraitAndCouple = [".picture", ".spouse .brow", ".alive:not(.spouse) .brow"]

export const wedding = {
  needed: voyage.needed,
  longest: {
    ".verdict h2": "Margravine Grizelda marries Duchess Zenobia!",
    ".verdict h2 + p":
      "The cousin only came to carry the luggage, and has already chosen new curtains.",
    ".payment": "You lose your fee of 2,745 crowns.",
    ".reckoning": "Money well spent: the chaplain would have been wed.",
    ".rival p":
      "Your rival, the Maestro, would have sent this, and earned 2,545 crowns after paying " +
      "the chaplain 200 to stay ashore. He is not taking it well.",
  },
  inside: Object.fromEntries(portraitAndCouple.map(part => [part, ".harbor"])),
  leastWidth: Object.fromEntries(portraitAndCouple.map(part => [part, 33])),
}

// If nothing can scroll, it doesn't matter where a reload leaves the page.
export const welcome = (...also) => ({
  needed: ["#kept", ".grand", ".best", ...also],
  isWhole: true,
})
