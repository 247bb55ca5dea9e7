import test_tabs { css }
import ./playing { begin, gains, hold_for, paint }

with test_tabs

test "every passenger is shown beforehand, with how they differ from the sitter" {
  tab = begin()
  expect tab.texts(css(".passenger h3")) == ["Prince Fenwick", "The cousin", "The cook"]
  expect tab.texts(css(".passenger:nth-child(2) .quirk"))
    == ["▲ smaller ears", "▲ longer neck", "▽ smaller mouth"]
  expect tab.texts(css(".passenger:nth-child(3) .quirk"))
    == ["▲ wider mouth", "▲ longer neck", "▽ higher brow"]
}

test "the letter asks for the suitor's ideal" {
  expect begin().texts(css(".wish")) == [
    "A brow untroubled by thought", "Eyes like currants in a bun", "A nose that arrives first",
    "Ears too small for gossip", "A mouth to fit a whole pie", "A neck to see over hedges",
  ]
}

test "the canvas shows the portrait, while the sitter stays the same" {
  tab = begin()
  eye = "g[transform='translate(-14 0)'] .eyes"
  paint(tab, [0, 17])
  expect tab.attribute(css(".canvas {eye}"), "rx") == "10.75"
  expect tab.attribute(css(".passenger:first-child {eye}"), "rx") == "13.215"
}

test "the ruler pins whoever differs in the current feature, and shows the stroke" {
  tab = begin()
  expect tab.texts(css(".pin")) == ["sitter", "cook"]
  expect tab.count(css(".pin[style*='left: 17%']", text: "cook")) == 1
  paint(tab, [0, 0, 0, 0, 0])
  tab.key_down("space")
  hold_for(tab, 20)
  for (name, position, row) in [("sitter", 39, 0), ("cousin", 70, 0), ("cook", 73, 1)] {
    expect tab.count(css(".pin[style*='left: {position}%'][style*='--row: {row}']", text: name))
      == 1
  }

  expect tab.count(css(".stroke[style*='left: 39%'][style*='width: 20%']")) == 1
}

test "a stroke runs to the right even on a feature that the suitor wants smaller" {
  tab = begin()
  tab.key_down("space")
  hold_for(tab, 12)
  expect tab.count(css(".stroke[style*='left: 41%'][style*='width: 12%']")) == 1
}

test "the apprentice's first advice stays until the first feature is fixed" {
  tab = begin(seed: 870_603)
  whisper = css(".apprentice p")
  advice = "See who else is sailing before you start, Master."
  expect tab.texts(whisper) == [advice]
  tab.key_down("space")
  hold_for(tab, 5)
  expect gains(tab) == ["+5"] and tab.texts(whisper) == [advice]
  tab.key_up("space")
  expect tab.texts(whisper) == ["Anyone would still know Lord Barnaby."]
}

// The cousin starts 2,519 doubts behind the sitter. Each touch of the ears takes 62 from that, and
// each touch of the mouth adds 48.
test "the apprentice judges each stroke, but only once it's too late" {
  tab = begin()
  whisper = css(".apprentice p")
  paint(tab, [0, 0, 0])
  expect tab.texts(whisper) == ["Anyone would still know Prince Fenwick."]
  tab.key_down("space")
  hold_for(tab, 41)
  expect tab.texts(whisper) == ["Anyone would still know Prince Fenwick."]
  tab.key_up("space")
  expect tab.texts(whisper) == ["Master, that’s the cousin! Is there a ▽ left to save us?"]
  paint(tab, [1])
  expect tab.texts(whisper) == ["Careful. It has a look of the cousin."]
  paint(tab, [50])
  expect tab.texts(whisper) == ["I can’t look, Master."]
}

test "the current feature is marked on the passengers who differ in it" {
  tab = begin()
  expect tab.texts(css(".quirk.current")) == ["▽ higher brow"]
  paint(tab, [0, 0, 0, 0])
  expect tab.texts(css(".quirk.current")) == ["▽ smaller mouth", "▲ wider mouth"]
}

test "the cameo has the ideal's eyes, and a phone repeats the current wish by the easel" {
  set_time_limit(120s)
  tab = begin()
  expect tab.count(css(".cameo .eyes[rx='3.5']")) == 2
  tab.resize(390, 800)
  expect tab.texts(css(".request i")) == ["A brow untroubled by thought"]
  paint(tab, [0, 0])
  expect tab.texts(css(".request i")) == ["A nose that arrives first"]
}
