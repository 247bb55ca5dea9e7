import test_tabs { css }
import ./playing { begin, paint }

with test_tabs

test "the canvas shows the portrait, while the sitter stays the same" {
  tab = begin()
  eye = "g[transform='translate(-14 0)'] .eyes"
  paint(tab, [0, 17])
  expect tab.attribute(css(".canvas {eye}"), "rx") == "10.75"
  expect tab.attribute(css(".passenger:first-child {eye}"), "rx") == "13.215"
}

test "the cameo has the ideal's eyes, and a phone repeats the current wish by the easel" {
  set_time_limit(120s)
  tab = begin()
  expect tab.count(css(".cameo .eyes[rx='3.5']")) == 2
  tab.resize(390, 800)
  expect tab.texts(css(".request i")) == ["A brow untroubled by thought"]
  paint(tab, [0, 0])
  expect tab.texts(css(".request i")) == ["A nose that arrives first"]
}
