import test_tabs { css }
import ./playing { begin, gains, paint, tap_through }

with test_tabs

test "the letter asks for the suitor's ideal" {
  expect begin().texts(css(".wish")) == [
    "A brow untroubled by thought", "Eyes like currants in a bun", "A nose that arrives first",
    "Ears too small for gossip", "A mouth to fit a whole pie", "A neck to see over hedges",
  ]
}

const marked_wish = css(".letter li:has(.star) .wish")

test "the letter marks the passion, and gives its rate and its tripled gains" {
  tab = begin()
  expect tab.count(marked_wish) == 0 and tab.count(css(".passion")) == 0
  expect not tab.has_text(css(".terms"), "passion")
  tap_through(tab, 1)
  expect tab.texts(marked_wish) == ["A mouth like a buttonhole"]
  expect tab.has_text(css(".terms"), "each touch of flattery, or 6 for my passion, the mouth.")
  expect tab.texts(css(".passion")) == ["★ Passion: the mouth"]
  paint(tab, [10, 0, 0, 0, 10])
  expect gains(tab) == ["+20", "+0", "+0", "+0", "+60", "+0"] and tab.is_visible("Fee: 105 crowns")
}
