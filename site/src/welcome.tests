import test_tabs { BrowserTab, css, open_blank_tab, open_tab, wait }
import ./playing { gains }

with test_tabs

test "the first screen shows a portrait being improved, and Space there paints nothing" {
  tab = open_tab("/")
  expect tab.texts(css("figcaption")) == ["Lady Ottoline"]
  tab.click(css("h1"))
  tab.press("space")
  wait(2s)
  expect tab.texts(css("figcaption")) == ["Lady Ottoline, on a good day"]
  tab.click("Take up the brush")
  expect gains(tab) == ["+0"] and tab.is_focused("Hold to flatter the brow")
}

// Each caption that the sample portrait has in the next 20 seconds.
fn watch_captions(tab: BrowserTab) -> List<Text> {
  var seen = List<Text>()
  for _ in 0..40 {
    caption = tab.texts(css("figcaption"))[0]
    if seen.last() != caption { seen.push(caption) }
    wait(500ms)
  }

  seen
}

test "the sample's caption goes from the lady to the cook, and starts again" {
  expect watch_captions(open_tab("/"))[..8] == [
    "Lady Ottoline", "Lady Ottoline, on a good day", "Lady Ottoline, broadly",
    "Lady Ottoline, allegedly", "A relative of some kind", "Possibly the cook",
    "Definitely the cook", "Lady Ottoline",
  ]
}

test "with reduced motion, the sample stays as it is" {
  set_time_limit(120s)
  tab = open_blank_tab()
  tab.set_reduced_motion(true)
  tab.visit("/")
  expect watch_captions(tab) == ["Lady Ottoline"]
}
