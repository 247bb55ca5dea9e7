// A whole season is interrupted on every screen, under the eye of watchman.stet.
import test_tabs { BrowserTab, css }
import ./playing { begin, go_on, paint }

with test_tabs

// These are all the things that the page listens for, apart from its buttons and the brush.
fn expect_unmoved_by_distractions(tab: BrowserTab) {
  shown = tab.screen()
  tab.hide()
  tab.show()
  for key in ["escape", "backspace", "left", "ctrl+z"] { tab.press(key) }
  tab.right_click(css("h1"))
  expect tab.screen() == shown
}

test "on every screen of a season, looking away and stray presses change nothing" {
  set_time_limit(120s)
  tab = begin()
  for index in 0..5 {
    for _ in 0..6 {
      expect_unmoved_by_distractions(tab)
      paint(tab, [2])
    }

    // These are the finished portrait, the voyage, the wedding and the next dock.
    for _ in 0..(if index < 4 { 4 } else { 3 }) {
      expect_unmoved_by_distractions(tab)
      tab.focus(css("[autofocus]"))
      go_on(tab)
    }
  }

  expect_unmoved_by_distractions(tab)
  tab.click("Paint a new season")
  expect tab.is_visible("Commission 1 of 5")
}
