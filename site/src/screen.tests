// A double press acts once, since a new screen takes no presses for its first 400 ms. A hold that
// begins then is in brush.tests.
import test_tabs { css, open_blank_tab, wait }
import ./playing {
  begin, brush_button, deliver, each_feature, gains, go_on, paint, paint_two_features,
}

with test_tabs

test "a double click on either of the welcome screen's buttons spends no feature" {
  set_time_limit(120s)
  (label, begun) = each(("Carry on", 3), ("Paint a new season", 1))
  tab = paint_two_features()
  tab.reload()
  tab.double_click(label)
  wait(1s)
  expect gains(tab).size == begun
}

test "a tap on the last feature doesn't also press the button that takes its place" {
  tab = open_blank_tab()
  tab.add_touch_screen()
  tab.visit("/?season=1")
  go_on(tab)
  for _ in 0..6 { tab.tap(brush_button) }
  tab.tap("Send it to Brume")
  wait(1s)
  expect gains(tab) == ["+0", "+0", "+0", "+0", "+0", "+0"]
  tab.tap("Send it to Brume")
  expect tab.is_visible("Six weeks at sea…")
}

test "a seventh press of Space doesn't ship the portrait unseen" {
  tab = begin()
  for _ in 0..7 { tab.press("space") }
  expect tab.is_visible("Send it to Brume")
}

test "a double press skips no wedding or dock, and spends no feature" {
  tab = begin()
  paint(tab, [0, 0, 0, 0, 0, 0])
  go_on(tab)
  for _ in 0..2 { tab.press("space") }
  expect tab.is_visible("You are paid 25 crowns.")
  wait(1s)
  for _ in 0..2 { tab.press("space") }
  expect tab.is_visible("Let them all sail")
  wait(1s)
  for _ in 0..2 { tab.press("space") }
  expect gains(tab) == ["+0"]
}

test "nothing acts in the dock's first 400 ms, or in the next studio's" {
  set_time_limit(120s)
  tab = begin()
  deliver(tab, each_feature(25))
  tab.press("enter")
  wait(399ms)
  tab.press("enter")
  tab.press_in("Choose the cook", "enter")
  expect tab.texts(css(".grand")) == ["Let them all sail"]
  wait(2ms)
  tab.press("enter")
  tab.press_in("Pay the cook 80 crowns", "enter")
  wait(399ms)
  tab.press("space")
  wait(1s)
  expect gains(tab) == ["+0"] and tab.texts(css(".purse")) == ["Purse: 95"]
}
