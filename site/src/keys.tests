// Keys that are held over from the last screen. Space, Enter and Tab are each tried on every kind.
import test_tabs { BrowserTab, css, open_tab, wait }
import ./playing { begin, brush_button, deliver, each_feature, paint, tap_through }

with test_tabs

// Has the key go down where it does nothing, and stay down as `change_screen` is done. On the new
// screen, it repeats and is let go.
fn expect_ignored(tab: BrowserTab, key: Str, repeats: Int, change_screen: fn()) {
  tab.click(css("h1"))
  tab.key_down("ctrl")
  tab.key_down(key)
  tab.key_up("ctrl")
  earlier = tab.screen()
  change_screen()
  wait(500ms)
  shown = tab.screen()
  expect shown != earlier
  for _ in 0..repeats { tab.key_repeat(key) }
  wait(300ms)
  tab.key_up(key)
  expect tab.screen() == shown and tab.is_focused(css("[autofocus]"))
}

fn click(tab: BrowserTab) { tab.fire_event(css(".grand, .verdict .link"), "click") }

test "on every screen, a key that was already down does nothing" {
  set_time_limit(120s)
  key = each("space", "enter", "tab")
  repeats = each(0, 3)
  tab = begin()
  tap_through(tab, 3)
  deliver(tab, each_feature(0))
  tab.reload()

  // These are a wedding that's carried on, a dock and a studio.
  for _ in 0..3 { expect_ignored(tab, key, repeats, () => click(tab)) }

  // These are the finished portrait, the voyage, and the wedding that comes by itself.
  paint(tab, [0, 0, 0, 0, 0])
  expect_ignored(tab, key, repeats, () => for _ in 0..2 { tab.fire_event(brush_button, "click") })
  expect_ignored(tab, key, repeats, () => click(tab))
  expect_ignored(tab, key, repeats, () => wait(7s))

  // These are the gallery, a new season's studio, and the welcome screen of a page that's
  // overtaken.
  for _ in 0..2 { expect_ignored(tab, key, repeats, () => click(tab)) }
  other = open_tab("/")
  expect_ignored(tab, key, repeats, () => click(other))
}

test "a key that goes down on this screen still presses its button after it has repeated" {
  tab = begin()
  deliver(tab, each_feature(0))
  tab.key_down("space")
  for _ in 0..3 { tab.key_repeat("space") }
  tab.key_up("space")
  expect tab.is_visible("Let them all sail")
}

test "Enter that's held from the welcome screen starts no stroke" {
  tab = open_tab("/?season=1")
  tab.key_down("enter")
  for _ in 0..10 {
    wait(100ms)
    tab.key_repeat("enter")
  }

  tab.key_up("enter")
  wait(1s)
  expect tab.texts(css(".plaque, #brush")) == ["Fee: 25 crowns", "Hold to flatter the brow"]
}

test "holding Enter presses one button only" {
  tab = begin()
  paint(tab, [0, 0, 0, 0, 0, 0])
  wait(1s)
  tab.key_down("enter")
  wait(1s)
  tab.key_repeat("enter")
  expect tab.texts(css(".verdict h2")) == ["Six weeks at sea…"]
}

test "Space that's held as the ship comes in doesn't dismiss the wedding" {
  set_time_limit(120s)
  (pressed_at, words, held_for) =
    each((6300ms, "Queen Hildegund peers at the neck…", 1500ms), (1s, "Six weeks at sea…", 6800ms))
  tab = begin()
  paint(tab, [0, 0, 0, 0, 0, 0])
  wait(1s)
  tab.press("enter")
  wait(pressed_at)
  expect tab.texts(css(".verdict h2")) == [words] and tab.is_focused("Skip to the wedding")
  tab.key_down("space")
  for _ in 0..held_for.ms() / 100 {
    wait(100ms)
    tab.key_repeat("space")
  }

  tab.key_up("space")
  expect tab.is_visible("You are paid 25 crowns.")
  tab.press("space")
  expect tab.is_visible("Let them all sail")
}
