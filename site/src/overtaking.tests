// Only one page plays. These try another tab, Back, a page that missed another's play on each kind
// of screen, and storage that's full. overtaking_model.tests tries three pages at random.
import test_tabs { BrowserTab, css, open_blank_tab, open_tab, wait }
import ./playing {
  begin, bribe, brush_button, carry_on, deliver, each_feature, expect_at_easel, go_on,
  leave_wedding, paint, paint_two_features, reach_second_dock, tap_through,
}

with test_tabs

const line = "You have played on in another page."
const warning = "This replaces your unfinished season."
const kept = css("#kept")
const purse = css(".purse")

test "a bribe that's paid in another page stays paid" {
  set_time_limit(120s)
  first = reach_second_dock()
  is_same_tab = each(false, true)
  if is_same_tab { first.visit("/") }
  second = if is_same_tab { first } else { open_tab("/") }
  carry_on(second, 2, 175)
  bribe(second, "cook")
  if is_same_tab { first.back() }
  expect first.is_visible(line)
  carry_on(first, 2, 95)
  expect first.is_visible("The cook stays ashore.") and first.texts(purse) == ["Purse: 95"]
}

test "a page that was left at the last wedding doesn't erase a second attempt" {
  set_time_limit(120s)
  first = begin()
  tap_through(first, 4)
  deliver(first, each_feature(0))
  second = open_tab("/?season=1")
  carry_on(second, 5, 125)
  go_on(second)
  second.reload()
  go_on(second)
  deliver(second, each_feature(25))
  go_on(second)
  second.close()

  expect first.is_visible(line) and first.is_visible("Your best purse is 125 crowns.")
  expect first.texts(kept) == ["Commission 2 of 5, with 175 crowns."]
  shown = first.texts(css(".pitch"))[0]
  first.reload()
  expect first.texts(css(".pitch")) == [shown.replace("{line} ", "")]
}

test "a lost wedding stays lost, and a gallery stays, but warns of a season that's begun since" {
  set_time_limit(120s)
  first = paint_two_features()
  second = open_tab("/?season=1")
  carry_on(second, 1, 0)
  deliver(second, [0, 0, 50, 50])
  wedding = second.screen()
  doubts = second.texts(css(".doubts"))
  expect doubts[0] == "5,500" and doubts[2] == "1,935"

  expect first.is_visible(line)
  carry_on(first, 1, 0)
  expect first.is_visible("Queen Hildegund marries the cook!") and first.screen() == wedding
  leave_wedding(first)
  tap_through(first, 4)
  expect first.texts(css("dd"))[0] == "100" and not first.is_visible(warning)
  expect first.attribute("Paint a new season", "aria-describedby") is none
  gallery = first.screen()

  expect second.texts(css("button")) == ["Take up the brush"] and second.count(kept) == 0
  go_on(second)
  expect first.texts(css("footer #kept")) == [warning]
  expect first.attribute("Paint a new season", "aria-describedby") == "kept"
  expect first.screen().replace("{warning}\n", "") == gallery
}

test "opening a page takes nothing over, but taking up the brush there stops a voyage" {
  first = paint_two_features()
  second = open_tab("/?season=14")
  paint(first, [30, 0, 0, 0])
  go_on(first)
  expect first.is_visible("85 crowns are at stake.")
  go_on(second)
  wait(10s)
  expect first.is_visible(line) and first.texts(kept) == [warning]
  expect first.texts(css("button")) == ["Take up the brush"]
  first.visit("/")
  expect not first.is_visible(line)
  carry_on(first, 1, 0)
  expect_at_easel(first, "Infanta Isaura", 25)
}

test "the line about another page takes the place of the one about a damaged link" {
  first = paint_two_features()
  first.visit("/?season=abc")
  expect first.has_text(css("[role='alert']"), "That link is damaged")
  carry_on(first, 1, 0)
  carry_on(open_tab("/"), 1, 0)
  expect first.texts(css("[role='alert']")) == [line]
}

test "a page that's overtaken drops its stroke, and its choice at the dock" {
  first = reach_second_dock()
  first.click("Choose the cook")
  second = open_tab("/")
  carry_on(second, 2, 175)
  carry_on(first, 2, 175)
  expect first.is_focused("Let them all sail")
  go_on(first)
  first.key_down("space")
  wait(220ms)
  second.press("enter")
  wait(2s)
  first.key_up("space")
  carry_on(first, 2, 175)
  expect first.is_visible("Fee: 27 crowns")
    and first.texts(brush_button) == ["Hold to flatter the eyes"]
}

const keys = ["turn", "season", "best purse"]

fn all_kept(tab: BrowserTab) -> List<Text?> { keys.map(key => tab.stored(:local, key)) }

// Leaves the tab's storage as the other browser's is, without its page hearing, as if it were
// frozen.
fn miss_play_in(tab: BrowserTab, other: BrowserTab) {
  for key in keys {
    tab.store(:local, key, other.stored(:local, key), is_heard: false)
  }
}

test "a page that missed another's turn finds out before its next move, on every screen" {
  set_time_limit(120s)
  tab = begin()
  tap_through(tab, 3)
  deliver(tab, each_feature(0))

  // These reach a wedding, a dock, an easel, a finished portrait, the last voyage and its wedding.
  steps = each(0..6)
  for step in 0..steps {
    if step == 2 { paint(tab, each_feature(0)) } else { go_on(tab) }
  }

  other = begin(seed: 14, browser: "other")
  miss_play_in(tab, other)
  if steps == 4 { wait(10s) } else { tab.press("enter") }
  expect tab.is_visible(line) and all_kept(tab) == all_kept(other)
}

test "a page that missed another's turn finds out as soon as it's looked at" {
  set_time_limit(120s)
  tab = paint_two_features()
  other = begin(browser: "other")
  tap_through(other, 5)
  tab.hide()
  miss_play_in(tab, other)
  tab.show()
  expect tab.is_visible(line) and tab.is_visible("Your best purse is 125 crowns.")
  expect tab.is_focused("Take up the brush") and tab.count(kept) == 0
}

test "a welcome screen that missed a season doesn't replace it without a warning" {
  tab = if each(false, true) { paint_two_features() } else { open_blank_tab() }
  tab.visit("/?season=1")
  other = begin(seed: 14, browser: "other")
  miss_play_in(tab, other)
  go_on(tab)
  expect tab.texts(kept) == [warning] and all_kept(tab) == all_kept(other)
  go_on(tab)
  expect_at_easel(tab, "Prince Fenwick", 25)
}

test "where the browser keeps nothing, each page plays on its own" {
  first = open_blank_tab()
  first.store(:local, "sound", "false")
  first.set_storage_full(true)
  first.visit("/?season=1")
  second = open_tab("/?season=14")
  for tab in [first, second] { go_on(tab) }
  for tab in [first, second, first] { paint(tab, [10]) }
  expect_at_easel(first, "Prince Fenwick", 45)
  expect_at_easel(second, "Infanta Isaura", 35)
}

test "of two pages whose moves didn't fit, the second to find room undoes nothing" {
  first = paint_two_features()
  second = open_tab("/")
  for tab in [first, second] { tab.set_storage_full(true) }
  carry_on(second, 1, 0)
  for tab in [first, second] { tab.set_storage_full(false) }
  (quicker, slower) = each((first, second), (second, first))
  paint(quicker, [30])
  expect slower.is_visible(line)
  carry_on(slower, 1, 0)
  expect slower.is_visible("Fee: 85 crowns")
}

test "a page that's loaded afresh tells of another only if it was overtaken, unseen" {
  tab = paint_two_features()
  tab.visit("/")
  tab.back()
  expect not tab.is_visible(line)
  if tab.is_visible("Carry on") { go_on(tab) }

  // The same link, opened anew, is another page.
  tab.visit("/")
  carry_on(tab, 1, 0)
  tab.visit("/?season=1")
  expect not tab.is_visible(line)
  for _ in 0..2 {
    tab.back()
    expect tab.is_visible(line) == (tab.address() == "/?season=1")
  }

  tab.reload()
  expect not tab.is_visible(line)

  // A browser may discard a hidden tab, and load it again when it's shown.
  carry_on(tab, 1, 0)
  tab.hide()
  carry_on(open_tab("/"), 1, 0)
  tab.reload()
  expect tab.is_visible(line)
}
