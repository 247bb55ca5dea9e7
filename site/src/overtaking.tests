import test_tabs { BrowserTab, css, open_tab, wait }
import ./playing {
  begin, bribe, carry_on, deliver, each_feature, expect_at_easel, go_on, leave_wedding, paint,
  paint_two_features, reach_second_dock,
}

with test_tabs

const line = "You have played on in another page."
const warning = "This replaces your unfinished season."
const kept = css("#kept")
const purse = css(".purse")

// Taps through this many commissions, from a studio to a wedding.
fn tap_through(tab: BrowserTab, count: Int) {
  for index in 0..count {
    if index > 0 { leave_wedding(tab) }
    deliver(tab, each_feature(0))
  }
}

test "a bribe that's paid in another page stays paid" {
  set_time_limit(120s)
  first = reach_second_dock()
  is_same_tab = each(false, true)
  if is_same_tab { first.visit("/") }
  second = if is_same_tab { first } else { open_tab("/") }
  carry_on(second, 2, 175)
  bribe(second, "cook")
  if is_same_tab { first.back() }
  expect first.is_visible(line)
  carry_on(first, 2, 95)
  expect first.is_visible("The cook stays ashore.") and first.texts(purse) == ["Purse: 95"]
}

test "a page that was left at the last wedding doesn't erase a second attempt" {
  set_time_limit(120s)
  first = begin()
  tap_through(first, 5)
  second = open_tab("/?season=1")
  carry_on(second, 5, 125)
  go_on(second)
  second.reload()
  go_on(second)
  deliver(second, each_feature(25))
  go_on(second)
  second.close()

  expect first.is_visible(line) and first.is_visible("Your best purse is 125 crowns.")
  expect first.texts(kept) == ["Commission 2 of 5, with 175 crowns."]
  shown = first.screen()
  first.reload()
  expect first.screen() == shown.replace("{line}\n", "")
}

test "a lost wedding stays lost, and a gallery stays, but warns of a season that's begun since" {
  set_time_limit(120s)
  first = paint_two_features()
  second = open_tab("/?season=1")
  carry_on(second, 1, 0)
  deliver(second, [0, 0, 50, 50])
  wedding = second.screen()
  doubts = second.texts(css(".doubts"))
  expect doubts[0] == "5,500" and doubts[2] == "1,935"

  expect first.is_visible(line)
  carry_on(first, 1, 0)
  expect first.is_visible("Queen Hildegund marries the cook!") and first.screen() == wedding
  leave_wedding(first)
  tap_through(first, 4)
  go_on(first)
  expect first.texts(css("dd"))[0] == "100" and not first.is_visible(warning)
  gallery = first.screen()

  expect second.texts(css("button")) == ["Take up the brush"] and second.count(kept) == 0
  go_on(second)
  expect first.texts(css("footer #kept")) == [warning]
  expect first.screen().replace("{warning}\n", "") == gallery
}

test "opening a page takes nothing over, but taking up the brush there stops a voyage" {
  first = paint_two_features()
  second = open_tab("/?season=14")
  paint(first, [30, 0, 0, 0])
  go_on(first)
  expect first.is_visible("85 crowns are at stake.")
  go_on(second)
  wait(10s)
  expect first.is_visible(line) and first.texts(kept) == [warning]
  expect first.texts(css("button")) == ["Take up the brush"]
  first.visit("/")
  expect not first.is_visible(line)
  carry_on(first, 1, 0)
  expect_at_easel(first, "Infanta Isaura", 25)
}

test "the line takes the place of the one about a damaged link" {
  first = paint_two_features()
  first.visit("/?season=abc")
  expect first.has_text(css("[role='alert']"), "That link is damaged")
  carry_on(first, 1, 0)
  carry_on(open_tab("/"), 1, 0)
  expect first.texts(css("[role='alert']")) == [line]
}
