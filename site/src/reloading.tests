// Carrying on. The page is reloaded on each kind of screen and in the middle of a stroke, and four
// kinds of address are opened over a kept season. bookmark.tests reads back generated seasons.
import test_tabs { BrowserTab, css, open_tab, wait }
import ./playing {
  begin, bribe, brush_button, carry_on, deliver, each_feature, expect_at_easel, expect_nothing_kept,
  gains, go_on, paint, paint_two_features, reach_second_dock, tap_through,
}

with test_tabs

const kept = css("#kept")
const button = css(".grand")
const purse = css(".purse")
const names = css(".passenger h3")

test "a half-painted portrait outlasts a reload" {
  tab = paint_two_features()
  tab.reload()
  carry_on(tab, 1, 0)
  expect tab.is_visible("Fee: 55 crowns") and tab.is_focused("Hold to flatter the nose")
  deliver(tab, [30, 0, 0, 0])
  expect tab.is_visible("Queen Hildegund marries Prince Fenwick!")
  expect tab.texts(css(".doubts")) == ["1,400", "3,599", "5,075"]
  expect tab.texts(purse) == ["Purse: 85"]
}

test "a season is kept from the moment that the brush is taken up, and no sooner" {
  tab = open_tab("/")
  wait(5s)
  tab.reload()
  expect_nothing_kept(tab)
  go_on(tab)
  shown = tab.screen()
  tab.reload()
  carry_on(tab, 1, 0)
  expect tab.screen() == shown
}

test "a reload in the middle of a stroke counts as letting go" {
  tab = begin()
  tab.key_down("space")
  wait(675ms)
  tab.reload()
  tab.key_up("space")
  carry_on(tab, 1, 0)
  expect gains(tab) == ["+10", "+0"] and tab.texts(brush_button) == ["Hold to flatter the eyes"]
}

test "a voyage starts again, and its fee is paid once" {
  tab = begin()
  paint(tab, each_feature(25))
  go_on(tab)
  wait(3s)
  expect tab.is_visible("Queen Hildegund peers at the nose…")
  tab.reload()

  // The ship doesn't sail behind the welcome screen.
  wait(20s)
  carry_on(tab, 1, 0)
  expect tab.is_visible("Six weeks at sea…") and tab.texts(css(".doubts")) == ["0", "0", "0"]
  wait(6s)
  expect tab.texts(purse) == ["Purse: 175"]
  wedding = tab.screen()
  tab.reload()
  carry_on(tab, 1, 175)
  expect tab.screen() == wedding
}

test "a choice at the dock is cleared, but a bribe is kept and paid once" {
  set_time_limit(120s)
  first = reach_second_dock()
  first.click("Choose the cook")
  first.reload()
  carry_on(first, 2, 175)
  expect first.count(css(".choice[aria-pressed='true']")) == 0
  expect first.texts(button) == ["Let them all sail"] and first.texts(purse) == ["Purse: 175"]
  bribe(first, "cook")
  paint(first, [40])
  first.close()

  tab = open_tab("/")
  carry_on(tab, 2, 95)
  expect tab.is_visible("The cook stays ashore.") and tab.is_visible("Fee: 105 crowns")
  expect tab.texts(names) == ["Infanta Isaura", "The cousin", "The captain"]
  deliver(tab, [0, 0, 0, 0, 40])
  expect tab.texts(purse) == ["Purse: 280"]
  expect tab.is_visible("Money well spent: the cook would have been wed.")
}

test "a link to another season replaces the kept one only when the brush is taken up" {
  tab = paint_two_features()
  tab.visit("/?season=14")
  expect tab.texts(css("button")) == ["Take up the brush"]
  expect tab.texts(kept) == ["This replaces your unfinished season."]
  expect tab.attribute("Take up the brush", "aria-describedby") == "kept"
  tab.visit("/")
  carry_on(tab, 1, 0)
  expect_at_easel(tab, "Prince Fenwick", 55)
  tab.visit("/?season=14")
  go_on(tab)
  tab.reload()
  carry_on(tab, 1, 0)
  expect_at_easel(tab, "Infanta Isaura", 25)
}

test "a damaged link offers the kept season, and a new season drops it" {
  tab = paint_two_features()
  tab.visit("/?season=abc")
  expect tab.has_text(css(".damaged"), "That link is damaged")
  expect tab.texts(css("button")) == ["Carry on", "Paint a new season"]
  carry_on(tab, 1, 0)
  expect_at_easel(tab, "Prince Fenwick", 55)
  dropped = tab.texts(css(".passenger"))

  tab.visit("/?season=1")
  tab.click("Paint a new season")
  wait(1s)
  expect tab.is_focused("Hold to flatter the brow") and tab.is_visible("Fee: 25 crowns")
  expect tab.address() == "/" and tab.texts(css(".passenger")) != dropped
  shown = tab.screen()
  tab.reload()
  carry_on(tab, 1, 0)
  expect tab.screen() == shown
}

test "opening a link and pressing nothing changes nothing that's kept, whatever screen was left" {
  set_time_limit(120s)
  tab = begin()
  paint(tab, each_feature(2))
  for _ in 0..each(0..5) { go_on(tab) }
  bookmark = tab.stored(:local, "season")
  expect bookmark is not none
  for address in ["/?season=14", "/?season=1", "/?season=abc", "/"] {
    tab.visit(address)
    wait(8s)
    tab.hide()
    tab.show()
  }

  tab.reload()
  expect tab.stored(:local, "season") == bookmark
}

fn reload_and_go_on(tab: BrowserTab, commission: Int, crowns: Int) {
  shown = tab.screen()
  tab.reload()
  carry_on(tab, commission, crowns)
  expect tab.screen() == shown
  go_on(tab)
}

test "reloads on every screen change no fee, and the season is kept only until its gallery" {
  set_time_limit(120s)
  tab = begin()
  purses = [0, 175, 600, 1225, 2050, 3075]
  for index in 0..5 {
    if index > 0 { reload_and_go_on(tab, index + 1, purses[index]) }
    paint(tab, each_feature(25))
    reload_and_go_on(tab, index + 1, purses[index])
    go_on(tab)
    reload_and_go_on(tab, index + 1, purses[index + 1])
  }

  expect tab.texts(css(".outcome b"))
    == ["175 crowns", "425 crowns", "625 crowns", "825 crowns", "1,025 crowns"]
  figures = tab.texts(css("dd"))
  expect figures[0] == "3,075" and figures[2] == "3,075"
  tab.reload()
  expect_nothing_kept(tab)
  expect tab.is_visible("Your best purse is 3,075 crowns.")
}

test "a season that's begun in the gallery is kept at once" {
  set_time_limit(120s)
  tab = begin()
  tap_through(tab, 5)
  tab.click("Paint a new season")
  wait(1s)
  shown = tab.screen()
  tab.reload()
  carry_on(tab, 1, 0)
  expect tab.screen() == shown
}

test "a welcome screen that was left open carries on from the latest move" {
  first = paint_two_features()
  second = open_tab("/")
  deliver(first, [30, 0, 0, 0])
  carry_on(second, 1, 85)
  expect second.is_visible("You are paid 85 crowns.")
}
