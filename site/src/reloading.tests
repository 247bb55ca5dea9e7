import test_tabs { BrowserTab, css, open_blank_tab, open_tab, wait }
import ./playing { begin, bribe, brush_button, carry_on, deliver, each_feature, expect_at_easel, gains, go_on, paint, paint_two_features, reach_second_dock, tap_through }

with test_tabs

const kept = css("#kept")
const button = css(".grand")
const purse = css(".purse")
const names = css(".passenger h3")

fn expect_nothing_kept(tab: BrowserTab) {
  expect tab.texts(css("button")) == ["Take up the brush"] and tab.count(kept) == 0
}

test "a half-painted portrait outlasts a reload" {
  tab = paint_two_features()
  tab.reload()
  carry_on(tab, 1, 0)
  expect tab.is_visible("Fee: 55 crowns") and tab.is_focused("Hold to flatter the nose")
  deliver(tab, [30, 0, 0, 0])
  expect tab.is_visible("Queen Hildegund marries Prince Fenwick!")
  expect tab.texts(css(".doubts")) == ["1,400", "3,599", "5,075"]
  expect tab.texts(purse) == ["Purse: 85"]
}

test "a season is kept from the moment that the brush is taken up, and no sooner" {
  tab = open_tab("/")
  wait(5s)
  tab.reload()
  expect_nothing_kept(tab)
  go_on(tab)
  shown = tab.screen()
  tab.reload()
  carry_on(tab, 1, 0)
  expect tab.screen() == shown
}

test "a reload in the middle of a stroke counts as letting go" {
  tab = begin()
  tab.key_down("space")
  wait(675ms)
  tab.reload()
  tab.key_up("space")
  carry_on(tab, 1, 0)
  expect gains(tab) == ["+10", "+0"] and tab.texts(brush_button) == ["Hold to flatter the eyes"]
}

test "a voyage starts again, and its fee is paid once" {
  tab = begin()
  paint(tab, each_feature(25))
  go_on(tab)
  wait(3s)
  expect tab.is_visible("Queen Hildegund peers at the nose…")
  tab.reload()

  // The ship doesn't sail behind the welcome screen.
  wait(20s)
  carry_on(tab, 1, 0)
  expect tab.is_visible("Six weeks at sea…") and tab.texts(css(".doubts")) == ["0", "0", "0"]
  wait(6s)
  expect tab.texts(purse) == ["Purse: 175"]
  wedding = tab.screen()
  tab.reload()
  carry_on(tab, 1, 175)
  expect tab.screen() == wedding
}

test "a choice at the dock is cleared, but a bribe is kept and paid once" {
  set_time_limit(120s)
  first = reach_second_dock()
  first.click("Choose the cook")
  first.reload()
  carry_on(first, 2, 175)
  expect first.count(css(".choice[aria-pressed='true']")) == 0
  expect first.texts(button) == ["Let them all sail"] and first.texts(purse) == ["Purse: 175"]
  bribe(first, "cook")
  paint(first, [40])
  first.close()

  tab = open_tab("/")
  carry_on(tab, 2, 95)
  expect tab.is_visible("The cook stays ashore.") and tab.is_visible("Fee: 105 crowns")
  expect tab.texts(names) == ["Infanta Isaura", "The cousin", "The captain"]
  deliver(tab, [0, 0, 0, 0, 40])
  expect tab.texts(purse) == ["Purse: 280"]
  expect tab.is_visible("Money well spent: the cook would have been wed.")
}

test "a link to another season replaces the kept one only when the brush is taken up" {
  tab = paint_two_features()
  tab.visit("/?season=14")
  expect tab.texts(css("button")) == ["Take up the brush"]
  expect tab.texts(kept) == ["This replaces your unfinished season."]
  tab.visit("/")
  carry_on(tab, 1, 0)
  expect_at_easel(tab, "Prince Fenwick", 55)
  tab.visit("/?season=14")
  go_on(tab)
  tab.reload()
  carry_on(tab, 1, 0)
  expect_at_easel(tab, "Infanta Isaura", 25)
}

test "a damaged link offers the kept season, and a new season drops it" {
  tab = paint_two_features()
  tab.visit("/?season=abc")
  expect tab.has_text(css(".damaged"), "That link is damaged")
  expect tab.texts(css("button")) == ["Carry on", "Paint a new season"]
  carry_on(tab, 1, 0)
  expect_at_easel(tab, "Prince Fenwick", 55)
  dropped = tab.texts(css(".passenger"))

  tab.visit("/?season=1")
  tab.click("Paint a new season")
  wait(1s)
  expect tab.is_focused("Hold to flatter the brow") and tab.is_visible("Fee: 25 crowns")
  expect tab.address() == "/" and tab.texts(css(".passenger")) != dropped
  shown = tab.screen()
  tab.reload()
  carry_on(tab, 1, 0)
  expect tab.screen() == shown
}

test "opening a link and pressing nothing changes nothing that's kept, whatever screen was left" {
  set_time_limit(120s)
  tab = begin()
  paint(tab, each_feature(2))
  for _ in 0..each(0..5) { go_on(tab) }
  bookmark = tab.stored(:local, "season")
  expect bookmark is not none
  for address in ["/?season=14", "/?season=1", "/?season=abc", "/"] {
    tab.visit(address)
    wait(8s)
    tab.hide()
    tab.show()
  }

  tab.reload()
  expect tab.stored(:local, "season") == bookmark
}

fn reload_and_go_on(tab: BrowserTab, commission: Int, crowns: Int) {
  shown = tab.screen()
  tab.reload()
  carry_on(tab, commission, crowns)
  expect tab.screen() == shown
  go_on(tab)
}

test "reloads on every screen change no fee, and the season is kept only until its gallery" {
  set_time_limit(120s)
  tab = begin()
  purses = [0, 175, 600, 1225, 2050, 3075]
  for index in 0..5 {
    if index > 0 { reload_and_go_on(tab, index + 1, purses[index]) }
    paint(tab, each_feature(25))
    reload_and_go_on(tab, index + 1, purses[index])
    go_on(tab)
    reload_and_go_on(tab, index + 1, purses[index + 1])
  }

  expect tab.texts(css(".outcome b"))
    == ["175 crowns", "425 crowns", "625 crowns", "825 crowns", "1,025 crowns"]
  figures = tab.texts(css("dd"))
  expect figures[0] == "3,075" and figures[2] == "3,075"
  tab.reload()
  expect_nothing_kept(tab)
  expect tab.is_visible("Your best purse is 3,075 crowns.")
}

test "a season that's begun in the gallery is kept at once" {
  set_time_limit(120s)
  tab = begin()
  tap_through(tab, 5)
  tab.click("Paint a new season")
  wait(1s)
  shown = tab.screen()
  tab.reload()
  carry_on(tab, 1, 0)
  expect tab.screen() == shown
}

test "if what's kept can't be read, the game starts afresh" {
  set_time_limit(120s)
  tab = begin()
  tab.store(:local, "best purse", "3075")
  paint(tab, [10])
  finished = List.filled(5, `{"strokes":[0,0,0,0,0,0]}`).join(",")
  tab.store(
    :local,
    "season",
    each(
      "rubbish",
      `{"seed":1,"works":[{"strokes":[10]}],"stage":"wedding"}`,
      `{"seed":1,"works":[` + finished + `],"stage":"gallery"}`,
    ),
  )
  tab.reload()
  expect_nothing_kept(tab)
  expect tab.is_visible("Your best purse is 3,075 crowns.")
  go_on(tab)
  tap_through(tab, 5)
  expect tab.texts(css("dd"))[0] == "125"
}

test "if the browser keeps nothing, the game plays on and doesn't complain" {
  usual = begin(browser: "usual")
  tab = open_blank_tab()
  tab.store(:local, "sound", "false")
  tab.set_storage_full(true)
  tab.visit("/?season=1")
  go_on(tab)
  for it in [usual, tab] { deliver(it, [10, 0, 0, 0, 0, 0]) }
  expect tab.texts(purse) == ["Purse: 35"] and tab.screen() == usual.screen()
  tab.reload()
  expect_nothing_kept(tab)
}

test "nor does it complain of the sound or the best purse" {
  set_time_limit(120s)
  tab = open_blank_tab()
  tab.resize(320, 550)
  tab.set_storage_full(true)
  tab.visit("/?season=1")
  go_on(tab)
  tab.click("Sound")
  notice = "Your changes couldn't be saved on this device."
  always(() => not tab.has_text(css("body"), notice), () => tap_through(tab, 5))
  expect tab.attribute("Sound", "aria-pressed") == "false" and tab.texts(css("dd"))[0] == "125"
}

// Switches the sound on and off, looks away, and goes on by one feature or one screen.
fn use_every_control(tab: BrowserTab) -> List<Text> {
  var shown = List<Text>()
  for _ in 0..2 {
    tab.click("Sound")
    tab.hide()
    tab.show()
    shown.push(tab.screen())
  }

  tab.press_in(css("[autofocus]"), "space")
  shown + [tab.screen()]
}

test "whenever storage fills up, every screen is as it is in a browser with room" {
  set_time_limit(120s)
  usual = begin(browser: "usual")
  tab = begin()

  // A commission is six features and four screens, and the last leads to the gallery.
  fills_at = each(0, 25, 47)
  for step in 0..50 {
    if step == fills_at { tab.set_storage_full(true) }
    expect use_every_control(tab) == use_every_control(usual)
    wait(500ms)
  }

  expect tab.texts(css("dd"))[2] == "125"
}

test "after storage has filled, a reload offers the last move that fitted" {
  tab = paint_two_features()
  tab.set_storage_full(true)
  deliver(tab, [30, 0, 0, 0])
  expect tab.texts(purse) == ["Purse: 85"]
  tab.reload()
  carry_on(tab, 1, 0)
  expect tab.is_visible("Fee: 55 crowns") and tab.is_focused("Hold to flatter the nose")
  paint(tab, [5])
  expect tab.is_visible("Fee: 60 crowns")
}

test "a welcome screen that was left open carries on from the latest move" {
  first = paint_two_features()
  second = open_tab("/")
  deliver(first, [30, 0, 0, 0])
  carry_on(second, 1, 85)
  expect second.is_visible("You are paid 85 crowns.")
}
