// One page, with storage that's damaged, full or cleared. Several pages are in overtaking.tests.
import test_tabs { BrowserTab, css, open_blank_tab, wait }
import ./playing {
  begin, carry_on, deliver, expect_at_easel, expect_nothing_kept, go_on, paint, paint_two_features,
  tap_through,
}

with test_tabs

const kept = css("#kept")
const purse = css(".purse")

test "if what's kept can't be read, the game starts afresh" {
  set_time_limit(120s)
  tab = begin()
  tab.store(:local, "best purse", "3075")
  paint(tab, [10])
  finished = List.filled(5, `{"strokes":[0,0,0,0,0,0]}`).join(",")
  tab.store(
    :local,
    "season",
    each(
      "rubbish",
      `{"seed":1,"works":[{"strokes":[10]}],"stage":"wedding"}`,
      `{"seed":1,"works":[` + finished + `],"stage":"gallery"}`,
    ),
  )
  tab.reload()
  expect_nothing_kept(tab)
  expect tab.is_visible("Your best purse is 3,075 crowns.")
  go_on(tab)
  tap_through(tab, 5)
  expect tab.texts(css("dd"))[0] == "125"
}

test "if the browser keeps nothing, the game plays on and doesn't complain" {
  usual = begin(browser: "usual")
  tab = open_blank_tab()
  tab.store(:local, "sound", "false")
  tab.set_storage_full(true)
  tab.visit("/?season=1")
  go_on(tab)
  for it in [usual, tab] { deliver(it, [10, 0, 0, 0, 0, 0]) }
  expect tab.texts(purse) == ["Purse: 35"] and tab.screen() == usual.screen()
  tab.reload()
  expect_nothing_kept(tab)
}

test "if the browser keeps nothing, nothing is said of the sound or the best purse" {
  set_time_limit(120s)
  tab = open_blank_tab()
  tab.resize(320, 550)
  tab.set_storage_full(true)
  tab.visit("/?season=1")
  go_on(tab)
  tab.click("Sound")
  notice = "Your changes couldn't be saved on this device."
  always(() => not tab.has_text(css("body"), notice), () => tap_through(tab, 5))
  expect tab.attribute("Sound", "aria-pressed") == "false" and tab.texts(css("dd"))[0] == "125"
}

// Switches the sound on and off, looks away, and goes on by one feature or one screen.
fn use_every_control(tab: BrowserTab) -> List<Text> {
  var shown = List<Text>()
  for _ in 0..2 {
    tab.click("Sound")
    tab.hide()
    tab.show()
    shown.push(tab.screen())
  }

  tab.press_in(css("[autofocus]"), "space")
  shown + [tab.screen()]
}

test "whenever storage fills up, every screen is as it is in a browser with room" {
  set_time_limit(120s)
  usual = begin(browser: "usual")
  tab = begin()

  // A commission is six features and four screens, and the last leads to the gallery.
  fills_at = each(0, 25, 47)
  for step in 0..50 {
    if step == fills_at { tab.set_storage_full(true) }
    expect use_every_control(tab) == use_every_control(usual)
    wait(500ms)
  }

  expect tab.texts(css("dd"))[2] == "125"
}

test "after storage has filled, a reload offers the last move that fitted" {
  tab = paint_two_features()
  tab.set_storage_full(true)
  deliver(tab, [30, 0, 0, 0])
  expect tab.texts(purse) == ["Purse: 85"]
  tab.reload()
  carry_on(tab, 1, 0)
  expect tab.is_visible("Fee: 55 crowns") and tab.is_focused("Hold to flatter the nose")
  paint(tab, [5])
  expect tab.is_visible("Fee: 60 crowns")
}

test "a season that's finished while storage is full doesn't come back" {
  set_time_limit(120s)
  tab = begin()
  tab.set_storage_full(true)
  tap_through(tab, 5)
  expect tab.texts(css("dd"))[0] == "125" and tab.count(kept) == 0
  tab.reload()
  expect tab.is_focused("Take up the brush") and tab.count(kept) == 0
}

test "clearing the browser's data doesn't stop the page that is playing" {
  tab = paint_two_features()
  for key in ["turn", "season", "best purse"] { tab.store(:local, key, none, is_heard: false) }
  paint(tab, [30])
  tab.reload()
  carry_on(tab, 1, 0)
  expect_at_easel(tab, "Prince Fenwick", 85)
}
