// Small screens, played on as a person would. The scripts in test/ try about 200 sizes of each
// screen.
import test_tabs { BrowserTab, css, open_blank_tab }
import ./measuring { expect_in_sight }
import ./playing {
  begin, bribe, carry_on, deliver, each_feature, go_on, leave_wedding, paint, reach_second_dock,
}

with test_tabs

test "on a small phone, the portrait, the ruler and the button are on the screen at once" {
  set_time_limit(120s)
  tab = begin()
  for (width, height) in [(375, 553), (844, 390), (667, 375)] {
    tab.resize(width, height)
    expect_in_sight(tab, [".canvas", ".gauge", "#brush"], width, height)
  }
}

test "on a phone, a full ship and the button are all on the screen at once" {
  set_time_limit(120s)
  tab = begin()
  tab.resize(360, 720)
  for _ in 0..3 {
    deliver(tab, [0, 0, 0, 0, 0, 0])
    expect not tab.overflows_horizontally(css("html"))
    leave_wedding(tab)
  }

  expect tab.count(css(".passenger")) == 6
  expect_in_sight(tab, [".passenger", "#brush"], 360, 720)
}

test "a screen with room keeps the legend beside the passengers, and a short one puts it below" {
  set_time_limit(120s)
  tab = begin()
  for (width, height, has_room) in [(360, 680, true), (1024, 600, true), (360, 640, false)] {
    tab.resize(width, height)
    ship = tab.bounding_box(css(".passengers ul"))
    expect (tab.bounding_box(css(".legend")).y < ship.y + ship.height + 20.0) == has_room
  }
}

test "a device with only a touch screen isn't told to hold Space" {
  set_time_limit(120s)
  expect begin().texts(css(".hint")) == ["Or hold Space. A quick tap leaves a feature as it is."]

  phone = open_blank_tab(browser: "phone")
  phone.add_touch_screen()
  phone.visit("/?season=1")
  go_on(phone)
  expect phone.texts(css(".hint")) == ["A quick tap leaves a feature as it is."]
}

test "the wedding's verdict is on the screen with its button, and its table isn't too wide" {
  set_time_limit(120s)
  (width, height) = each((320, 550), (660, 360), (1280, 720))
  tab = reach_second_dock()
  tab.resize(width, height)
  bribe(tab, "cook")
  deliver(tab, [40, 0, 0, 0, 0, 40])
  expect_in_sight(tab, [".verdict h2", ".reckoning", ".grand"], width, height)
  for target in ["html", ".rival"] { expect not tab.overflows_horizontally(css(target)) }
}

test "a season with a bribe can be played by keyboard alone, on the smallest screens" {
  set_time_limit(120s)
  (width, height) = each((320, 550), (660, 360))
  tab = begin()
  tab.resize(width, height)
  deliver(tab, each_feature(25))
  for index in 1..5 {
    go_on(tab)
    expect_in_sight(tab, [".passenger", ".passion", ".price", ".grand"], width, height)
    if index == 4 {
      for key in ["shift+tab", "space", "tab"] { tab.press(key) }
      expect tab.is_focused("Pay the goat 200 crowns")
    }

    go_on(tab)
    studio = [".passenger", ".passion", ".canvas", ".plaque", ".gauge", ".apprentice", "#brush"]
    expect_in_sight(tab, studio, width, height)
    deliver(tab, each_feature(if index == 4 { 70 } else { 25 }))
  }

  go_on(tab)
  figures = tab.texts(css("dd"))
  expect figures[0] == "1,850" and figures[2] == "1,850"
}

const offer = ["#kept", ".grand", ".link"]

test "a season can be carried on by keyboard alone, on the smallest screens" {
  set_time_limit(120s)
  (width, height) = each((320, 550), (660, 360))
  first = begin()
  first.resize(width, height)
  deliver(first, each_feature(25))
  go_on(first)
  for key in ["shift+tab", "shift+tab", "space"] { first.press(key) }
  expect first.is_visible("Pay the cook 80 crowns")
  first.reload()
  expect_in_sight(first, offer, width, height)
  carry_on(first, 2, 175)
  expect first.is_focused("Let them all sail") and first.texts(css(".purse")) == ["Purse: 175"]
  for key in ["shift+tab", "shift+tab", "space", "tab", "tab"] { first.press(key) }
  go_on(first)
  paint(first, [40])
  first.close()

  tab = open_blank_tab()
  tab.resize(width, height)
  tab.visit("/")
  expect_in_sight(tab, offer, width, height)
  carry_on(tab, 2, 95)
  expect tab.is_visible("The cook stays ashore.") and tab.is_visible("Fee: 105 crowns")
  deliver(tab, [0, 0, 0, 0, 40])
  tab.reload()
  expect_in_sight(tab, offer, width, height)
  carry_on(tab, 2, 280)
  expect tab.is_visible("Money well spent: the cook would have been wed.")
  expect_in_sight(tab, [".verdict h2", ".reckoning", ".grand"], width, height)

  tab.visit("/?season=14")
  expect tab.is_visible("This replaces your unfinished season.")
  expect_in_sight(tab, ["#kept", ".grand"], width, height)
}

fn expect_wedding_in_sight(tab: BrowserTab, width: Int, height: Int) {
  expect tab.texts(css(".verdict h2, .payment, .grand")) == [
    "Archduke Pomfret marries Infanta Isaura!",
    "You are paid 185 crowns.",
    "Take the next commission",
  ]
  expect_in_sight(
    tab,
    [".picture", ".alive .brow", ".verdict h2", ".payment", ".grand"],
    width,
    height,
  )
}

test "a phone shows the harbor with its words, and then the couple with the verdict" {
  set_time_limit(120s)
  (width, height) = each((660, 360), (667, 375), (844, 390), (320, 550))
  tab = reach_second_dock()
  tab.resize(width, height)
  bribe(tab, "cook")
  paint(tab, [40, 0, 0, 0, 0, 40])
  go_on(tab)
  expect tab.is_visible("185 crowns are at stake.") and tab.is_focused("Skip to the wedding")
  expect_in_sight(tab, [".harbor", "[role='status']", ".link"], width, height)
  go_on(tab)
  expect_wedding_in_sight(tab, width, height)
  tab.reload()
  expect_in_sight(tab, offer, width, height)
  carry_on(tab, 2, 280)
  expect_wedding_in_sight(tab, width, height)
}
