import test_tabs { BrowserTab, css }
import ./playing {
  begin, bribe, deliver, each_feature, go_on, leave_wedding, play_season, tap_through,
}
import ./season { Season }

with test_tabs

test "the gallery shows each wedding and fee, and adds them up" {
  set_time_limit(120s)
  tab = begin()
  play_season(tab, [10, 17, 0, 0, 40, 40])
  expect tab.texts(css(".plaque"))
    == ["Prince Fenwick", "Infanta Isaura", "Lord Barnaby", "Duchess Zenobia", "Count Casimir"]
  expect tab.texts(css(".outcome span"))
    == ["The cook was wed", "Happily wed", "Happily wed", "Happily wed", "Happily wed"]
  expect tab.texts(css(".outcome b"))
    == ["0 crowns", "45 crowns", "55 crowns", "145 crowns", "75 crowns"]
  expect tab.count(css(".blunder .work .eyes[rx='10.75']")) == 2
  expect tab.count(css(".blunder .spouse .eyes[rx='13.215']")) == 2
  expect tab.is_visible("Painter of Inn Signs")

  var maestro_purse = 0
  for work in Season(1).commissions { maestro_purse += maestro.paint(work).fee() }

  // He pays the captain in the second commission, and the goat in the fifth.
  maestro_purse -= 80 + 200
  expect tab.texts(css("dd")) == ["320", maestro_purse.with_commas(), "320"]
}

test "a challenge links to this season, and a new season starts afresh" {
  tab = begin()
  tap_through(tab, 5)
  tab.click("Challenge a friend")
  expect (tab.copied() else "").ends_with("/?season=1")
  expect tab.texts(css(".notice")) == ["The link is copied. It has these same five commissions."]
  tab.click("Paint a new season")
  expect tab.is_visible("Commission 1 of 5") and tab.texts(css(".purse")) == ["Purse: 0"]
  expect tab.is_focused("Hold to flatter the brow")
}

// Gives every feature 25 touches and bribes nobody, as far as the fifth dock.
fn reach_last_dock() -> BrowserTab {
  tab = begin()
  for index, fee in [175, 425, 625, 825] {
    if index > 0 { go_on(tab) }
    deliver(tab, each_feature(25))
    expect tab.is_visible("You are paid {fee} crowns.")
    expect tab.has_text(css(".rival p"), "after paying") == (index == 1)
    go_on(tab)
    expect tab.has_text(css(".passion"), ["mouth", "mouth", "brow", "nose"][index])
  }

  expect tab.texts(css(".purse")) == ["Purse: 2,050"]
  tab
}

test "25 touches on every feature of season 1 earn 3,075 crowns" {
  set_time_limit(120s)
  tab = reach_last_dock()
  go_on(tab)
  deliver(tab, each_feature(25))
  expect tab.is_visible("You are paid 1,025 crowns.")
  expect tab.texts(css(".purse")) == ["Purse: 3,075"]
  go_on(tab)
  expect tab.texts(css("h2")) == ["Journeyman Flatterer"] and tab.texts(css("dd"))[0] == "3,075"
}

test "flattering everything to the limit weds five wrong people, and is rewarded with exile" {
  set_time_limit(120s)
  tab = begin()
  for index in 0..5 {
    if index > 0 { leave_wedding(tab) }
    deliver(tab, each_feature(70))
  }

  tab.click("Hang the gallery")
  expect tab.texts(css(".outcome span"))
    == ["cousin", "captain", "cousin", "cousin", "cousin"].map(role => "The {role} was wed")
  expect tab.texts(css("dd")) == ["0", "5,478", "0"]
  expect tab.texts(css("h2")) == ["Banished to Paint Fences"]
}

test "a bribe hangs under its portrait, and comes off both the purse and the best" {
  set_time_limit(120s)
  tab = reach_last_dock()
  bribe(tab, "goat")
  deliver(tab, each_feature(70))
  expect tab.is_visible("Margravine Grizelda marries the cousin!")
  expect tab.is_visible("You lose your fee of 2,435 crowns.")
  expect tab.has_text(css(".rival p"), "after paying the goat 200")
  go_on(tab)
  expect tab.texts(css(".gallery li b"))
    == ["175 crowns", "425 crowns", "625 crowns", "825 crowns", "0 crowns", "−200 crowns"]
  expect tab.texts(css("li:nth-child(5) .bribe")) == ["Paid the goat −200 crowns"]
  figures = tab.texts(css("dd"))
  expect figures[0] == "1,850" and figures[2] == "1,850"
  tab.reload()
  expect tab.is_visible("Your best purse is 1,850 crowns.")
}
