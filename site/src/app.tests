import test_tabs { css, open_tab, wait }
import ./measuring { expect_in_sight }
import ./playing { begin, deliver, gains, go_on, leave_wedding, paint }

with test_tabs

test "the first screen shows a portrait being improved, and Space there paints nothing" {
  tab = open_tab("/")
  expect tab.texts(css("figcaption")) == ["Lady Ottoline"]
  tab.click(css("h1"))
  tab.press("space")
  wait(2s)
  expect tab.texts(css("figcaption")) == ["Lady Ottoline, on a good day"]
  tab.click("Take up the brush")
  expect gains(tab) == ["+0"] and tab.is_focused("Hold to flatter the brow")
}

test "a link with a bad season still gives a game" {
  for season in ["", "0", "-4", "1000000", "goat", "99999999999999999999999"] {
    tab = open_tab("/?season={season}", browser: "with {season}")
    go_on(tab)
    expect tab.count(css(".passenger")) == 3
    tab.close()
  }
}

test "pressing things at random breaks nothing" {
  set_time_limit(120s)
  tab = open_tab("/")
  tab.run_random_steps(120)
}

test "a wedding plays with the sound on, and Space goes on painting once it's switched off" {
  set_time_limit(120s)
  tab = open_tab("/?season=1")
  go_on(tab)
  expect tab.attribute("Sound", "aria-pressed") == "true"
  deliver(tab, [59, 0, 0, 0, 0, 0])
  expect tab.is_visible("You are paid 84 crowns.")
  leave_wedding(tab)
  tab.click("Sound")
  paint(tab, [5])
  expect gains(tab) == ["+10", "+0"]
  tab.reload()
  go_on(tab)
  expect tab.attribute("Sound", "aria-pressed") == "false"
}

test "on a phone, a full ship and the button are all on the screen at once" {
  set_time_limit(120s)
  tab = begin()
  tab.resize(360, 720)
  for _ in 0..3 {
    deliver(tab, [0, 0, 0, 0, 0, 0])
    expect not tab.overflows_horizontally(css("html"))
    leave_wedding(tab)
  }

  expect tab.count(css(".passenger")) == 6
  expect_in_sight(tab, [".passenger", "#brush"], 360, 720)
}
