import test_tabs { css, open_tab, wait }
import ./playing { gains, go_on }

with test_tabs

test "the first screen shows a portrait being improved, and Space there paints nothing" {
  tab = open_tab("/")
  expect tab.texts(css("figcaption")) == ["Lady Ottoline"]
  tab.click(css("h1"))
  tab.press("space")
  wait(2s)
  expect tab.texts(css("figcaption")) == ["Lady Ottoline, on a good day"]
  tab.click("Take up the brush")
  expect gains(tab) == ["+0"] and tab.is_focused("Hold to flatter the brow")
}

test "a link with a bad season still gives a game" {
  for season in ["", "0", "-4", "1000000", "goat", "99999999999999999999999"] {
    tab = open_tab("/?season={season}")
    go_on(tab)
    expect tab.count(css(".passenger")) == 3
    tab.close()
  }
}

test "pressing things at random breaks nothing" {
  tab = open_tab("/")
  tab.run_random_steps(120)
}
