import test_tabs { open_tab }
import ./playing { gains, go_on, paint }

with test_tabs

const warning = "That link is damaged, so this is a different season from your friend's."

test "a damaged link says so, and a season can still be played" {
  tab = open_tab(each("/?season=1.", "/?season=0", "/?season=1000000", "/?season="))
  expect tab.is_visible(warning)
  go_on(tab)
  paint(tab, [0])
  expect gains(tab) == ["+0", "+0"]
}

test "a good link doesn't, and nor does the plain address" {
  tab = open_tab(each("/?season=1", "/?season=999999", "/"))
  expect tab.is_visible("Take up the brush") and not tab.is_visible(warning)
}
