// Nothing checks how it sounds.
import test_tabs { open_tab }
import ./playing { deliver, gains, go_on, leave_wedding, paint }

with test_tabs

test "a wedding plays with the sound on, and Space goes on painting once it's switched off" {
  set_time_limit(120s)
  tab = open_tab("/?season=1")
  go_on(tab)
  expect tab.attribute("Sound", "aria-pressed") == "true"
  deliver(tab, [59, 0, 0, 0, 0, 0])
  expect tab.is_visible("You are paid 84 crowns.")
  leave_wedding(tab)
  tab.click("Sound")
  paint(tab, [5])
  expect gains(tab) == ["+10", "+0"]
  tab.reload()
  go_on(tab)
  expect tab.attribute("Sound", "aria-pressed") == "false"
}
