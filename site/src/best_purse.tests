import test_tabs { css }
import ./playing { begin, deliver, go_on, play_season, tap_through }

with test_tabs

test "the best purse outlasts a reload and a worse season" {
  set_time_limit(120s)
  first = begin()
  play_season(first, [10, 0, 0, 0, 0, 0])
  first.reload()
  expect first.is_visible("Your best purse is 355 crowns.")
  first.close()
  second = begin()
  play_season(second, [0, 0, 0, 0, 0, 0])
  figures = second.texts(css("dd"))
  expect figures[0] == "345" and figures[2] == "355"
}

test "of two tabs that are open at once, the better purse is kept" {
  set_time_limit(120s)
  second = begin()
  first = begin()
  play_season(first, [10, 0, 0, 0, 0, 0])
  go_on(second)
  play_season(second, [0, 0, 0, 0, 0, 0])
  second.reload()
  expect second.is_visible("Your best purse is 355 crowns.")
}

test "a purse counts toward the best at the fifth wedding, and until then the old best stays" {
  set_time_limit(120s)
  tab = begin()
  tab.store(:local, "best purse", "30")
  tap_through(tab, 4)
  expect tab.stored(:local, "best purse") == "30"
  deliver(tab, [0, 0, 0, 0, 0, 0])
  tab.reload()
  expect tab.is_visible("Your best purse is 125 crowns.")
}
