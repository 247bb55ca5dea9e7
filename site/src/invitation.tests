// Links to a season, good and damaged. That a number always gives the same season is in
// links.tests.
import test_tabs { css, open_tab, wait }
import ./measuring { drawn_face }
import ./playing { begin, gains, go_on, paint, tap_through }
import ./season { Season }

with test_tabs

const warning = "That link is damaged, so this is a different season from your friend's."

test "a damaged link says so, and a season can still be played" {
  tab = open_tab(each("/?season=1.", "/?season=0", "/?season=1000000", "/?season="))
  expect tab.is_visible(warning)
  go_on(tab)
  paint(tab, [0])
  expect gains(tab) == ["+0", "+0"]
}

test "neither a good link nor the plain address is called damaged" {
  tab = open_tab(each("/?season=1", "/?season=999999", "/"))
  expect tab.is_visible("Take up the brush") and not tab.is_visible(warning)
}

// What may happen to a link on its way to a friend.
table Mishap | before: Str         | after: Str             | is_harmless: Bool {
  untouched  | "season="           | ""                     | true
  tracked    | "from=chat&season=" | "&utm_source=chat"     | true
  anchored   | "season="           | "#top"                 | true
  padded     | "season=00"         | ""                     | true
  signed     | "season=%2B"        | ""                     | true
  full_stop  | "season="           | "."                    | false
  bracket    | "season="           | ")"                    | false
  joined     | "season="           | "%20Enjoy"             | false
  half_coded | "season="           | "%E2%8"                | false
  negative   | "season=-"          | ""                     | false
  too_long   | "season="           | "00000000000000000000" | false
  cut_off    | "season&"           | ""                     | false
}

test "a link either opens the friend's season, or says that it doesn't" (
  seed: Seed,
  mishap: Mishap,
) {
  set_time_limit(120s)
  tab = open_tab("/?{mishap.before}{seed}{mishap.after}")
  expect tab.is_visible(warning) == not mishap.is_harmless
  if mishap.is_harmless {
    go_on(tab)
    expect drawn_face(tab, ".canvas") == Season(seed).commission().ship.sitter()
  }
}

test "a link with a bad season still gives a game" {
  for season in ["", "0", "-4", "1000000", "goat", "99999999999999999999999"] {
    tab = open_tab("/?season={season}", browser: "with {season}")
    go_on(tab)
    expect tab.count(css(".passenger")) == 3
    tab.close()
  }
}

test "a friend who follows the link to a new season gets the same ship" {
  set_time_limit(120s)
  tab = begin()
  tap_through(tab, 5)
  tab.click("Paint a new season")
  wait(1s)
  ship = tab.texts(css(".passenger"))
  wishes = tab.texts(css(".wish"))
  tap_through(tab, 5)
  tab.click("Challenge a friend")
  (_, number) = (tab.copied() else "").cut('=')
  seed = number?.to_int() else 0
  expect seed > 1

  friend = begin(seed: seed, browser: "friend")
  expect friend.texts(css(".passenger")) == ship and friend.texts(css(".wish")) == wishes
}

test "the address stops naming a friend's season once a new one is begun" {
  tab = begin()
  tap_through(tab, 5)
  expect tab.address() == "/?season=1"
  tab.click("Paint a new season")
  expect tab.address() == "/"
}
