import test_tabs { BrowserTab, css, open_blank_tab, open_tab, wait }
import ./measuring { drawn_face }
import ./playing { gains, go_on, paint }
import ./season { Season, Seed }

with test_tabs

// Each caption that the sample portrait has in the next 20 seconds.
fn watch_captions(tab: BrowserTab) -> List<Text> {
  var seen = List<Text>()
  for _ in 0..40 {
    caption = tab.texts(css("figcaption"))[0]
    if seen.last() != caption { seen.push(caption) }
    wait(500ms)
  }

  seen
}

test "the sample's caption goes from the lady to the cook, and starts again" {
  expect watch_captions(open_tab("/"))[..8] == [
    "Lady Ottoline", "Lady Ottoline, on a good day", "Lady Ottoline, broadly",
    "Lady Ottoline, allegedly", "A relative of some kind", "Possibly the cook",
    "Definitely the cook", "Lady Ottoline",
  ]
}

test "with reduced motion, the sample stays as it is" {
  set_time_limit(120s)
  tab = open_blank_tab()
  tab.set_reduced_motion(true)
  tab.visit("/")
  expect watch_captions(tab) == ["Lady Ottoline"]
}

const warning = "That link is damaged, so this is a different season from your friend's."

test "a damaged link says so, and a season can still be played" {
  tab = open_tab(each("/?season=1.", "/?season=0", "/?season=1000000", "/?season="))
  expect tab.is_visible(warning)
  go_on(tab)
  paint(tab, [0])
  expect gains(tab) == ["+0", "+0"]
}

test "a good link doesn't, and nor does the plain address" {
  tab = open_tab(each("/?season=1", "/?season=999999", "/"))
  expect tab.is_visible("Take up the brush") and not tab.is_visible(warning)
}

// What may happen to a link on its way to a friend.
table Mishap | before: Str         | after: Str             | is_harmless: Bool {
  untouched  | "season="           | ""                     | true
  tracked    | "from=chat&season=" | "&utm_source=chat"     | true
  anchored   | "season="           | "#top"                 | true
  padded     | "season=00"         | ""                     | true
  signed     | "season=%2B"        | ""                     | true
  full_stop  | "season="           | "."                    | false
  bracket    | "season="           | ")"                    | false
  joined     | "season="           | "%20Enjoy"             | false
  half_coded | "season="           | "%E2%8"                | false
  negative   | "season=-"          | ""                     | false
  too_long   | "season="           | "00000000000000000000" | false
  cut_off    | "season&"           | ""                     | false
}

test "a link either opens the friend's season, or says that it doesn't" (
  seed: Seed,
  mishap: Mishap,
) {
  set_time_limit(120s)
  tab = open_tab("/?{mishap.before}{seed}{mishap.after}")
  expect tab.is_visible(warning) == not mishap.is_harmless
  if mishap.is_harmless {
    go_on(tab)
    expect drawn_face(tab, ".canvas") == Season(seed).commission().ship.sitter()
  }
}
