// The page tests play season 1, and their answers are worked out from its first commission:
//
//                     brow  eyes  nose  ears  mouth  neck
//     Prince Fenwick    59    67    32    64     43    39
//     the cousin        57    66    36    33     19    70
//     the cook          83    67    33    65     82    73
//     the ideal          0     0   100     0    100   100
//
// links.tests has the other four.
import test_tabs { BrowserTab, css, open_blank_tab, wait }

pub const brush_button = css("#brush")

// Stops at the moment that the studio appears. The sound is off, since it would move every test to
// Chromium, which is slower.
pub fn enter_studio(seed: Int = 1, browser: Str = "tab") -> BrowserTab {
  tab = open_blank_tab(browser: browser)
  tab.store(:local, "sound", "false")
  tab.visit("/?season={seed}")
  wait(1s)
  tab.press("enter")
  tab
}

pub fn begin(seed: Int = 1, browser: Str = "tab") -> BrowserTab {
  tab = enter_studio(seed: seed, browser: browser)
  wait(1s)
  tab
}

// The time between touches. These are the tests' own figures, so that they check the brush's.
table pace_under(heading: Str) -> Duration {
  "Commission 1 of 5" => 50ms
  "Commission 2 of 5" => 45ms
  "Commission 3 of 5" => 40ms
  "Commission 4 of 5" => 35ms
  else                => 30ms
}

// Waits until a press that was just made has given this many touches. The first comes after 200 ms.
pub fn hold_for(tab: BrowserTab, touches: Int) {
  pace = pace_under(tab.texts(css(".progress"))[0])
  wait(200ms + pace * touches - pace / 2)
}

// Paints one feature for each number, with that many touches.
pub fn paint(tab: BrowserTab, strokes: [Int]) {
  for touches in strokes {
    tab.key_down("space")
    hold_for(tab, touches)
    tab.key_up("space")
  }
}

// What the letter shows beside each feature that has been begun.
pub fn gains(tab: BrowserTab) -> List<Text> { tab.texts(css(".gain")) }

// Presses a screen's button, once the screen has settled.
pub fn go_on(tab: BrowserTab) {
  wait(1s)
  tab.press("enter")
  wait(1s)
}

// Paints a whole portrait, and goes on as far as the wedding.
pub fn deliver(tab: BrowserTab, strokes: [Int]) {
  paint(tab, strokes)
  go_on(tab)
  go_on(tab)
}

// Goes on from a wedding to the next studio, bribing nobody, or else to the gallery.
pub fn leave_wedding(tab: BrowserTab) {
  go_on(tab)
  if tab.is_visible("Let them all sail") { go_on(tab) }
}

pub fn each_feature(touches: Int) -> List<Int> { List.filled(6, touches) }

// Sends this many true likenesses, from a studio to a later one, or else to the gallery.
pub fn tap_through(tab: BrowserTab, commissions: Int) {
  for _ in 0..commissions {
    deliver(tab, each_feature(0))
    leave_wedding(tab)
  }
}

// Gives each brow ten touches, except in the first commission, which goes as it's told. The brow
// is the fourth suitor's passion.
pub fn play_season(tab: BrowserTab, first: [Int]) {
  deliver(tab, first)
  for _ in 1..5 {
    leave_wedding(tab)
    deliver(tab, [10, 0, 0, 0, 0, 0])
  }

  go_on(tab)
}

// With these touches, the purse is 175.
pub fn reach_second_dock(
  first: [Int] = each_feature(25),
  seed: Int = 1,
  browser: Str = "tab",
) -> BrowserTab {
  tab = begin(seed: seed, browser: browser)
  deliver(tab, first)
  go_on(tab)
  tab
}

// Pays this passenger at the dock, and waits until the studio has settled.
pub fn bribe(tab: BrowserTab, role: Str) {
  tab.click("Choose the {role}")
  tab.click(css(".grand"))
  wait(1s)
}

pub fn paint_two_features() -> BrowserTab {
  tab = begin()
  paint(tab, [10, 20])
  tab
}

// Checks what the welcome screen says, and presses its button.
pub fn carry_on(tab: BrowserTab, commission: Int, crowns: Int) {
  expect tab.texts(css("#kept"))
    == ["Commission {commission} of 5, with {crowns.with_commas()} crowns."]
  expect tab.is_focused("Carry on")
  go_on(tab)
}

pub fn expect_nothing_kept(tab: BrowserTab) {
  expect tab.texts(css("button")) == ["Take up the brush"] and tab.count(css("#kept")) == 0
}

pub fn expect_at_easel(tab: BrowserTab, sitter: Str, fee: Int) {
  expect tab.texts(css(".passenger h3"))[0] == sitter and tab.is_visible("Fee: {fee} crowns")
}
