// Three pages are played in any order, beside a plain model of who plays and what is kept.
import json
import random
import test_tabs { BrowserTab, css, open_blank_tab, wait }
import ./bookmark { Bookmark }
import ./playing { paint }
import ./season { Season, Seed }

with test_tabs

type Screen = welcome(is_told: Bool) | playing | gallery
type Page { tab: BrowserTab, link: Seed?, screen: Screen = :welcome(false) }

// There is one season, and it belongs to whichever page is playing.
type Model { pages: List<Page>, season: Season?, best: Int = 0, seconds_at_sea: Int = 0 }

fn address_of(link: Seed?) -> Text {
  if link is some(seed) { "/?season={seed}" } else { "/" }
}

fn kept_in(tab: BrowserTab) -> Bookmark? {
  json.try_decode<Bookmark>(try tab.stored(:local, "season"))
}

fn Model.offered_in(self, page: Page) -> Season? {
  if page.link is none or page.link == @season?.seed { @season } else { none }
}

// The page has chosen the number of a season that no link names.
fn Model.take_over(edit self, at: Int, season: Season?) {
  for edit page in @pages {
    if page.screen == :playing { page.screen = :welcome(true) }
  }

  @pages[at].screen = :playing
  @season = season else Season(kept_in(@pages[at].tab)?.seed else panic("no season is kept"))
  @seconds_at_sea = 0
}

fn Model.start_over(edit self, at: Int) {
  @pages[at].tab.click("Paint a new season")
  @pages[at].link = none
  @take_over(at, none)
}

fn Model.leave_stage(edit self, at: Int) {
  var season = @season else panic("a page is playing")
  season.leave(season.stage)
  @seconds_at_sea = 0
  if season.is_last() and season.stage == :wedding { @best = max(@best, season.purse()) }
  if season.stage == :gallery { @pages[at].screen = :gallery }
  @season = if season.stage == :gallery { none } else { some(season) }
}

// Paints a feature with this many touches, and taps through some more.
fn Model.stroke(edit self, at: Int, touches: Int, taps: Int) {
  var season = @season else panic("a page is playing")
  for count in [touches] + List.filled(taps, 0) {
    if season.commission().portrait.is_finished() { break }
    tab = @pages[at].tab
    if count > 0 { paint(tab, [count]) } else { tab.press("space") }

    for _ in 0..count { season.touch() }
    season.move_on()
  }

  @season = season
}

fn Model.press_button(edit self, at: Int, roll: Int) {
  page = copy @pages[at]
  if page.screen == :gallery { return @start_over(at) }
  if page.screen is :welcome(_) {
    page.tab.click(css(".grand"))
    return @take_over(at, @offered_in(page) else page.link.map(seed => Season(seed)))
  }

  var season = @season else panic("a page is playing")
  if season.stage == :studio and not season.commission().portrait.is_finished() {
    @stroke(at, roll, if roll % 2 == 0 { 5 } else { 1 })
  } else if roll % 2 == 0 and season.can_bribe(:cook) {
    page.tab.click("Choose the cook")
    page.tab.click(css(".grand"))
    season.bribe(:cook)
    @season = season
  } else {
    page.tab.click(css("[autofocus]"))
    @leave_stage(at)
  }
}

fn Model.open(edit self, at: Int, link: Seed?) {
  tab = @pages[at].tab
  if link == @pages[at].link { tab.reload() } else { tab.visit(address_of(link)) }
  @pages[at] = Page { tab, link }
}

// A voyage ends by itself in its seventh second.
fn Model.pass_a_second(edit self) {
  wait(1s)
  at = @pages.find_where(page => page.screen == :playing) else return
  if @season?.stage == :voyage { @seconds_at_sea += 1 }
  if @seconds_at_sea == 7 { @leave_stage(at) }
}

fn Model.expect_shown_in(self, page: Page) {
  tab = page.tab
  expect tab.is_visible("You have played on in another page.") == (page.screen == :welcome(true))
  expect tab.count(css(".gallery")) == (if page.screen == :gallery { 1 } else { 0 })
  if page.screen == :playing {
    season = @season else panic("a page is playing")
    expect tab.texts(css(".progress, .purse"))
      == ["Commission {season.index + 1} of 5", "Purse: {season.purse().with_commas()}"]
  } else if page.screen != :gallery and @offered_in(page) is some(season) {
    place = "Commission {season.index + 1} of 5, with {season.purse().with_commas()} crowns."
    expect tab.texts(css("#kept, .grand")) == [place, "Carry on"]
  } else {
    warnings = if @season is none { 0 } else { 1 }
    expect tab.texts(css("#kept")) == List.filled(warnings, "This replaces your unfinished season.")
  }
}

// Season 1 as earlier versions kept it, with 25 touches on every feature so far.
fn kept_at_dock(commission: Int) -> Text {
  finished = `{"strokes":[25,25,25,25,25,25]},`.repeat(commission - 1)
  `{"seed":1,"works":[` + finished + `{"strokes":[]}],"stage":"dock"}`
}

test "whatever is pressed in whichever page, only the last to be taken up changes what's kept" {
  set_time_limit(120s)
  first = open_blank_tab()
  first.store(:local, "sound", "false")
  first.store(:local, "season", kept_at_dock(each(2, 5)))
  var model = Model { pages: [], season: kept_in(first)?.replay() }
  for tab in [first, open_blank_tab(), open_blank_tab()] {
    tab.visit("/?season=1")
    model.pages.push(Page { tab, link: 1 })
  }

  links: List<Seed?> = [none, 1, 1, 14]
  var rng = random.new(each(0..5))
  var at = 0
  for _ in 0..40 {
    if rng.below(3) == 0 { at = rng.below(3) }
    can_start_over = model.pages[at].tab.count(css(".offer .link")) == 1
    match rng.below(20) {
      0 | 1 => model.open(at, links[rng.below(links.size)])
      2 if can_start_over => model.start_over(at)
      3 => for _ in 0..7 { model.pass_a_second() }
      else => model.press_button(at, rng.below(26))
    }

    model.pass_a_second()
    expect kept_in(first) == model.season.map(season => Bookmark.of(season))
    expect (first.stored(:local, "best purse") else "0") == "{model.best}"
    for page in model.pages { model.expect_shown_in(page) }
  }
}
