// Holds the season that is being played, and has the browser keep it. Only this file can change it,
// so the rest of the page can just take it up, start over, give way to another page, or make four
// moves. Those are methods, which are proved never to go back.
import json
import page
import storage
import ./bookmark { Bookmark }
import ./history
import ./invitation
import ./season { Season, Seed, Stage }
import ./shelf { Shelf }
import ./ship { Role }

// Until the welcome screen is left, this is a fresh season that is only on offer.
pub var season = season_on_offer()
pub var has_begun = false

// These slots are only read. One that was set would hold on to a value that didn't fit, and no
// longer say what a reload or another page will find.
live kept = storage.slot<Bookmark?>("season", none)
live kept_turn = storage.slot<Text?>("turn", none)
live shelf = Shelf { turn: @kept_turn.value, bookmark: @kept.value }

// Whether this page has gone back to the welcome screen because another has played on.
pub var has_given_way = was_overtaken_while_dropped()

// This page's latest turn, and the shelf as this page last left it.
var turn = "", left = Shelf {}

live is_mid_season = @has_begun and @season.stage != :gallery
pub live is_overtaken = @is_mid_season and @shelf.overtakes(@left)

// The kept season, for the welcome screen and the gallery.
pub live unfinished: Season? = if @is_mid_season or @kept.value?.stage == :gallery {
  none
} else {
  @kept.value?.replay()
}

// It's offered unless a link names another.
pub live to_carry_on: Season? = if invitation.seed() is none
    or invitation.seed() == @unfinished?.seed {
  @unfinished
} else {
  none
}

// A page that is frozen, or is waiting behind the Back button, doesn't hear what others keep.
pub fn look_again() {
  @kept.read_again()
  @kept_turn.read_again()
}

pub fn take_up() {
  if @has_begun { return }

  // If the screen was out of date, the press only corrects it, since it may have lacked a warning.
  offer = (@to_carry_on is none, @unfinished is none)
  look_again()
  if offer != (@to_carry_on is none, @unfinished is none) { return }

  if @to_carry_on is some(left_off) { @season = copy left_off }
  begin_turn()
}

fn begin_turn() {
  @has_begun = true
  @has_given_way = false
  @turn = page.uuid()
  keep()
}

pub fn bribe(role: Role) { play((edit it) => it.bribe(role)) }
pub fn touch() { play((edit it) => it.touch()) }
pub fn move_on() { play((edit it) => it.move_on()) }
pub fn leave(stage: Stage) { play((edit it) => it.leave(stage)) }

fn play(move: pure fn(edit Season)) {
  look_again()
  if not @is_mid_season or @is_overtaken { return }
  move(edit @season)
  keep()
}

// A phone gives no warning before it drops a page, so each move is kept as it's made. Nothing is
// said of one that doesn't fit. A finished season is removed, which needs no room.
fn keep() {
  if @kept_turn.value != @turn { _ = Storage.set(:local, "turn", json.encode(@turn)) }
  bookmark = if @is_mid_season { some(json.encode(Bookmark.of(@season))) } else { none }
  _ = Storage.set(:local, "season", bookmark)
  look_again()
  @left = @shelf
  history.note_turn(if @is_mid_season { @left.turn } else { none })
}

// Once a season is begun, it can't be replaced until it's over.
pub fn start_over() {
  if @is_mid_season { return }
  @season = Season(random_seed())
  begin_turn()
  invitation.drop()
}

// Goes back to the welcome screen, as a reload would.
pub fn give_way() {
  if not @is_overtaken { return }
  @season = season_on_offer()
  @has_begun = false
  @has_given_way = true
}

fn was_overtaken_while_dropped() -> Bool {
  mine = history.recall_turn() else return false
  @kept_turn.value is some(latest) and latest != mine
}

// Once the welcome screen has been seen, a reload has nothing to tell.
task forget_turn {
  run while not @has_begun

  while not Window.is_visible() { await Window.wait_for(["visibilitychange"]) }
  history.note_turn(none)
}

fn season_on_offer() -> Season { Season(invitation.seed() else random_seed()) }

// If the address names a season, it's the one that is being played.
tested claim invitation.seed() is none or invitation.seed() == @season.seed

fn random_seed() -> Seed { 1 + Random.below(999_999) }
