// Holds the season that is being played. Only this file can change it, so the rest of the page can
// just take it up, start over, or make four moves. Those are methods, which are proved never to go
// back.
import ./bookmark { Bookmark }
import ./invitation
import ./keeping
import ./keys
import ./people { People }
import ./screen
import ./season { Season, Seed, Stage }
import ./ship { Role }
import ./turn

// Until the welcome screen is left, this is a fresh season that is only on offer.
pub var season = season_on_offer()

// If the address names a season, it's the one that is being played.
tested claim invitation.seed() is none or invitation.seed() == @season.seed

pub live has_begun = turn.standing is :playing(_)
pub live has_given_way = turn.standing == :given_way
pub live commission = @season.commission()
pub live people = People.of(@season.seed, @season.index)
pub live is_in_studio = @has_begun and @season.stage == :studio
pub live can_paint = @is_in_studio and not @commission.portrait.is_finished()

live is_mid_season = @has_begun and @season.stage != :gallery
live is_overtaken = @is_mid_season and turn.is_overtaken

// The kept season, for the welcome screen and the gallery.
pub live unfinished: Season? = if @is_mid_season or keeping.shelf.bookmark?.stage == :gallery {
  none
} else {
  keeping.shelf.bookmark?.replay()
}

// What the welcome screen's button does. A kept season is carried on unless a link names another.
pub type Offer = begin | carry_on | replace

pub live offer: Offer = match @unfinished {
  none => :begin
  some(kept) if invitation.seed() is none or invitation.seed() == kept.seed => :carry_on
  else => :replace
}

pub fn take_up() {
  if @has_begun { return }
  screen.settle()

  // If the screen was out of date, the press only corrects it, since it may have lacked a warning.
  shown = @offer
  keeping.look_again()
  if @offer != shown { return }

  if @offer == :carry_on and @unfinished is some(kept) { @season = copy kept }
  begin_turn()
}

// Once a season is begun, it can't be replaced until it's over.
pub fn start_over() {
  if @is_mid_season or screen.is_settling { return }
  screen.settle()
  @season = Season(random_seed())
  begin_turn()
  invitation.drop()
}

fn begin_turn() {
  turn.begin()
  keep()
}

pub fn touch() { play((edit it) => it.touch()) }
pub fn move_on() { play((edit it) => it.move_on()) }

pub fn bribe(role: Role) {
  play((edit it) => it.bribe(role))
  screen.settle()
}

// Answers the button that leads on from this stage.
pub fn go_on(from: Stage) {
  if not screen.is_settling { leave(from) }
}

pub fn leave(stage: Stage) {
  play((edit it) => it.leave(stage))

  // An overtaken page is refused the move, so it has no new screen to settle.
  if not @is_overtaken { screen.settle() }
}

fn play(move: pure fn(edit Season)) {
  keeping.look_again()
  if not @is_mid_season or @is_overtaken { return }
  move(edit @season)
  keep()
}

// A phone gives no warning before it drops a page, so each move is kept as it's made.
fn keep() {
  turn.keep(if @is_mid_season { some(Bookmark.of(@season)) } else { none })
}

// Goes back to the welcome screen, as a reload would.
task give_way {
  run while @is_overtaken

  keys.begin_screen()
  @season = season_on_offer()
  turn.give_way()
}

fn season_on_offer() -> Season { Season(invitation.seed() else random_seed()) }
fn random_seed() -> Seed { 1 + Random.below(999_999) }
