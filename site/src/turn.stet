// Only one page plays: the one that last began a turn. This knows whether that's still this page.
import page
import ./bookmark { Bookmark }
import ./history
import ./keeping
import ./shelf { Shelf }

// A page is on the welcome screen unless it's playing. It has given way if it went back there
// because another page played on.
pub type Standing = waiting | playing(turn: Text) | given_way

pub var standing = standing_on_load()

var shelf_as_left = Shelf {}

pub live is_overtaken = keeping.shelf.overtakes(@shelf_as_left)

pub fn begin() { @standing = :playing(page.uuid()) }
pub fn give_way() { @standing = :given_way }

// A season that's finished has no bookmark.
pub fn keep(bookmark: Bookmark?) {
  :playing(turn) = @standing else panic("only a page that is playing keeps its season")
  keeping.put(turn, bookmark)
  @shelf_as_left = keeping.shelf
  history.note_turn(if bookmark is none { none } else { @shelf_as_left.turn })
}

// The browser may have dropped this page in mid-season, leaving only its turn in the tab's history.
fn standing_on_load() -> Standing {
  turn = history.recall_turn() else return :waiting
  if keeping.shelf.overtakes_turn(turn) { :given_way } else { :waiting }
}

// Once the welcome screen has been seen, a reload has nothing to tell.
task forget_turn {
  run while @standing is not :playing(_)

  while not Window.is_visible() { await Window.wait_for(["visibilitychange"]) }
  history.note_turn(none)
}
