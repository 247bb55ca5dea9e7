// The turn that was being played at this place in the tab's history. A browser may drop a page that
// is behind the Back button or in a forgotten tab, and load it afresh when it's returned to.
import browser

pub fn recall_turn() -> Text? { Storage.get(:session, try key()) }

pub fn note_turn(turn: Text?) {
  if key() is some(key) { _ = Storage.set(:session, key, turn) }
}

// The router overwrites `history.state`, so the turn can't go there.
fn key() -> Text? {
  if not window.supports("navigation") { return none }
  "turn at {(try window.navigation.current_entry).key}"
}
