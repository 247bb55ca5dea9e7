// What the browser keeps for all of the game's pages, and which of them may go on playing.
import ./bookmark { Bookmark }

// Each press that takes up a season begins a turn, with a name of its own. That outlasts the
// season, so a season that was finished can be told from one that was never kept.
pub data Shelf { turn: Text? = none, bookmark: Bookmark? = none }

// Whether another page has played since this one left the shelf as `left`.
pub fn Shelf.overtakes(self, left: Shelf) -> Bool {
  // A page stops once another has begun a turn, even if that has made no move.
  claim if @turn is not none and @turn != left.turn { result }

  // One that plays on can write over no season but the one that it left.
  claim result or @bookmark is none or @bookmark == left.bookmark

  // Nor can it bring back a season that has gone, unless the browser has lost its turn too.
  claim result or @bookmark == left.bookmark or (left.turn is not none and @turn is none)

  // Nothing stops a page that is alone, or whose browser keeps nothing.
  claim if self == left { not result }

  was_cleared = left.turn is not none and self == Shelf {}
  self != left and not was_cleared
}

// The same, for a page that remembers only its turn, and so can't compare bookmarks.
pub fn Shelf.overtakes_turn(self, turn: Str) -> Bool {
  claim result == (@turn is not none and @turn != turn)

  Shelf { turn: @turn }.overtakes(Shelf { turn })
}
