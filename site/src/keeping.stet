// Reads and writes the shelf, which is in the browser's storage.
import json
import storage
import ./bookmark { Bookmark }
import ./shelf { Shelf }

// These slots are only read. One that was set would hold on to a value that didn't fit, and no
// longer say what a reload or another page will find.
live bookmark_slot = storage.slot<Bookmark?>("season", none)
live turn_slot = storage.slot<Text?>("turn", none)

pub live shelf = Shelf { turn: @turn_slot.value, bookmark: @bookmark_slot.value }

// A page that is frozen, or is waiting behind the Back button, doesn't hear what others keep.
pub fn look_again() {
  @bookmark_slot.read_again()
  @turn_slot.read_again()
}

pub fn wait_for_return() {
  await Window.wait_for(["pageshow", "visibilitychange", "focus"])
}

task catch_up_on_return {
  loop {
    await wait_for_return()
    look_again()
  }
}

// Nothing is said of what doesn't fit. Having no bookmark removes the last, which needs no room.
pub fn put(turn: Str, bookmark: Bookmark?) {
  if @turn_slot.value != turn { _ = Storage.set(:local, "turn", json.encode(turn)) }
  _ = Storage.set(:local, "season", bookmark.map(it => json.encode(it)))
  look_again()
}
