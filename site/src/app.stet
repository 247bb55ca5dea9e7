// A game in which a court painter flatters a portrait, but not so much that the wrong person is
// wed.
import browser
import icons { Icon }
import site
import ./arrival { Arrival }
import ./bookmark { Bookmark }
import ./brush
import ./commission { Commission }
import ./dock { Dock }
import ./gallery { Gallery }
import ./game
import ./keeping
import ./keys
import ./maestro
import ./season { Season, commission_count }
import ./sound
import ./studio { Studio }
import ./turn
import ./watchman { Watchman }
import ./welcome { Welcome }

const config = site.Config { base: "./" }

// No handler, even one that's added later, paints or moves on except as part of a stroke, or to
// replay a bookmark on a season that is dealt afresh.
claim never uses Season.touch except [brush.flatter, Bookmark.replay]
claim never uses Season.move_on except [brush.end_stroke, Bookmark.replay]

// Nor does any go around those. The Maestro paints only a copy.
claim never uses Commission.touch except [brush.flatter, Bookmark.replay, maestro.paint]
claim never uses Commission.move_on except [brush.end_stroke, Bookmark.replay, maestro.paint]

// Only the dock's button pays anyone, apart from a replay. The Maestro pays only in a copy.
claim never uses Season.bribe except [dock.leave, Bookmark.replay]
claim never uses Commission.bribe except [dock.leave, Bookmark.replay, maestro.paint]

// A season is kept only as a turn begins, or by a move that first asks whether it's been overtaken.
claim never uses keeping.put except [game.begin_turn, game.play]

// A turn begins and ends only along with the season that's played in it.
claim never uses turn.begin except [game.take_up, game.start_over]
claim never uses turn.give_way except [game.give_way]

view Page() {
  <main class="dark" on.keydown={hear_key_down(event)} on.keyup={hear_key_up(event)}>
    if game.has_begun {
      <Masthead/>
      <Watchman season={game.season}/>
    }
    match game.season.stage {
      :dock => <Dock/>
      :studio if not game.has_begun => <Welcome/>
      :studio => <Studio/>
      :voyage | :wedding => <Arrival/>
      :gallery => <Gallery/>
    }
  </main>
}

fn hear_key_down(event: KeyEvent) {
  keys.hear_down(event)

  // Space holds the brush even if a click on the wall has taken the focus from its button.
  if event.key == " " and event.target_is_self and game.is_in_studio { brush.press_key(event) }
}

fn hear_key_up(event: KeyEvent) {
  keys.hear_up(event)
  brush.release(:key(event.code))
}

view Masthead() {
  // On a small screen, the page may have been scrolled to reach the last screen's button.
  task start_at_top {
    restart on game.season.stage

    // After a reload, the router goes on restoring the old scroll until it hears from the player,
    // and it doesn't count a bare click.
    _ = await window.dispatch_event(browser.Event("wheel"))
    await next_draw()
    Window.scroll_to("top")
  }

  <header id="top">
    <h1>"A Flattering Likeness"</h1>
    <p class="progress">"Commission {game.season.index + 1} of {commission_count}"</p>
    <p class="purse">"Purse: " <b>{game.season.purse().with_commas()}</b></p>
    <SoundSwitch/>
  </header>
}

view SoundSwitch() {
  <button
    class="ghost icon"
    aria-label="Sound"
    aria-pressed={sound.is_on.value}
    on.click={
      sound.toggle()

      // After a click with the pointer, Space should still paint, and not switch the sound again.
      if event.click_count > 0 and game.can_paint { Window.focus("brush") }
    }
  >
    <Icon name={if sound.is_on.value { icons.volume_2 } else { icons.volume_x }}/>
  </button>
}
