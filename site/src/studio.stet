// The screen on which a portrait is painted.
import browser
import ./apprentice { Apprentice }
import ./brush
import ./face { Feature }
import ./figure { place_of }
import ./game
import ./gauge { Gauge }
import ./letter { Letter }
import ./painting { Painting }
import ./passengers { Passengers }
import ./pins { pin_row_count }
import ./words

pub view Studio() {
  <div class="studio" style.--pin-rows={pin_row_count(game.commission)}>
    <div class="desk">
      <Letter
        commission={game.commission}
        people={game.people}
        current={game.commission.portrait.current()}
      />
      <Apprentice commission={game.commission} people={game.people}/>
    </div>
    <section class="easel" aria-label="The easel">
      <Canvas/>
      <div class="controls">
        if game.commission.portrait.current() is some(feature) {
          <p class="request">
            "{game.people.suitor_name()} asks for: "
            <i>{words.wish(feature, game.commission.portrait.ideal.level(feature) > 0)}</i>
          </p>
          <Gauge commission={game.commission} feature={feature}/>
          <BrushButton feature={feature}/>
        } else {
          <p class="done">"The paint is dry, and the tide won’t wait."</p>
          <button class="grand" autofocus on.click={game.go_on(:studio)}>
            "Send it to {game.people.realm()}"
          </button>
        }
      </div>
    </section>
    <Passengers commission={game.commission} people={game.people}/>
  </div>
}

view Canvas() {
  live portrait = game.commission.portrait

  <figure>
    if game.commission.passion is some(passion) {
      <p class="passion">"★ Passion: the {passion.name}"</p>
    }
    <Painting
      class="canvas"
      role="img"
      aria-label="The portrait of {game.people.name(:sitter)}"
      face={@portrait.face}
      costume={game.people.costume(:sitter)}
    >
      if @portrait.current() is some(feature) {
        (x, y) = place_of(feature, @portrait.face)
        <g
          class="brush"
          class.busy={brush.grip is not none and @portrait.can_flatter()}
          style.translate="{x}px {y}px"
        >
          <Paintbrush/>
        </g>
      }
    </Painting>
    <figcaption class="plaque">"Fee: {game.commission.fee().with_commas()} crowns"</figcaption>
  </figure>
}

// The origin is the brush's tip.
view Paintbrush() {
  <g class="wrist" stroke="#3a2418" stroke-width="1.5" stroke-linejoin="round">
    <path d="M30-4 118-2Q122 0 118 2L30 4Z" fill="#8a4a22"/>
    <path d="M19-4H33V4H19Z" fill="#cfd2cf"/>
    <path d="M0 0Q10-9 19-4V4Q10 8 0 0Z" fill="#e88f78"/>
  </g>
}

view BrushButton(feature: Feature) {
  // The click that a browser adds comes straight after a pointerup, or after the mouseup that a
  // phone may send later. A click's count is no guide, since software may give any.
  action expect_added_click() {
    restart if running

    await sleep(50ms)
  }

  <button
    id="brush"
    class="grand"
    class.held={brush.grip is not none}
    autofocus
    on.pointerdown={if event.button == 0 { brush.press(:pointer(event.id)) }}
    // With a handler for moves, the button hears the release even if the pointer has slid off it.
    on.pointermove={if has_let_go(event) { brush.release(:pointer(event.id)) }}
    on.pointerup={
      brush.release(:pointer(event.id))
      if event.button == 0 { expect_added_click() }
    }
    on.pointercancel={brush.release(:pointer(event.id))}
    on.contextmenu.prevent={}
    on.keydown={if event.key is " " | "Enter" { brush.press_key(event) }}
    // A browser may add a click as Space comes up.
    on.keyup={if event.code == "Space" { event.prevent_default() }}
    on.mouseup={if event.button == 0 { expect_added_click() }}
    on.click={if expect_added_click.running { expect_added_click.stop() } else { brush.toggle() }}
  >
    if brush.grip is none {
      "Hold to flatter the {feature.name}"
    } else if game.commission.portrait.can_flatter() {
      "Let go to keep the {feature.name}"
    } else {
      "Perfection! Now let go"
    }
  </button>
  <p class="hint">
    <span class="keys">"Or hold Space. "</span>
    "A quick tap leaves a feature as it is."
  </p>
}

// While another of a mouse's buttons is down, the main one's release is reported only as a move.
fn has_let_go(move: PointerEvent) -> Bool {
  if move.touch { return false }
  mouse = browser.event_of(move.handle)?.as<MouseEvent>() else panic("a move is a mouse event")
  (mouse.buttons & 1) == 0
}
