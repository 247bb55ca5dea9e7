// A game in which a court painter flatters a portrait, but not so much that the wrong person is
// wed.
import ./game
import ./studio { Studio, hold_key }

view Page() {
  <main
    class="dark"
    // Space holds the brush even if a click on the wall has taken the focus from its button.
    on.keydown={if event.key == " " and event.target_is_self { hold_key(event) }}
    on.keyup={game.release(:key(event.key))}
  >
    <Studio/>
  </main>
}
