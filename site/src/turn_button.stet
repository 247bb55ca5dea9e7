// A button that begins a turn. If a season is unfinished, a line above says what will become of it.
import ./game
import ./season { commission_count }

pub view TurnButton(carries_on: Bool = false, children: view(), ...button) {
  if game.unfinished is some(season) {
    <p id="kept">
      if carries_on {
        purse = season.purse().with_commas()
        "Commission {season.index + 1} of {commission_count}, with {purse} crowns."
      } else {
        "This replaces your unfinished season."
      }
    </p>
  }
  <button class="grand" aria-describedby={if game.unfinished is none { none } else { "kept" }} ...>
    children()
  </button>
}
