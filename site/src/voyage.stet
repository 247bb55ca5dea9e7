// The voyage's clock, and the moment when the ship comes in.
import ./best_purse
import ./face { feature_count }
import ./game
import ./screen
import ./sound

// Each arrival has a voyage of its own, which goes when that screen does.
pub helper voyage() {
  // How many features the suitor has looked at so far, during the voyage's last moments.
  var compared_count = 0
  pub live shown_count = if game.season.stage == :voyage { @compared_count } else { feature_count }

  task sail {
    run while game.season.stage == :voyage

    await sleep(2600ms)
    for count in 1..=feature_count {
      @compared_count = count
      sound.peer(count)
      await sleep(700ms)
    }

    come_in()
  }

  pub fn skip() {
    if not screen.is_settling { come_in() }
  }
}

fn come_in() {
  game.leave(:voyage)

  // A page that has just found itself overtaken was refused that move, and holds no wedding.
  if game.season.stage != :wedding { return }
  sound.wedding(game.commission.is_success())

  // Until the last wedding, a purse may still be spent.
  if game.season.is_last() { best_purse.count(game.season.purse()) }
}
