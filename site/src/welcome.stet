// The first screen, on which a sample portrait is improved beyond recognition.
import ./best_purse
import ./face { Face, feature_count }
import ./game
import ./invitation
import ./painting { Painting }
import ./people { People }
import ./portrait { Portrait }
import ./turn_button { TurnButton }

const models = People.of(0, 0)
const truth = Face { brow: 36, eyes: 40, nose: 22, ears: 30, mouth: 58, neck: 26 }
const ideal = Face { brow: 84, eyes: 96, nose: 100, ears: 92, mouth: 14, neck: 96 }

const captions: List<Text> = [
  "Lady Ottoline",
  "Lady Ottoline, on a good day",
  "Lady Ottoline, broadly",
  "Lady Ottoline, allegedly",
  "A relative of some kind",
  "Possibly the cook",
  "Definitely the cook",
]

pub view Welcome() {
  <div class="welcome" class.returning={game.offer == :carry_on or game.has_given_way}>
    <Demonstration/>
    <div class="pitch">
      <h1>"A Flattering Likeness"</h1>
      <p class="lead">
        "You are the court painter, and your portrait is going abroad to arrange a marriage. "
        "It needn’t be accurate. It only has to be recognized."
      </p>
      <ol>
        <li>
          <b>"Hold the button"</b>
          " to shift a feature toward the suitor’s peculiar taste. Every touch raises your fee."
        </li>
        <li><b>"Let go,"</b>" and that feature is fixed for good. There are six to paint."</li>
        <li>
          <b>"Mind who else is sailing."</b>
          " The suitor ignores hats and hair, and weds whichever passenger’s features are closest to the picture."
        </li>
      </ol>
      if game.has_given_way {
        <p class="overtaken" role="alert">"You have played on in another page."</p>
      } else if invitation.is_damaged {
        <p class="damaged" role="alert">
          "That link is damaged, so this is a different season from your friend's."
        </p>
      }
      <Buttons/>
      if best_purse.crowns > 0 {
        <p class="best">"Your best purse is {best_purse.crowns.with_commas()} crowns."</p>
      }
    </div>
  </div>
}

view Buttons() {
  live carries_on = game.offer == :carry_on

  <div class="offer">
    <TurnButton carries_on={@carries_on} autofocus on.click={game.take_up()}>
      if @carries_on { "Carry on" } else { "Take up the brush" }
    </TurnButton>
    if @carries_on {
      <button class="link" on.click={game.start_over()}>"Paint a new season"</button>
    }
  </div>
}

view Demonstration() {
  var portrait = Portrait(truth, ideal)

  task improve {
    if Window.matches_media("(prefers-reduced-motion: reduce)") { return }
    loop {
      for _ in 0..feature_count {
        await sleep(900ms)
        while @portrait.can_flatter() {
          @portrait.touch()
          await sleep(16ms)
        }

        @portrait.move_on()
      }

      await sleep(3s)
      @portrait = Portrait(truth, ideal)
    }
  }

  <figure aria-hidden="true">
    <Painting class="sample" face={@portrait.face} costume={models.costume(:sitter)}/>
    <figcaption class="plaque">{captions[@portrait.painted_count]}</figcaption>
  </figure>
}
