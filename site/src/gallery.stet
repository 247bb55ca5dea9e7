// The last screen, on which the season's portraits hang beside whoever was married.
import ./best_purse
import ./commission { Commission }
import ./figure { Bust }
import ./game
import ./honors { honor_for }
import ./invitation
import ./maestro
import ./painting { Painting }
import ./people { People }
import ./turn_button { TurnButton }

pub view Gallery() {
  live purse = game.season.purse()
  live maestro_purse = game.season.commissions.sum(work => maestro.paint(work).profit())
  live honor = honor_for(@purse, @maestro_purse)

  <div class="gallery">
    <hgroup>
      <p>"The court has named you"</p>
      <h2 tabindex="-1" autofocus>{@honor.title}</h2>
      <p>{@honor.remark}</p>
    </hgroup>
    <ol>
      for index, work in game.season.commissions key index {
        <Exhibit commission={work} people={People.of(game.season.seed, index)}/>
      }
    </ol>
    <dl>
      <div><dt>"Your purse"</dt><dd>{@purse.with_commas()}</dd></div>
      <div><dt>"The Maestro’s"</dt><dd>{@maestro_purse.with_commas()}</dd></div>
      <div><dt>"Your best"</dt><dd>{max(@purse, best_purse.crowns).with_commas()}</dd></div>
    </dl>
    <footer>
      <TurnButton on.click={game.start_over()}>"Paint a new season"</TurnButton>
      <Challenge/>
    </footer>
  </div>
}

view Exhibit(commission: Commission, people: People) {
  live spouse = commission.greeted()

  <li class.blunder={not commission.is_success()}>
    <Painting
      class="work"
      role="img"
      aria-label="The portrait of {people.name(:sitter)}"
      face={commission.portrait.face}
      costume={people.costume(:sitter)}
    />
    <p class="plaque">{people.label(:sitter)}</p>
    <div class="outcome">
      <Bust
        class="spouse"
        aria-hidden="true"
        face={@spouse.face}
        costume={people.costume(@spouse.role)}
        mood={:glad}
      />
      <p>
        <span>
          if commission.is_success() {
            "Happily wed"
          } else {
            "{people.label(@spouse.role)} was wed"
          }
        </span>
        <b>"{commission.earnings().with_commas()} crowns"</b>
      </p>
    </div>
    if commission.ashore is some(role) {
      <p class="bribe">"Paid {people.name(role)} " <b>"−{commission.bribe_paid()} crowns"</b></p>
    }
  </li>
}

view Challenge() {
  var notice = ""

  fn copy_link() {
    link = invitation.link_to(game.season.seed)
    @notice = if await Clipboard.write(link) {
      "The link is copied. It has these same five commissions."
    } else {
      "Send your friend this link: {link}"
    }
  }

  <button class="link" on.click={await copy_link()}>"Challenge a friend"</button>
  <p class="notice" role="status">{@notice}</p>
}
