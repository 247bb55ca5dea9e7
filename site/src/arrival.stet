// The screen on which the ship comes in, and somebody is married.
import ./commission { Commission }
import ./face { Feature }
import ./game
import ./harbor { Harbor }
import ./maestro
import ./painting { Painting }
import ./people { People }
import ./portrait { Portrait }
import ./tally { Tally }
import ./voyage { voyage }
import ./words

pub view Arrival() {
  live is_wedding = game.season.stage == :wedding
  live crossing = voyage()

  <div class="arrival">
    <Harbor commission={game.commission} people={game.people} is_wedding={@is_wedding}/>
    <Tally
      commission={game.commission}
      people={game.people}
      shown_count={@crossing.shown_count}
      is_decided={@is_wedding}
    />
    <section class="verdict">
      <div role="status">
        if @is_wedding {
          <Verdict commission={game.commission} people={game.people}/>
        } else {
          <Suspense shown_count={@crossing.shown_count}/>
        }
      </div>
      if @is_wedding {
        <Rival commission={game.commission} people={game.people}/>
        <button class="grand" autofocus on.click={game.go_on(:wedding)}>
          if game.season.is_last() { "Hang the gallery" } else { "Take the next commission" }
        </button>
      } else {
        <button class="link" autofocus on.click={@crossing.skip()}>"Skip to the wedding"</button>
      }
    </section>
  </div>
}

view Suspense(shown_count: Int) {
  <h2>
    if Feature.all.get(shown_count - 1) is some(feature) {
      "{game.people.suitor_name()} peers at the {feature.name}…"
    } else {
      "Six weeks at sea…"
    }
  </h2>
  <p>"{game.commission.fee().with_commas()} crowns are at stake."</p>
}

view Verdict(commission: Commission, people: People) {
  live spouse = commission.greeted().role

  <h2>"{people.suitor_name()} marries {people.name(@spouse)}!"</h2>
  <p>{words.aftermath(@spouse)}</p>
  if commission.is_success() {
    <p class="payment paid">"You are paid {commission.earnings().with_commas()} crowns."</p>
  } else {
    <p class="payment lost">"You lose your fee of {commission.fee().with_commas()} crowns."</p>
  }
  if commission.ashore is some(role) {
    <p class="reckoning">
      if commission.is_saved_by_bribe() {
        "Money well spent: {people.name(role)} would have been wed."
      } else {
        "Your {commission.bribe_paid()} crowns bought nothing."
      }
    </p>
  }
}

view Rival(commission: Commission, people: People) {
  live his = maestro.paint(commission)

  <div class="rival">
    <Painting
      class="miniature"
      role="img"
      aria-label="The Maestro's portrait"
      face={@his.portrait.face}
      costume={people.costume(:sitter)}
    />
    <p>
      "Your rival, the Maestro, would have sent this, and earned {@his.profit().with_commas()} crowns"
      if @his.ashore is some(role) {
        " after paying {people.name(role)} {@his.bribe_paid()} to stay ashore"
      }
      "."
      if commission.profit() > @his.profit() { " He is not taking it well." }
    </p>
    <table class="touches">
      <thead>
        <tr>
          <th scope="col">"Touches"</th>
          for feature in Feature.all { <th scope="col">{feature.name}</th> }
        </tr>
      </thead>
      <tbody>
        <Touches painter="You" portrait={commission.portrait}/>
        <Touches painter="Maestro" portrait={@his.portrait}/>
      </tbody>
    </table>
  </div>
}

view Touches(painter: Str, portrait: Portrait) {
  <tr>
    <th scope="row">{painter}</th>
    for feature in Feature.all { <td>{portrait.flattery_of(feature)}</td> }
  </tr>
}
