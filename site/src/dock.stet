// The screen on which a passenger can be paid to stay ashore.
import ./game
import ./letter { Letter }
import ./passengers { Card }
import ./scenery { Mooring }

pub view Dock() {
  <div class="dock">
    <section class="quay" aria-labelledby="at-the-dock">
      <div class="pier">
        <Mooring class="mooring" aria-hidden="true"/>
        <h2 id="at-the-dock" class="plaque">"At the dock, bound for {game.people.realm()}"</h2>
        <ul>
          for place, passenger in game.commission.ship.passengers {
            <Card
              commission={game.commission}
              people={game.people}
              place={place}
              passenger={passenger}
            />
          }
        </ul>
      </div>
      <div class="offer">
        <div>
          if game.commission.passion is some(passion) {
            <p class="passion">
              "★ Passion: the {passion.name}, at {game.commission.rate_of(passion)} a touch"
            </p>
          }
        </div>
        <button class="grand" autofocus on.click={game.go_on(:dock)}>"Let them all sail"</button>
      </div>
    </section>
    <Letter commission={game.commission} people={game.people}/>
  </div>
}
