// The screen on which a passenger can be paid to stay ashore.
import ./commission { Commission }
import ./game
import ./letter { Letter }
import ./passengers { Card }
import ./people { People }
import ./scenery { Mooring }
import ./ship { Role }

pub view Dock() {
  <div class="dock">
    <section class="quay" aria-labelledby="at-the-dock">
      <div class="pier">
        <Mooring class="mooring" aria-hidden="true"/>
        <h2 id="at-the-dock" class="plaque">"At the dock, bound for {game.people.realm()}"</h2>
        <ul>
          for place, passenger in game.commission.ship.passengers {
            <Card
              commission={game.commission}
              people={game.people}
              place={place}
              passenger={passenger}
            >
              if passenger.role != :sitter { <Choice role={passenger.role}/> }
            </Card>
          }
        </ul>
      </div>
      <div class="offer">
        <Terms commission={game.commission} people={game.people}/>
        <button class="grand" autofocus on.click={game.leave_dock()}>
          if game.choice is some(role) {
            "Pay {game.people.name(role)} {game.commission.price()} crowns"
          } else {
            "Let them all sail"
          }
        </button>
      </div>
    </section>
    <Letter commission={game.commission} people={game.people}/>
  </div>
}

// Its styles stretch this over the whole of the passenger's card.
view Choice(role: Role) {
  <button
    class="plain choice"
    aria-label="Choose {game.people.name(role)}"
    aria-pressed={game.choice == role}
    disabled={not game.season.can_bribe(role)}
    on.click={game.choose(role)}
  >
    if game.choice == role {
      "Ashore"
    } else if game.season.can_bribe(role) {
      "Choose"
    } else {
      "Sails"
    }
  </button>
}

view Terms(commission: Commission, people: People) {
  <div>
    if commission.passion is some(passion) {
      <p class="passion">
        "★ Passion: the {passion.name}, at {commission.rate_of(passion)} a touch"
      </p>
    }
    <p class="price">
      if game.season.can_afford_bribe() {
        "For {commission.price()} crowns, one passenger will stay ashore."
      } else {
        "A bribe costs {commission.price()} crowns, and you have {game.season.purse()}."
      }
    </p>
    for passenger in commission.ship.passengers {
      if commission.is_incorruptible(passenger.role) {
        <p class="refusal">"{people.label(passenger.role)} won't be bought."</p>
      }
    }
  </div>
}
