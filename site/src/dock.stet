// The screen on which a passenger can be paid to stay ashore.
import ./commission { Commission }
import ./game
import ./letter { Letter }
import ./passengers { Card }
import ./people { People }
import ./scenery { Mooring }
import ./screen
import ./ship { Role }

pub view Dock() {
  // Whoever is to be paid to stay ashore. It costs nothing until the dock is left.
  var choice: Role? = none

  // So the button never offers a bribe that would be refused.
  tested claim if @choice is some(role) { game.season.can_bribe(role) }

  fn choose(role: Role) {
    if screen.is_settling or not game.season.can_bribe(role) { return }
    @choice = if @choice == role { none } else { some(role) }
  }

  <div class="dock">
    <section class="quay" aria-labelledby="at-the-dock">
      <div class="pier">
        <Mooring class="mooring" aria-hidden="true"/>
        <h2 id="at-the-dock" class="plaque">"At the dock, bound for {game.people.realm()}"</h2>
        <ul>
          for place, passenger in game.commission.ship.passengers {
            <Card
              commission={game.commission}
              people={game.people}
              place={place}
              passenger={passenger}
            >
              if passenger.role != :sitter {
                <Choice
                  role={passenger.role}
                  is_chosen={@choice == passenger.role}
                  on.choose={choose(passenger.role)}
                />
              }
            </Card>
          }
        </ul>
      </div>
      <div class="offer">
        <Terms commission={game.commission} people={game.people}/>
        <button class="grand" autofocus on.click={leave(@choice)}>
          if @choice is some(role) {
            "Pay {game.people.name(role)} {game.commission.price()} crowns"
          } else {
            "Let them all sail"
          }
        </button>
      </div>
    </section>
    <Letter commission={game.commission} people={game.people}/>
  </div>
}

fn leave(choice: Role?) {
  if screen.is_settling { return }
  if choice is some(role) { game.bribe(role) } else { game.leave(:dock) }
}

// Its styles stretch this over the whole of the passenger's card.
view Choice(role: Role, is_chosen: Bool, on.choose) {
  <button
    class="plain choice"
    aria-label="Choose {game.people.name(role)}"
    aria-pressed={is_chosen}
    disabled={not game.season.can_bribe(role)}
    on.click={on.choose()}
  >
    if is_chosen { "Ashore" } else if game.season.can_bribe(role) { "Choose" } else { "Sails" }
  </button>
}

view Terms(commission: Commission, people: People) {
  <div>
    if commission.passion is some(passion) {
      <p class="passion">
        "★ Passion: the {passion.name}, at {commission.rate_of(passion)} a touch"
      </p>
    }
    <p class="price">
      if game.season.can_afford_bribe() {
        "For {commission.price()} crowns, one passenger will stay ashore."
      } else {
        "A bribe costs {commission.price()} crowns, and you have {game.season.purse()}."
      }
    </p>
    for passenger in commission.ship.passengers {
      if commission.is_incorruptible(passenger.role) {
        <p class="refusal">"{people.label(passenger.role)} won't be bought."</p>
      }
    }
  </div>
}
