// The picture of the quay, where the suitor waits beside the portrait.
import ./commission { Commission }
import ./figure { Figure, Mood }
import ./painting { Framed }
import ./people { People }
import ./scenery { Balustrade, Festivities, Galleon, Sky, Town, Waves }
import ./ship { Role }

pub view Harbor(commission: Commission, people: People, is_wedding: Bool) {
  live spouse: Role? = if is_wedding { commission.greeted().role } else { none }
  live description = if @spouse is some(role) {
    "{people.suitor_name()} greets {people.name(role)} on the quay"
  } else {
    "The ship sails in to {people.realm()}"
  }

  <div class="harbor">
    <svg viewBox="0 0 1200 320" role="img" aria-label={@description}>
      <Sky/>
      <Town/>
      <g class="voyage">
        <g class="roll">
          <Galleon><Deck commission={commission} people={people} spouse={@spouse}/></Galleon>
        </g>
      </g>
      <Waves/>
      <path
        d="M640 60 596 300M670 60 714 300"
        stroke="#6b4226"
        stroke-width="8"
        stroke-linecap="round"
      />
      <g class="picture" transform="translate(655 262) scale(0.56)">
        <Framed face={commission.portrait.face} costume={people.costume(:sitter)}/>
      </g>
      if @spouse is some(role) {
        <g class="spouse alive">
          <g transform="translate(885 288) scale(0.88)">
            <Figure face={commission.greeted().face} costume={people.costume(role)} mood={:glad}/>
          </g>
        </g>
      }
      <g class="alive" transform="translate(1075 288) scale(-0.88 0.88)" style.--blink-delay="2s">
        <Figure
          face={commission.portrait.ideal}
          costume={people.suitor_costume()}
          mood={if is_wedding { :glad } else { :calm }}
        />
      </g>
      <Balustrade/>
      if is_wedding {
        <Festivities/>
        <path class="heart" d="M980 112C936 82 960 50 980 74C1000 50 1024 82 980 112Z"/>
      }
    </svg>
  </div>
}

// Everyone but the spouse watches from the ship.
view Deck(commission: Commission, people: People, spouse: Role?) {
  live mood: Mood = match spouse {
    none => :calm
    some(:sitter) => :glad
    else => :dismayed
  }

  live spacing = 290 / commission.ship.passengers.size

  for place, passenger in commission.ship.passengers {
    if spouse == passenger.role { continue }
    <g class="aboard" transform="translate({145 - @spacing / 2 - place * @spacing} -3) scale(0.34)">
      <Figure face={passenger.face} costume={people.costume(passenger.role)} mood={@mood}/>
    </g>
  }
}
