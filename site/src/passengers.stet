// Everyone who will sail with the portrait, and how each differs from the sitter.
import ./commission { Commission }
import ./face { Feature }
import ./figure { Bust }
import ./marks { Quirk, quirks }
import ./people { People, color }
import ./ship { Passenger }
import ./words

pub view Passengers(commission: Commission, people: People) {
  <section class="passengers" aria-labelledby="aboard">
    <header>
      <h2 id="aboard">"Sailing with the portrait"</h2>
      if commission.ashore is some(role) {
        <p class="ashore">"{people.label(role)} stays ashore."</p>
      }
    </header>
    <ul class="crowd-{commission.ship.passengers.size}">
      for place, passenger in commission.ship.passengers {
        <Card
          commission={commission}
          people={people}
          place={place}
          passenger={passenger}
          current={commission.portrait.current()}
        />
      }
    </ul>
    <p class="legend">
      <span>
        <b class="threat">"▲"</b>" Every touch of this helps their chances, even past their pin."
      </span>
      <span><b class="refuge">"▽"</b>" Every touch of this hurts their chances."</span>
    </p>
  </section>
}

// The marks for the current feature stand out, and the children go below the marks.
pub view Card(
  commission: Commission,
  people: People,
  place: Int,
  passenger: Passenger,
  current: Feature? = none,
  children: view() = view() {},
) {
  <li
    class="passenger alive"
    style.--color={color(passenger.role)}
    style.--blink-delay="{place * 830}ms"
  >
    <Bust aria-hidden="true" face={passenger.face} costume={people.costume(passenger.role)}/>
    <h3>
      <span class="roomy">{people.label(passenger.role)}</span>
      <span class="tight">{passenger.role.name}</span>
    </h3>
    <p>
      if passenger.role == :sitter { <span class="quirk roomy">"your sitter"</span> }
      for quirk in quirks(commission.ship, commission.portrait.ideal, passenger) {
        <QuirkLine quirk={quirk} current={current}/>
      }
    </p>
    children()
  </li>
}

view QuirkLine(quirk: Quirk, current: Feature?) {
  <span class="quirk" class.current={current == quirk.feature}>
    if quirk.is_threat { <b class="threat">"▲ "</b> } else { <b class="refuge">"▽ "</b> }
    <span class="roomy">"{words.comparison(quirk.feature, quirk.is_large)} "</span>
    {quirk.feature.name}
  </span>
}
