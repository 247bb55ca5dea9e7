// The suitor's doubts about each passenger, which are counted up a feature at a time.
import ./commission { Commission }
import ./face { Feature, doubts, doubts_about }
import ./figure { Bust }
import ./people { People, color }

// Only the first `shown_count` features have been compared.
pub view Tally(commission: Commission, people: People, shown_count: Int, is_decided: Bool) {
  live picture = commission.portrait.face
  live most_doubts =
    commission.ship.passengers.map(other => doubts(@picture, other.face)).max() else 0

  <section class="tally" aria-labelledby="doubts">
    <h2 id="doubts">"Who looks most like the picture?"</h2>
    <ul>
      for passenger in commission.ship.passengers {
        shares = Feature.all.map(it => if Int(it) < shown_count {
          doubts_about(it, @picture, passenger.face)
        } else {
          0
        })
        is_greeted = is_decided and passenger.role == commission.greeted().role
        <li class.greeted={is_greeted} style.--color={color(passenger.role)}>
          <Bust
            class="head"
            aria-hidden="true"
            face={passenger.face}
            costume={people.costume(passenger.role)}
          />
          <span class="name">
            {people.label(passenger.role)} if is_greeted { " ♥" }
          </span>
          <Bar shares={shares} full={@most_doubts}/>
          <b class="doubts">{shares.sum().with_commas()}</b>
        </li>
      }
    </ul>
    <p class="rule">
      "Each gap from the picture is squared, and added up as doubts. The fewest doubts wins."
    </p>
  </section>
}

// `full` is never 0, since somebody aboard always differs from the sitter.
view Bar(shares: List<Int>, full: Int) {
  <span class="bar" aria-hidden="true">
    for feature in Feature.all {
      percent = 100.0 * F64(shares[Int(feature)]) / F64(full)
      <span class="share" style.width="{percent.round_to(2)}%">
        if percent >= 12.0 { {feature.name} }
      </span>
    }
  </span>
}
