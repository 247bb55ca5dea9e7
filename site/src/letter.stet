// The suitor's letter, which doubles as a record of the work so far.
import ./commission { Commission, retainer }
import ./face { Feature }
import ./figure { Bust }
import ./people { People }
import ./words

pub view Letter(commission: Commission, people: People, current: Feature? = none) {
  live portrait = commission.portrait

  <section class="letter" aria-label="The suitor's letter">
    <header>
      <Bust
        class="cameo"
        aria-hidden="true"
        face={@portrait.ideal}
        costume={people.suitor_costume()}
        mood={:glad}
      />
      <p>
        <small>"A letter from"</small>
        <strong>{people.suitor_name()}</strong>
        <small>"of {people.realm()}"</small>
      </p>
    </header>
    <p class="plea">
      "Send me a portrait of {people.name(:sitter)}. I ask only for what I see in my own mirror:"
    </p>
    <ol>
      for feature in Feature.all {
        is_current = current == feature
        <li class.current={is_current} class.painted={@portrait.is_painted(feature)}>
          <span class="wish">{words.wish(feature, @portrait.ideal.level(feature) > 0)}</span>
          if feature == commission.passion {
            <b class="star" role="img" aria-label="My passion">"★"</b>
          }
          if is_current or @portrait.is_painted(feature) {
            <b class="gain">"+{commission.gain(feature)}"</b>
          }
        </li>
      }
    </ol>
    <p class="terms">
      "I pay {retainer} crowns, and {commission.rate} more for each touch of flattery"
      if commission.passion is some(passion) {
        ", or " <b>"{commission.rate_of(passion)} for my passion, the {passion.name}"</b>
      }
      ". I shall marry whoever on the ship looks most like the picture. If that is the wrong person, I pay nothing."
    </p>
  </section>
}
