// The apprentice gives an opinion after each stroke, which is just too late.
import ./commission { Commission }
import ./outlook { Outlook, outlook }
import ./people { People }

pub view Apprentice(commission: Commission, people: People) {
  live opinion = outlook(commission.ship, commission.portrait.dry_face())

  // The last stroke gets no opinion, so that the verdict is left for the quay.
  live is_silent = commission.portrait.is_finished()

  <aside
    class="apprentice"
    class.uneasy={not @is_silent and @opinion is :near(_)}
    class.alarmed={not @is_silent and @opinion is :mistaken(_)}
  >
    <small>"Your apprentice whispers"</small>
    <p role="status">
      if @is_silent {
        "I can’t look, Master."
      } else if commission.portrait.painted_count == 0 {
        "See who else is sailing before you start, Master."
      } else {
        {remark(@opinion, people)}
      }
    </p>
  </aside>
}

fn remark(opinion: Outlook, people: People) -> Text {
  match opinion {
    :safe => "Anyone would still know {people.name(:sitter)}."
    :near(role) => "Careful. It has a look of {people.name(role)}."
    :mistaken(role) => "Master, that’s {people.name(role)}! Is there a ▽ left to save us?"
  }
}
