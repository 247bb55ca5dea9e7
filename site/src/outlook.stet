// How a picture would be received if it sailed as it is, which is the apprentice's opinion.
import ./face { Face, doubts }
import ./ship { Role, Ship }

pub type Outlook = safe | near(Role) | mistaken(Role)

// A lead of fewer doubts than this can be lost in about a dozen touches.
const narrow_lead = 1000

pub fn outlook(ship: Ship, picture: Face) -> Outlook {
  claim (result is :mistaken(_)) == not ship.recognizes_sitter(picture)
  claim if result is :mistaken(role) { role == ship.greeted(picture).role }

  greeted = ship.greeted(picture)
  if greeted.role != :sitter { return :mistaken(greeted.role) }
  rival = ship.passengers[1..].min_by(other => doubts(picture, other.face)) else return :safe
  lead = doubts(picture, rival.face) - doubts(picture, ship.sitter())
  if lead < narrow_lead { :near(rival.role) } else { :safe }
}
