// The Maestro is the painter to beat. He looks for a bold portrait that is still recognized, though
// he doesn't always find the boldest.
import ./commission { Commission, follows, has_same_terms, is_unbegun, retainer }
import ./face { Face, Feature, feature_count }
import ./ship { Ship }

// His sketches take each feature none, half or all of the way.
const sketch_steps = 2

// The same commission, as the Maestro would have carried it out. He can always afford a bribe.
pub fn paint(commission: Commission) -> Commission {
  claim result.is_success() and has_same_terms(result, commission)

  // The gallery divides by what he earns.
  claim result.profit() >= retainer

  ideal = commission.portrait.ideal
  best_bargain(Commission(commission.dealt, ideal, commission.rate, passion: commission.passion))
}

// What the player has painted or paid never changes what he does.
pub proof fn ignores_the_player(one: Commission, other: Commission) {
  require has_same_terms(one, other)
  claim paint(one) == paint(other)
}

// He paints once with everyone aboard, and once without each passenger who can be bought.
fn best_bargain(fresh: Commission) -> Commission {
  proved require is_unbegun(fresh) and fresh.ashore is none
  claim result.is_success() and has_same_terms(result, fresh) and result.profit() >= retainer

  // He bribes only if that leaves him strictly better off.
  claim result == best_portrait(fresh) or result.profit() > best_portrait(fresh).profit()

  var best = best_portrait(fresh)
  for passenger in fresh.ship.passengers {
    if not fresh.can_buy(passenger.role) { continue }
    var bought = fresh
    bought.bribe(passenger.role)
    attempt = best_portrait(bought)
    if attempt.profit() > best.profit() { best = attempt }
  }

  best
}

fn best_portrait(fresh: Commission) -> Commission {
  proved require is_unbegun(fresh)
  claim result.is_success() and follows(fresh, result)

  var best = fresh
  for sketch in best_sketches(fresh) {
    attempt = copy_sketch(fresh, embolden(sketch, fresh.ship, fresh.portrait.ideal))
    if attempt.is_success() and attempt.fee() > best.fee() { best = attempt }
  }

  best
}

fn copy_sketch(fresh: Commission, sketch: Face) -> Commission {
  claim follows(fresh, result)

  var work = fresh
  for feature in Feature.all {
    for _ in 0..(sketch.level(feature) - fresh.portrait.truth.level(feature)).abs() { work.touch() }
    work.move_on()
  }

  work
}

// The few best-paid sketches in which the sitter is recognized.
fn best_sketches(fresh: Commission) -> List<Face> {
  (truth, ideal) = (fresh.portrait.truth, fresh.portrait.ideal)
  var sketches = List<(Int, Face)>()
  for number in 0..(sketch_steps + 1).pow(feature_count) {
    var sketch = truth, digits = number, gain = 0
    for feature in Feature.all {
      room = ideal.level(feature) - truth.level(feature)
      shift = room * (digits % (sketch_steps + 1)) / sketch_steps
      sketch.set(feature, truth.level(feature) + shift)
      gain += fresh.rate_of(feature) * shift.abs()
      digits /= sketch_steps + 1
    }

    if fresh.ship.recognizes_sitter(sketch) { sketches.push((gain, sketch)) }
  }

  sketches.sort_by(((gain, _)) => -gain)
  sketches.truncate(6)
  sketches.map(((_, sketch)) => sketch)
}

// Adds touches, wherever one is safe, until none is.
fn embolden(sketch: Face, ship: Ship, ideal: Face) -> Face {
  var boldest = sketch
  loop {
    before = boldest
    for feature in Feature.all {
      level = boldest.level(feature)
      var bolder = boldest
      bolder.set(feature, level + (ideal.level(feature) - level).clamp(-1, 1))
      if ship.recognizes_sitter(bolder) { boldest = bolder }
    }

    if boldest == before { return boldest }
  }
}
