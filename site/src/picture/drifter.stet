// The next passenger, which rides in on the waves and scrambles aboard.
import ../rules/point { Point }
import ../rules/sea { Sea }
import ../rules/species { Species }
import ./anatomy { perch_of }
import ./creatures { Creature }
import ./deck { Deck }
import ./shapes { moved_to }

const leap_seconds = 0.7
const leap_from = -365.0
const drift_speed = 75.0

fn position(species: Species, seconds_away: F64, sea: Sea, deck: Deck) -> Point {
  x = leap_from - drift_speed * max(seconds_away - leap_seconds, 0.0)
  afloat = Point { x, y: sea.surface(x) - 8.0 }
  leapt = max(1.0 - seconds_away / leap_seconds, 0.0)
  arc = Point { y: -600.0 * leapt * (1.0 - leapt) }
  afloat + (deck.locate(perch_of(species)) - afloat) * leapt + arc
}

pub view Drifter(species: Species, seconds_away: F64, sea: Sea, deck: Deck) {
  <g
    class="drifter"
    data-species={species.name}
    transform={moved_to(position(species, seconds_away, sea, deck))}
    opacity={(6.0 - seconds_away).clamp(0.0, 1.0)}
  >
    <Creature species={species}/>
  </g>
}
