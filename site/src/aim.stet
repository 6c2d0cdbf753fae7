// What a pointer means. Everything is moving, so it goes by what's nearest and forgives a miss.
import ./picture/anatomy { distance_to_part, perch_of }
import ./picture/camera { Camera, eddy_radii }
import ./picture/deck { Deck }
import ./rules/course { Island }
import ./rules/engine { Engine }
import ./rules/parts { Part, places_for }
import ./rules/point { Point }
import ./rules/raft { Raft }
import ./rules/species { Species }

const grab_slack = 16.0
const drop_slack = 58.0
const eddy_reach = eddy_radii.x + 6.0
const island_reach = 165.0

// This one is in the window's pixels, since it's the hand that's steady and not the raft.
const return_slack = 10.0

// A passenger in the hand, the job that it was taken from, and the pixel where a pointer took it.
pub data Held { species: Species, origin: Part? = none, taken_at: Point? = none }

pub type Target = place(Part) | driftwood | overboard | ashore(island: Int)

// Its old place, if it would be put straight back from this pixel.
pub fn Held.return_from(self, pixel: Point) -> Target? {
  if pixel.distance_to(try @taken_at) > return_slack { return none }
  if @origin is some(part) { :place(part) } else { :driftwood }
}

fn nearest<T: Copy>(choices: [(T, F64)], within: F64) -> T? {
  (choice, distance) = try choices.min_by(((_, gap)) => gap)
  if distance <= within { choice } else { none }
}

pub fn passenger_near(aboard: Point, raft: Raft) -> Held? {
  idle =
    raft.crew.idle.map(species => (Held { species }, aboard.distance_to(perch_of(species)) - 32.0))
  working = raft.crew.engine.parts.map(
    part => (Held { species: part.species(), origin: part }, distance_to_part(aboard, part, raft))
  )
  nearest(idle + working, grab_slack)
}

// Whether a part would be moving, if it were put in a place.
pub table Outlook | label: Str {
  moving          | "moving"
  still           | "still"
  jamming         | "would jam"
}

pub data Opening { key place: Part, outlook: Outlook }

pub fn openings_for(species: Species, engine: Engine) -> List<Opening> {
  free = places_for(species).filter(place => not engine.parts.has(place))
  free.map(place => Opening { place, outlook: outlook_of(place, engine) })
}

fn outlook_of(place: Part, engine: Engine) -> Outlook {
  fitted = engine.plus(place) else return :jamming
  stone = match place {
    :barnacles(under) | :scallop(under) => under
    :weed(pair) | :crab(pair) => pair.west
  }

  if fitted.moves(stone) { :moving } else { :still }
}

// `distance` is how far the raft has sailed.
pub fn target_near(
  point: Point,
  camera: Camera,
  deck: Deck,
  openings: [Opening],
  islands: [Island],
  distance: F64,
) -> Target {
  if point.distance_to(camera.eddy_at()) < eddy_reach { return :overboard }
  if opening_near(deck.aboard(point), openings) is some(place) { return :place(place) }
  if island_under(point, camera, islands, distance) is some(island) {
    :ashore(island)
  } else {
    :driftwood
  }
}

fn opening_near(aboard: Point, openings: [Opening]) -> Part? {
  nearest(openings.map(it => (it.place, aboard.distance_to(it.place.position()))), drop_slack)
}

// An island that's out of reach counts too, so that a late drop is refused and not just let fall.
fn island_under(point: Point, camera: Camera, islands: [Island], distance: F64) -> Int? {
  scale = camera.land_scale()
  islands.find_where(island => {
    shore = camera.land_at(island.distance - distance)
    point.distance_to(shore - Point { y: 70.0 * scale }) < island_reach * scale
  })
}
