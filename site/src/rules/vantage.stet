// What can be seen from one raft, and so which wishes it could grant.
import ./course { Course }
import ./racer { Landing, Racer }
import ./species { Species }

pub data Vantage { own: read Racer, other: read Racer, course: read Course, seconds: F64 }

pub type Refusal = too_early | gone_by | unwished | granted | beaten

// The landing that this species could make on that island, from where the raft is now.
pub fn Vantage.landing_on(self, island: Int, species: Species) -> Landing fails Refusal {
  (shore, distance) = (@course.islands[island], @own.raft.distance)
  points = shore.points_for(species) else fail Refusal.unwished
  if @own.has_granted(island, species) { fail Refusal.granted }
  if @is_beaten_to(island, species) { fail Refusal.beaten }
  if not shore.is_in_reach(distance) {
    fail if distance < shore.distance { Refusal.too_early } else { Refusal.gone_by }
  }

  Landing { island, species, points, seconds: @seconds }
}

// A landing at this very instant doesn't count, so it never matters whose move is handled first.
fn Vantage.is_beaten_to(self, island: Int, species: Species) -> Bool {
  @course.is_contested
    and @other.landings.any(
      made => made.island == island and made.species == species and made.seconds != @seconds
    )
}

// The landing that this species could make on whichever island is in reach.
pub fn Vantage.offer_for(self, species: Species) -> Landing? {
  island = try @course.island_beside(@own.raft.distance)
  @landing_on(island, species) catch _ { return none }
}

// Whether an island that's still ahead has a wish for this species, which the other hasn't taken.
pub fn Vantage.is_wished_for_ahead(self, species: Species) -> Bool {
  for at, island in @course.islands {
    is_open = island.points_for(species) is not none and not @is_beaten_to(at, species)
    if is_open and island.distance > @own.raft.distance { return true }
  }

  false
}
