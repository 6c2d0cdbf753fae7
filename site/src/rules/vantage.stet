// What can be seen from one raft, and so which wishes it could grant.
import ./course { Course }
import ./racer { Landing, Racer }
import ./species { Species }

pub data Vantage { own: read Racer, course: read Course, seconds: F64 }

// The landing that this species could make from where the raft is now.
pub fn Vantage.offer_for(self, species: Species) -> Landing? {
  island = try @course.island_beside(@own.raft.distance)
  if @own.has_granted(island, species) { return none }
  Landing { island, species, points: try @course.islands[island].points_for(species) }
}
