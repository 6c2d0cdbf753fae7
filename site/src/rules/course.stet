// The islands and the weather along the way, and what everything is worth. Distances are in meters.
import ./sea { Forecast, Spell }
import ./species { Species }

pub const landing_reach = 60.0
pub const first_prize = 25

pub data Wish { species: Species, points: Int }

pub fn Wish.new(species: Species, points: Int) -> Wish { Wish { species, points } }

pub type Scenery = rock | palms | cone | cay

pub data Island { name: Text, scenery: Scenery, distance: F64, wishes: List<Wish> }
  where are_for_different_species(wishes)

fn are_for_different_species(wishes: [Wish]) -> Bool {
  wishes.all(one => wishes.all(other => one == other or one.species != other.species))
}

pub fn Island.new(name: Str, scenery: Scenery, distance: F64, wishes: [Wish]) -> Island {
  Island { name, scenery, distance, wishes }
}

pub fn Island.points_for(self, species: Species) -> Int? {
  // It pays for every wish that it shows, and for nothing else.
  claim every points: Int {
    (result == some(points)) == @wishes.has(Wish { species, points })
  }

  @wishes.first_where(wish => wish.species == species)?.points
}

pub fn Island.is_in_reach(self, distance: F64) -> Bool {
  @distance - landing_reach <= distance <= @distance + landing_reach
}

// Elsewhere, an island is known by its place in `islands`. If the course is contested, a wish goes
// to whoever lands first, and otherwise each raft may grant it once.
pub data Course { length: F64, islands: List<Island>, forecast: Forecast, is_contested: Bool }
  where length > 0.0 and are_apart(islands)

// No raft can have two islands in reach.
fn are_apart(islands: [Island]) -> Bool {
  for later, far in islands {
    for near in islands[..later] {
      if not (near.distance + landing_reach < far.distance - landing_reach) { return false }
    }
  }

  true
}

pub fn Course.island_beside(self, distance: F64) -> Int? {
  // An island is beside a raft from 60 meters ahead to 60 astern, and at no other time.
  claim every at, island in @islands {
    (result == some(at)) == (island.distance - 60.0 <= distance <= island.distance + 60.0)
  }

  claim if result is some(at) { 0 <= at < @islands.size }

  @islands.find_where(island => island.is_in_reach(distance))
}

pub const single_course = Course {
  length: 1200.0,
  islands: [
    Island("Tern Rock", :rock, 220.0, [Wish(:barnacles, 2), Wish(:weed, 3), Wish(:scallop, 6)]),
    Island("Two Palms", :palms, 480.0, [Wish(:weed, 3), Wish(:crab, 8), Wish(:turtle, 6)]),
    Island("Cinder Cone", :cone, 740.0, [Wish(:barnacles, 3), Wish(:scallop, 6), Wish(:crab, 8)]),
    Island("Last Chance Cay", :cay, 1000.0, [Wish(:scallop, 6), Wish(:crab, 10), Wish(:turtle, 7)]),
  ],
  forecast: Forecast { spells: [Spell(:swell, 36.0), Spell(:chop, 36.0)] },
  is_contested: false,
}
