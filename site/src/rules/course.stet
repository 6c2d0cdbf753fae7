// The islands along the way, and what everything is worth. Distances are in meters.
import ./species { Species }

pub const course_length = 1200.0
pub const landing_reach = 60.0
pub const first_prize = 25

pub table Island | label: Str        | distance: F64 {
  tern           | "Tern Rock"       | 220.0
  palm           | "Two Palms"       | 480.0
  cinder         | "Cinder Cone"     | 740.0
  last_chance    | "Last Chance Cay" | 1000.0
}

pub data Wish { species: Species, points: Int }

fn Wish.new(species: Species, points: Int) -> Wish { Wish { species, points } }

// Each raft may grant each wish once.
pub fn Island.wishes(self) -> List<Wish> {
  match self {
    :tern => [Wish(:barnacles, 2), Wish(:weed, 3), Wish(:scallop, 6)]
    :palm => [Wish(:weed, 3), Wish(:crab, 8), Wish(:turtle, 6)]
    :cinder => [Wish(:barnacles, 3), Wish(:scallop, 6), Wish(:crab, 8)]
    :last_chance => [Wish(:scallop, 6), Wish(:crab, 10), Wish(:turtle, 7)]
  }
}

pub fn Island.points_for(self, species: Species) -> Int? {
  // It pays for every wish that it shows, and for nothing else.
  claim every points: Int {
    (result == some(points)) == @wishes().has(Wish { species, points })
  }

  @wishes().first_where(wish => wish.species == species)?.points
}

pub fn island_beside(distance: F64) -> Island? {
  // An island is beside a raft from 60 meters ahead to 60 astern, and at no other time.
  claim every island: Island {
    (result == some(island)) == (island.distance - 60.0 <= distance <= island.distance + 60.0)
  }

  Island.all.first_where(island => (island.distance - distance).abs() <= landing_reach)
}
