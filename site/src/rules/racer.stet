// A raft with its score, and the moves that can be made on it. The player and the rival have the
// same four, and no others.
import ./course { Island, island_beside }
import ./crew { Crew, NotAboard }
import ./engine { Misfit }
import ./parts { Part }
import ./raft { Raft }
import ./rulebook
import ./sea { Sea }
import ./species { Species }

pub type Move = fit(Part) | pull(Part) | toss(Species) | land(Species)
pub type Unwanted {}

pub data Landing { island: Island, species: Species, points: Int }

pub type Racer { pub readonly raft: Raft, pub readonly landings: List<Landing> = [] }
  // A landing earns what its island offered, and no wish pays twice.
  claim every landing in @landings { landing.island.points_for(landing.species) == landing.points }
  claim every later in 0..@landings.size {
    every earlier in 0..later { @landings[earlier] != @landings[later] }
  }

pub fn Racer.new() -> Racer { Racer { raft: Raft() } }

pub fn Racer.landed_points(self) -> Int { @landings.sum(landing => landing.points) }

pub fn Racer.points_at(self, island: Island) -> Int {
  @landings.filter(landing => landing.island == island).sum(landing => landing.points)
}

pub fn Racer.has_granted(self, island: Island, species: Species) -> Bool {
  @landings.any(landing => landing.island == island and landing.species == species)
}

// The landing that this species could make from where the raft is now.
pub fn Racer.offer_for(self, species: Species) -> Landing? {
  claim (result is not none) == rulebook.is_wanted(species, self)

  island = try island_beside(@raft.distance)
  if @has_granted(island, species) { return none }
  Landing { island, species, points: try island.points_for(species) }
}

pub fn Racer.play(edit self, move: Move) fails Misfit | NotAboard | Unwanted {
  claim succeeds == rulebook.is_legal(move, old self)
  claim if fails { identical(self, old self) } else { rulebook.is_outcome(move, old self, self) }

  // No move brings anyone aboard, or pushes the raft along.
  claim @raft.crew.boarded == old @raft.crew.boarded
  claim identical((@raft.distance, @raft.speed), old (@raft.distance, @raft.speed))

  // Points always cost a passenger.
  claim @landings == old @landings or @raft.crew.draft() < old @raft.crew.draft()

  match move {
    :fit(part) => @raft.crew.fit(part)
    :pull(part) => @raft.crew.pull(part)
    :toss(species) => @raft.crew.discharge(species)
    :land(species) => {
      landing = @offer_for(species) else fail Unwanted {}
      @raft.crew.discharge(species)
      @landings.push(landing)
    }
  }
}

pub fn Racer.board(edit self, species: Species) { @raft.crew.board(species) }
pub fn Racer.advance(edit self, sea: Sea, seconds: F64) { @raft.advance(sea, seconds) }
