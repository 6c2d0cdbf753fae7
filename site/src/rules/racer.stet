// A raft with its score, and the moves that can be made on it. The player and the rival have the
// same four, and no others.
import json { Json }
import ./crew { Crew, NotAboard }
import ./engine { Misfit }
import ./parts { Part }
import ./raft { Raft }
import ./rulebook
import ./sea { Sea }
import ./species { Species }

pub type Move = fit(Part) | pull(Part) | toss(Species) | land(Species)
pub type Unwanted {}

// `seconds` is what the clock read.
pub data Landing is Json { island: Int, species: Species, points: Int, seconds: F64 }

pub type Racer { pub readonly raft: Raft, pub readonly landings: List<Landing> = [] }

pub fn Racer.new(take crew: Crew) -> Racer { Racer { raft: Raft(crew) } }

pub fn Racer.landed_points(self) -> Int { @landings.sum(landing => landing.points) }

pub fn Racer.points_at(self, island: Int) -> Int {
  @landings.filter(landing => landing.island == island).sum(landing => landing.points)
}

pub fn Racer.has_granted(self, island: Int, species: Species) -> Bool {
  @landings.any(landing => landing.island == island and landing.species == species)
}

// `offer` is the landing that's open to the creature in this move, if there is one.
pub fn Racer.play(edit self, move: Move, offer: Landing?) fails Misfit | NotAboard | Unwanted {
  require if offer is some(landing) { move == :land(landing.species) }

  claim succeeds
    == (rulebook.is_possible(move, old @raft.crew) and (move is not :land(_) or offer is not none))
  claim if fails { identical(self, old self) } else { rulebook.is_outcome(move, old self, self) }
  claim if succeeds and move is :land(_) { identical(@landings.last(), offer) }

  // No move brings anyone aboard, or pushes the raft along.
  claim @raft.crew.boarded == old @raft.crew.boarded
  claim identical((@raft.distance, @raft.speed), old (@raft.distance, @raft.speed))

  // Points always cost a passenger.
  claim identical(@landings, old @landings) or @raft.crew.draft() < old @raft.crew.draft()

  match move {
    :fit(part) => @raft.crew.fit(part)
    :pull(part) => @raft.crew.pull(part)
    :toss(species) => @raft.crew.discharge(species)
    :land(species) => {
      landing = offer else fail Unwanted {}
      @raft.crew.discharge(species)
      @landings.push(landing)
    }
  }
}

pub fn Racer.board(edit self, species: Species) { @raft.crew.board(species) }
pub fn Racer.advance(edit self, sea: Sea, seconds: F64) { @raft.advance(sea, seconds) }
