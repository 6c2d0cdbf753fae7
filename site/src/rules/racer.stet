// A raft with its score, and the moves that can be made on it. The player and the rival have the
// same five, and no others.
import json { Json }
import ./crew { Crew, NotAboard }
import ./engine { Misfit }
import ./parts { Part }
import ./raft { Raft }
import ./rulebook
import ./sea { Sea }
import ./species { Species }

pub const eddy_seconds = 5.0

pub type Move = fit(Part) | pull(Part) | toss(Species) | fish_out | land(Species)
pub type Unwanted {}
pub type EmptyEddy {}

// `seconds` is what the clock read.
pub data Landing is Json { island: Int, species: Species, points: Int, seconds: F64 }

pub data Throw { species: Species, seconds: F64 }

pub type Racer {
  pub readonly raft: Raft,
  pub readonly landings: List<Landing> = [],
  // This is none again once it has been taken back.
  pub readonly last_throw: Throw? = none,
}
  // Whoever is ashore or in the eddy isn't aboard as well.
  claim every species: Species {
    @landings.count(landing => landing.species == species)
        + (if @last_throw is some(throw) and throw.species == species { 1 } else { 0 })
      <= @raft.crew.departed.count(one => one == species)
        - @raft.crew.rescued.count(one => one == species)
  }

pub fn Racer.new(take crew: Crew) -> Racer { Racer { raft: Raft(crew) } }

pub fn Racer.landed_points(self) -> Int { @landings.sum(landing => landing.points) }

pub fn Racer.points_at(self, island: Int) -> Int {
  @landings.filter(landing => landing.island == island).sum(landing => landing.points)
}

pub fn Racer.has_granted(self, island: Int, species: Species) -> Bool {
  @landings.any(landing => landing.island == island and landing.species == species)
}

// The throw that could still be taken back when the clock reads `now`.
pub fn Racer.in_eddy(self, now: F64) -> Throw? {
  throw = try @last_throw
  if now - throw.seconds <= eddy_seconds { throw } else { none }
}

// `offer` is the landing that's open to the creature in this move, if there is one.
pub fn Racer.play(edit self, move: Move, offer: Landing?, now: F64)
    fails Misfit | NotAboard | Unwanted | EmptyEddy {
  require if offer is some(landing) { move == :land(landing.species) }

  claim succeeds
    == (rulebook.is_possible(move, old self, now) and (move is not :land(_) or offer is not none))
  claim if fails {
    identical(self, old self)
  } else {
    rulebook.is_outcome(move, old self, self, now)
  }

  claim if succeeds and move is :land(_) { identical(@landings.last(), offer) }

  // No move brings anyone new aboard.
  claim @raft.crew.boarded == old @raft.crew.boarded

  // Points always cost a passenger.
  claim identical(@landings, old @landings) or @raft.crew.draft() < old @raft.crew.draft()

  match move {
    :fit(part) => @raft.crew.fit(part)
    :pull(part) => @raft.crew.pull(part)
    :toss(species) => {
      @raft.crew.discharge(species)
      @last_throw = Throw { species, seconds: now }
    }
    :fish_out => {
      throw = @in_eddy(now) else fail EmptyEddy {}
      @raft.crew.rescue(throw.species)
      @last_throw = none
    }
    :land(species) => {
      landing = offer else fail Unwanted {}
      @raft.crew.discharge(species)
      @landings.push(landing)
    }
  }
}

pub fn Racer.board(edit self, species: Species) { @raft.crew.board(species) }
pub fn Racer.advance(edit self, sea: Sea, seconds: F64) { @raft.advance(sea, seconds) }
