// Everyone aboard one raft, at work or idle, and how low they make it ride.
import ./engine { Engine, Misfit }
import ./parts { Part }
import ./rulebook
import ./species { Species }

pub const empty_draft = 44
pub const draft_per_weight = 2

pub type NotAboard {}

pub type Crew {
  pub readonly engine: Engine,
  pub readonly idle: List<Species> = [],
  pub readonly boarded: List<Species> = [],
  pub readonly departed: List<Species> = [],
  // Whoever is fished out is added here, and stays in `departed`.
  pub readonly rescued: List<Species> = [],
}
  // Nobody appears or vanishes. Each creature that boarded is idle, at work or gone.
  claim every species: Species {
    @boarded.count(one => one == species)
      == @idle.count(one => one == species)
        + @engine.parts.count(part => part.species() == species)
        + @departed.count(one => one == species)
        - @rescued.count(one => one == species)
  }
  // Nobody comes back who hasn't left.
  claim every species: Species {
    @rescued.count(one => one == species) <= @departed.count(one => one == species)
  }
  // The raft carries the weight of all who boarded, less those who left and haven't come back.
  claim @idle.sum(one => one.weight) + @engine.parts.sum(part => part.species().weight)
    == weight_of(@boarded) - weight_of(@departed) + weight_of(@rescued)

spec fn weight_of(creatures: [Species]) -> Int { creatures.sum(one => one.weight) }

pub fn Crew.new() -> Crew { Crew { engine: Engine() } }

pub fn Crew.idle_count(self, species: Species) -> Int { @idle.count(one => one == species) }

pub fn Crew.count(self, species: Species) -> Int { @idle_count(species) + @engine.count(species) }

// This is the figure that the draft marks show.
pub fn Crew.weight(self) -> Int {
  claim result == weight_of(@boarded) - weight_of(@departed) + weight_of(@rescued)

  @idle.sum(one => one.weight) + @engine.parts.sum(part => part.species().weight)
}

// How far the keel lies below the waterline.
pub fn Crew.draft(self) -> Int {
  claim result
    == empty_draft
      + draft_per_weight * (weight_of(@boarded) - weight_of(@departed) + weight_of(@rescued))

  empty_draft + draft_per_weight * @weight()
}

pub fn Crew.board(edit self, species: Species) {
  claim @boarded == old @boarded + [species]
  claim @draft() > old @draft()

  @idle.push(species)
  @boarded.push(species)
}

pub fn Crew.fit(edit self, part: Part) fails Misfit | NotAboard {
  claim if succeeds { rulebook.has_fitted(part, old self, self) }
  claim @draft() == old @draft()
  claim if fails { identical(self, old self) }
  claim @boarded == old @boarded

  at = @idle.find(part.species()) else fail NotAboard {}
  @engine.fit(part)
  _ = @idle.remove(at)
}

pub fn Crew.pull(edit self, part: Part) fails NotAboard {
  claim if succeeds { rulebook.has_pulled(part, old self, self) }
  claim @draft() == old @draft()
  claim @boarded == old @boarded

  if not @engine.parts.has(part) { fail NotAboard {} }
  @engine.pull(part)
  @idle.push(part.species())
}

// An idle creature leaves, for an island or for the open sea.
pub fn Crew.discharge(edit self, species: Species) fails NotAboard {
  claim succeeds == (old @idle).has(species)
  claim if succeeds { rulebook.has_lost(species, old self, self) }
  claim if fails { identical(self, old self) } else { @draft() < old @draft() }
  claim identical(@engine, old @engine) and @boarded == old @boarded

  at = @idle.find(species) else fail NotAboard {}
  _ = @idle.remove(at)
  @departed.push(species)
}

// A creature that had left comes back idle.
pub fn Crew.rescue(edit self, species: Species) {
  require @rescued.count(one => one == species) < @departed.count(one => one == species)

  claim rulebook.has_regained(species, old self, self)
  claim @draft() > old @draft() and @boarded == old @boarded

  @idle.push(species)
  @rescued.push(species)
}
