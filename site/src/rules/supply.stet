// The one stream of creatures that drifts down on both rafts.
import random { Rng }
import ./species { Species }

// The first `starting_count` of the creatures have boarded before the clock starts.
pub data Supply { creatures: List<Species>, starting_count: Int, seconds_apart: F64 }

// When the creature at this place in the supply comes aboard, in seconds from the start.
pub fn Supply.arrival_time(self, place: Int) -> F64 {
  F64(place + 1 - @starting_count) * @seconds_apart
}

// These are aboard from the start, and are enough for one paddle in either gear.
pub const castaways: List<Species> = [:crab, :weed, :scallop, :barnacles, :barnacles]

// The rest come in shuffled batches, so that nobody waits long for any species.
const batch: List<Species> = [:barnacles, :barnacles, :weed, :weed, :scallop, :scallop, :crab]
const batch_count = 4

pub fn shuffled_supply(seed: Int) -> Supply {
  var rng = random.new(seed)
  var creatures = castaways
  for number in 0..batch_count {
    var drifters = batch
    if number % 2 == 0 { drifters.push(:turtle) }
    rng.shuffle(edit drifters)
    creatures.append(drifters)
  }

  Supply { creatures, starting_count: castaways.size, seconds_apart: 6.5 }
}

// A leg's ten are a batch and one of these, so a whole voyage weighs no more than a single race.
const extras: List<List<Species>> = [
  [:turtle, :weed, :barnacles],
  [:turtle, :weed, :weed],
  [:crab, :scallop, :weed],
]

pub fn leg_drifters(edit rng: Rng) -> List<Species> {
  var drifters = batch + extras[rng.below(extras.size)]
  rng.shuffle(edit drifters)
  drifters
}

// Whoever was still due when the last leg ended isn't in `boarded`, and so never comes.
pub fn leg_supply(boarded: [Species], drifters: [Species]) -> Supply {
  Supply { creatures: boarded + drifters, starting_count: boarded.size, seconds_apart: 8.0 }
}
