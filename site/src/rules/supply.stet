// The one stream of creatures that drifts down on both rafts.
import random
import ./species { Species }

// These are aboard from the start, and are enough for one paddle in either gear.
pub const castaways: List<Species> = [:crab, :weed, :scallop, :barnacles, :barnacles]

// The rest come in shuffled batches, so that nobody waits long for any species.
const batch: List<Species> = [:barnacles, :barnacles, :weed, :weed, :scallop, :scallop, :crab]
const batch_count = 4
const seconds_apart = 6.5

pub fn shuffled_supply(seed: Int) -> List<Species> {
  var rng = random.new(seed)
  var supply = castaways
  for number in 0..batch_count {
    var drifters = batch
    if number % 2 == 0 { drifters.push(:turtle) }
    rng.shuffle(edit drifters)
    supply.append(drifters)
  }

  supply
}

// When the creature at this place in the supply comes aboard, in seconds from the start.
pub fn arrival_time(place: Int) -> F64 { F64(place + 1 - castaways.size) * seconds_apart }
