// What a voyage's number stands for: the islands, the weather and the supply of each leg.
import random { Rng }
import ./course { Course, Island, Scenery, Wish }
import ./sea { Forecast, Spell, Weather }
import ./species { Species }
import ./supply { leg_drifters }

pub const leg_count = 3

pub type VoyageNumber = Int where 1 <= it <= 9999

pub data Leg { course: Course, drifters: List<Species> }

const landmarks: List<(Text, Scenery)> = [
  ("Gannet Stack", :rock), ("Seal Skerry", :rock), ("Molar Rock", :rock),
  ("Coconut Key", :palms), ("Hammock Isle", :palms), ("Twin Palms", :palms),
  ("Old Smoky", :cone), ("Ember Peak", :cone), ("Kettle Top", :cone),
  ("Sand Dollar", :cay), ("Lonely Cay", :cay), ("Plover Spit", :cay),
]

// Legs are counted from 0. Saved voyages rely on a number always giving the same ones.
pub fn leg_of(number: VoyageNumber, index: Int) -> Leg {
  require 0 <= index < leg_count

  claim result.course.length == 800.0 and result.course.is_contested

  var whole = random.stream(number, leg_count)
  var prevailing: List<Weather?> = [:swell, :chop, none]
  whole.shuffle(edit prevailing)
  sights = whole.sample(landmarks, 3 * leg_count)

  var rng = random.stream(number, index), islands = List<Island>()
  for at, nearest in [130, 370, 610] {
    (name, scenery) = sights[3 * index + at]
    distance = F64(nearest + 10 * rng.below(8))
    islands.push(Island(name, scenery, distance, drawn_wishes(edit rng)))
  }

  forecast = drawn_forecast(prevailing[index], edit rng)
  course = Course { length: 800.0, islands, forecast, is_contested: true }
  Leg { course, drifters: leg_drifters(edit rng) }
}

// The least and the most that an island offers. It's more for one who's hard to spare or to carry.
table price_range(species: Species) -> (Int, Int) {
  :barnacles => (2, 5)
  :weed      => (3, 8)
  :scallop   => (5, 11)
  :crab      => (8, 12)
  :turtle    => (7, 12)
}

fn drawn_wishes(edit rng: Rng) -> List<Wish> {
  rng.sample(Species.all, 3).map(species => {
    (least, most) = price_range(species)
    Wish(species, rng.between(least, most))
  })
}

// Two spells of 40 s or more outlast two of 20 or less, which makes two thirds of two minutes.
fn drawn_forecast(prevailing: Weather?, edit rng: Rng) -> Forecast {
  var pair: List<Weather> = [:swell, :chop]
  rng.shuffle(edit pair)
  spells = (pair + pair).map(weather => {
    (least, most) = if prevailing is none {
      (25, 45)
    } else if prevailing == weather {
      (40, 60)
    } else {
      (15, 20)
    }

    Spell(weather, F64(rng.between(least, most)))
  })

  Forecast { spells }
}
