import ./supply { castaways }

fn legs_of(number: VoyageNumber) -> List<Leg> { List.filled_by(3, index => leg_of(number, index)) }

fn seconds_of(weather: Weather, leg: Leg) -> Int {
  List
    .filled_by(120, second => leg.course.forecast.weather_at(F64(second) + 0.5))
    .count(it => it == weather)
}

fn expect_fair_course(course: Course) {
  expect course.length == 800.0 and course.islands.size == 3
  var last_edge = 0.0
  for island in course.islands {
    expect island.distance - 60.0 > last_edge
    last_edge = island.distance + 60.0
    expect island.wishes.size == 3 and Set.of(island.wishes.map(wish => wish.species)).size == 3
    expect island.wishes.all(wish => 2 <= wish.points <= 12)
  }

  expect last_edge < 800.0

  // Two like spells in a row would make one that's too long, and the last is followed by the first.
  spells = course.forecast.spells
  for at, spell in spells {
    expect 15.0 <= spell.seconds <= 60.0 and spell.weather != spells[(at + 1) % spells.size].weather
  }
}

test "all 9999 voyages have the islands, weather and supply that the rules ask for" {
  set_time_limit(120s)
  for number in 1..=9999 {
    legs = legs_of(number)
    for leg in legs {
      expect_fair_course(leg.course)
      expect leg.course.forecast.spells.size == 4
      expect leg.drifters.size == 10 and leg.drifters.sum(one => one.weight) <= 18
      expect [Species.crab, :weed, :scallop].all(species => leg.drifters.has(species))
    }

    expect Weather.all.all(weather => legs.any(leg => seconds_of(weather, leg) >= 80))
    expect Set.of(legs.flat_map(leg => leg.course.islands.map(island => island.name))).size == 9
    expect (castaways + legs.flat_map(leg => leg.drifters)).sum(one => one.weight) <= 62
  }
}

test "any of the legs may be the one with the most swell, or with the most chop" {
  weather = each(Weather.swell, Weather.chop)
  var places = Set<Int?>()
  for number in 1..=12 {
    places.add([0, 1, 2].max_by(index => seconds_of(weather, leg_of(number, index))))
  }

  expect places.size == 3
}

test "voyage 8 differs from voyage 7 in every way, on every leg" {
  index = each(0..3)
  (seven, eight) = (leg_of(7, index), leg_of(8, index))
  expect seven.course.islands != eight.course.islands
  expect seven.course.forecast != eight.course.forecast and seven.drifters != eight.drifters
}
