import ./race { dead_heat }
import ./racer { Landing }
import ./scorecard { Winnings }
import ./setups { taught_engine, under_way }
import ./species { Species }
import ./supply { castaways }

fn keep_only(edit race: Race, side: Side, kept: [Species]) {
  for species in Species.all {
    if race.racer(side).raft.crew.idle_count(species) > kept.count(one => one == species) {
      expect race.play(side, :toss(species))
    }
  }
}

// In voyage 7, the rival keeps light and is first home. The player lands weed for 8 points, and
// keeps a turtle and barnacles.
pub fn end_of_first_leg() -> Race {
  var race = under_way(Race.first_leg(leg_of(7, 0)), sides: Side.all)
  while not race.is_over() {
    if race.score(:player) > 0 or race.play(:player, :land(:weed)) {
      keep_only(edit race, :player, [:turtle, :barnacles])
    }

    keep_only(edit race, :rival, [])
    race.advance(0.05)
  }

  race
}

test "the first leg waits for a stroke, with the five castaways" {
  var race = Race.first_leg(leg_of(7, 0))
  for _ in 0..400 { race.advance(0.05) }
  expect race.phase == :adrift and race.seconds == 0.0
  expect Side.all.all(side => race.racer(side).raft.crew.idle == castaways)
}

test "the rafts sail on level and at rest, as they finished, and nobody boards for 8 seconds" {
  var voyage = Voyage { number: 7 }, race = end_of_first_leg()
  expect not race.play(:player, :fit(:barnacles(:c)))
  expect voyage.sail_on(edit race) and not voyage.sail_on(edit race)
  expect Side.all.map(side => voyage.total(side, race)) == [8, 25]
  for side in Side.all {
    raft = race.racer(side).raft
    expect (raft.speed, race.course.length - raft.distance) == (0.0, 800.0)
    expect raft.crew.engine.parts == taught_engine
  }

  expect race.player.raft.crew.idle.sorted_by(one => one.weight) == [:barnacles, :turtle]
  for _ in 0..127 { race.advance(0.0625) }
  expect race.player.raft.crew.weight() == 12
  race.advance(0.0625)
  expect race.seconds == 8.0 and race.player.raft.crew.weight() > 12
}

test "each leg's sea keeps to its forecast, and its ten board in order, 8 seconds apart" {
  number = each(7, 8, 9)
  var voyage = Voyage { number }
  var race = under_way(Race.first_leg(leg_of(number, 0)), sides: Side.all)
  for index in 0..3 {
    (leg, aboard) = (leg_of(number, index), race.arrived_count())
    while not race.is_over() {
      weather = leg.course.forecast.weather_at(race.seconds)
      is_settled = [-0.2, 0.2].all(
        off => leg.course.forecast.weather_at(max(race.seconds + off, 0.0)) == weather
      )
      if is_settled { expect race.sea.weather() == weather }
      due = (race.seconds / 8.0).floor().to_int_clamped(0, 10)
      expect race.player.raft.crew.boarded[aboard..] == leg.drifters[..due]
      keep_only(edit race, :rival, [])
      race.advance(0.05)
    }

    expect race.course == leg.course and voyage.finished_legs(race).size == index + 1
    expect voyage.sail_on(edit race) == (index < 2)
  }

  expect voyage.is_over(race) and voyage.total(:rival, race) == 75
  expect voyage.winner(race) == some(:rival)
}

test "whoever was still due when a leg ended never comes" {
  var race = under_way(Race.first_leg(leg_of(7, 0)), sides: Side.all)
  while race.seconds < 20.0 { race.advance(0.05) }
  race = Race.later_leg(leg_of(7, 1), race.player.raft.crew, race.rival.raft.crew)
  race.start_leg()
  while race.seconds < 120.0 { race.advance(0.05) }
  expect race.player.raft.crew.boarded
    == castaways + leg_of(7, 0).drifters[..2] + leg_of(7, 1).drifters
}

fn winnings(points: Int, is_first_home: Bool) -> Winnings {
  Winnings {
    landings: [Landing { island: 0, species: :crab, points, seconds: 30.0 }],
    is_first_home,
  }
}

pub const seesaw: List<Scorecard> = [
  Scorecard { seconds: 121.5, player: winnings(14, true), rival: winnings(6, false) },
  Scorecard { seconds: 95.0, player: winnings(9, false), rival: winnings(22, true) },
  Scorecard { seconds: 119.9, player: winnings(20, true), rival: winnings(15, true) },
]

test "the totals read 39 to 6, then 48 to 53, then 93 to 93" {
  totals =
    [1, 2, 3].map(count => Side.all.map(side => seesaw[..count].sum(card => card.score(side))))
  expect totals == [[39, 6], [48, 53], [93, 93]]
}

test "the totals decide a voyage whose last leg is a dead heat, and level ones tie" {
  race = dead_heat(true)
  for (points, winner) in [(7, some(Side.player)), (8, none), (9, some(Side.rival))] {
    second = Scorecard { seconds: 95.0, player: winnings(0, false), rival: winnings(points, true) }
    voyage = Voyage { number: 7, earlier: [seesaw[0], second] }
    expect voyage.total(:player, race) == 64 and voyage.winner(race) == winner
  }
}
