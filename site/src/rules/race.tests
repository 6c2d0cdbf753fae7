import ./parts { Part }
import ./setups { duel, under_way }
import ./stones { Pair }

// The player keeps light by throwing everyone but the barnacles overboard.
fn sail_to(edit race: Race, distance: F64) {
  while race.player.raft.distance < distance {
    race.advance(0.05)
    if race.player.raft.crew.idle.first_where(one => one != :barnacles) is some(species) {
      _ = race.play(:player, :toss(species))
    }
  }
}

test "the clock and the supply wait for the first stroke" {
  var idle = Race(1), busy = under_way(Race(1))
  for _ in 0..400 {
    idle.advance(0.05)
    busy.advance(0.05)
  }

  expect idle.phase == :adrift and idle.seconds == 0.0 and idle.arrived_count() == 5
  expect busy.phase == :racing and busy.arrived_count() == 8
  expect busy.rival.raft.crew.idle == busy.supply.creatures[..8]
}

test "throwing the only crab overboard starts the race, so that another one comes" {
  var race = Race(1)
  expect race.play(:player, :toss(:crab))
  for _ in 0..1200 { race.advance(0.05) }
  expect race.player.raft.crew.idle.has(:crab)
}

test "a backward stroke starts the race too" {
  var race = Race(1)
  for part in [
    Part.crab(Pair(:bow, :a)), Part.barnacles(:a), Part.barnacles(:b), Part.scallop(:b),
  ] {
    expect race.play(:player, :fit(part))
  }

  race.advance(0.05)
  expect race.phase == :racing and race.player.raft.distance < 0.0
}

test "an island takes only what it wishes for, once, and only from a raft that's beside it" {
  var race = under_way(Race(1))
  sail_to(edit race, 158.0)
  expect not race.play(:player, :land(:barnacles))
  sail_to(edit race, 161.0)
  expect not race.play(:rival, :land(:barnacles))
  expect race.play(:player, :land(:barnacles))
  expect not race.play(:player, :land(:barnacles))
  expect race.play(:player, :pull(:crab(Pair(:bow, :a))))
  expect not race.play(:player, :land(:crab))
  expect race.score(:player) == 2 and race.score(:rival) == 0
}

test "an island that has gone by takes nobody, though it would have a moment before" {
  var race = under_way(Race(1))
  sail_to(edit race, 279.0)
  var in_time = copy race
  expect in_time.play(:player, :land(:barnacles))
  sail_to(edit race, 280.1)
  expect not race.play(:player, :land(:barnacles))
}

test "a working part has to come out before it can go ashore" {
  var race = under_way(Race(1))
  sail_to(edit race, 200.0)
  expect not race.play(:player, :land(:scallop))
  expect race.play(:player, :pull(:scallop(:c))) and race.play(:player, :land(:scallop))
  expect race.score(:player) == 6
}

test "the first raft home gets the prize, and then nothing changes" {
  var race = under_way(Race(1))
  sail_to(edit race, 1199.0)
  expect race.winner() is none
  sail_to(edit race, 1200.0)
  expect race.score(:player) == 25 and race.winner() == some(:player)

  at_the_line = copy race
  race.advance(1.0)
  expect not race.play(:player, :pull(:scallop(:c)))
  expect race == at_the_line
}

// Both rafts have the same engine. One keeps light and lands nobody, and the other is slowed by
// the cargo that it lands, in this order.
fn finish(hare: Side, tortoise: Side, take cargo: List<Species>) -> Race {
  var race = under_way(Race(1), sides: Side.all)
  while not race.is_over() {
    if cargo.first() is some(next) and race.play(tortoise, :land(next)) { _ = cargo.remove(0) }
    for species in Species.all {
      _ = race.play(hare, :toss(species))
      if race.racer(tortoise).raft.crew.idle_count(species) > cargo.count(one => one == species) {
        expect race.play(tortoise, :toss(species))
      }
    }

    race.advance(0.05)
  }

  expect race.is_first_home(hare) and not race.is_first_home(tortoise)
  race
}

test "the first raft home wins by a point, ties or loses by a point, as the scores say" {
  (hare, tortoise) = each((Side.player, Side.rival), (Side.rival, Side.player))
  endings: List<(List<Species>, Int, Side?)> = [
    ([:barnacles, :scallop, :crab, :crab], 24, hare),
    ([:weed, :scallop, :crab, :crab], 25, none),
    ([:crab, :crab, :crab], 26, tortoise),
  ]
  for (cargo, points, winner) in endings {
    race = finish(hare, tortoise, cargo)
    expect (race.score(hare), race.score(tortoise)) == (25, points)
    expect race.winner() == winner
  }
}

// Both rafts make the same moves at the same moments.
pub fn dead_heat(keeps_light: Bool) -> Race {
  var race = under_way(Race(1), sides: Side.all)
  while not race.is_over() {
    if keeps_light and race.player.raft.crew.idle.first() is some(species) {
      for side in Side.all { expect race.play(side, :toss(species)) }
    }

    race.advance(0.05)
  }

  race
}

test "a dead heat is a tie at 25 each, whether the rafts keep their idlers or toss them" {
  keeps_light = each(true, false)
  race = dead_heat(keeps_light)
  expect race.player == race.rival
  expect (race.score(:player), race.score(:rival)) == (25, 25) and race.winner() is none

  // Laden rafts are slow enough to see out the whole supply.
  if not keeps_light {
    expect race.player.raft.crew.boarded == race.supply.creatures and race.next_arrival() is none
  }
}

test "the same moves give the two sides the same raft" (turns: List<(Move, u8)>) {
  var race = under_way(Race(1), sides: Side.all)
  for (move, steps) in turns[..min(turns.size, 10)] {
    expect race.play(:player, move) == race.play(:rival, move)
    for _ in 0..steps { race.advance(0.05) }
    expect race.player == race.rival
  }
}

fn scores_of_duel(supply: Int, seeds: [Int]) -> List<Int> {
  var race = Race(supply)
  duel(edit race, seeds, :old_salt, 0)
  Side.all.map(side => race.score(side))
}

test "swapping the rafts and their moves swaps their scores" {
  set_time_limit(120s)
  (supply, other_mind) = (each(0..12), each(0, 1))
  expect scores_of_duel(supply, [0, other_mind])
    == scores_of_duel(supply, [other_mind, 0]).reversed()
}
