import ./course { single_course }
import ./legs { Leg }
import ./race { Race, Side }
import ./setups { under_way }

// Both rafts are in reach of Tern Rock, which offers 6 for a scallop, and have two to spare.
fn off_tern_rock(is_contested: Bool) -> Race {
  leg = Leg { course: Course { ..single_course, is_contested: true }, drifters: [:scallop] }
  var race = under_way(if is_contested { Race.first_leg(leg) } else { Race(1) }, sides: Side.all)
  while race.player.raft.distance < 240.0 { race.advance(0.05) }
  for side in Side.all { expect race.play(side, :pull(:scallop(:c))) }
  expect race.player.raft.crew.idle_count(:scallop) >= 2
  race
}

test "a contested wish pays the first to land, and refuses the other a tenth of a second later" {
  first = each(Side.player, Side.rival)
  var race = off_tern_rock(true)
  weight = race.player.raft.crew.weight()
  expect race.play(first, :land(:scallop))
  race.advance(0.1)
  expect not race.play(first.other(), :land(:scallop))
  expect race.vantage(first.other()).landing_on(0, :scallop) fails Refusal.beaten
  expect (race.score(first), race.racer(first).raft.crew.weight()) == (6, weight - 2)
  expect (race.score(first.other()), race.racer(first.other()).raft.crew.weight()) == (0, weight)

  // The island's other wishes are still open.
  expect race.play(first.other(), :land(:barnacles))
}

test "landings at the same instant both pay, in either order, and only once" {
  first = each(Side.player, Side.rival)
  var race = off_tern_rock(true)
  for side in [first, first.other()] { expect race.play(side, :land(:scallop)) }
  for side in Side.all {
    expect not race.play(side, :land(:scallop)) and race.score(side) == 6
  }

  expect race.taker(0, :scallop) == some(:both) and race.taker(0, :weed) is none
}

test "in a single race both rafts get Tern Rock's 6, however far apart they land" {
  var race = off_tern_rock(false)
  expect race.play(:player, :land(:scallop))
  for _ in 0..each(2, 2000) { race.advance(0.05) }
  expect race.play(:rival, :land(:scallop))
  expect (race.score(:player), race.score(:rival)) == (6, 6)
}

test "each reason for refusing a landing is told apart" {
  var race = off_tern_rock(true)
  expect race.play(:player, :land(:scallop)) and race.play(:player, :fit(:scallop(:c)))
  expect race.vantage(:player).landing_on(0, :scallop) fails Refusal.granted
  expect race.vantage(:player).landing_on(0, :crab) fails Refusal.unwished
  expect race.vantage(:player).landing_on(1, :weed) fails Refusal.too_early
  while race.player.raft.distance < 281.0 { race.advance(0.05) }
  expect race.vantage(:player).landing_on(0, :weed) fails Refusal.gone_by
}
