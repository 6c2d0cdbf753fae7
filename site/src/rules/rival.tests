import ./race { Race }
import ./stones { Pair }

// A hand carries one creature, which it may have pulled out of the engine first.
fn is_one_drag(moves: [Move]) -> Bool {
  match moves {
    [_] => true
    [:pull(from), :fit(to)] => from.species() == to.species()
    [:pull(from), :land(species) | :toss(species)] => from.species() == species
    else => false
  }
}

// The player makes one stroke to start the clock, and then leaves the rival to sail alone.
fn solo(seed: Int, skill: Skill) -> Race {
  var race = Race(seed), rival = Rival(seed), last_drag = 0.0
  for part in [Part.crab(Pair(:bow, :a)), Part.weed(Pair(:a, :c)), Part.scallop(:c)] {
    expect race.play(:player, :fit(part))
  }

  race.advance(0.05)
  expect race.play(:player, :pull(:scallop(:c)))
  while not race.is_over() and race.seconds < 600.0 {
    race.advance(0.05)
    if race.is_over() { break }
    moves = rival.think(race.vantage(:rival), skill, 0.05)
    if moves.is_empty() { continue }
    expect is_one_drag(moves) and race.seconds - last_drag > skill.pace - 1e-9
    last_drag = race.seconds
    for move in moves { expect race.play(:rival, move) }
  }

  race
}

test "every rival makes only legal moves, a drag at a time, lands passengers and gets home" {
  set_time_limit(120s)
  skill = each(Skill.dawdler, Skill.deckhand, Skill.old_salt)
  race = solo(each(0..4), skill)
  expect race.is_first_home(:rival) and race.seconds < 330.0
  expect race.rival.landed_points() > 0
  for island in 0..4 {
    expect race.rival.landings.count(made => made.island == island) <= skill.landings_per_island
  }
}

test "an old salt is well ahead of a dawdler" {
  set_time_limit(120s)
  expect solo(7, :old_salt).seconds + 30.0 < solo(7, :dawdler).seconds
}

test "each rival averages within a tenth of its usual time, and a fiercer one is quicker" {
  set_time_limit(120s)
  times = Skill.all.map(skill => List.filled_by(12, seed => solo(seed, skill).seconds).sum() / 12.0)
  for at, usual in [234.0, 209.0, 189.0] { expect times[at].is_near(usual, usual / 10.0) }
  expect times[0] > times[1] > times[2]
}
