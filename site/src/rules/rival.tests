import ./race { Race }
import ./stones { Pair }

// The player makes one stroke to start the clock, and then leaves the rival to sail alone.
fn solo(seed: Int, skill: Skill) -> Race {
  var race = Race(seed), rival = Rival(seed)
  for part in [Part.crab(Pair(:bow, :a)), Part.weed(Pair(:a, :c)), Part.scallop(:c)] {
    expect race.play(:player, :fit(part))
  }

  race.advance(0.05)
  expect race.play(:player, :pull(:scallop(:c)))
  while not race.is_over() and race.seconds < 600.0 {
    race.advance(0.05)
    if race.is_over() { break }
    for move in rival.think(race.rival, skill, race.seconds, 0.05) {
      expect race.play(:rival, move)
    }
  }

  race
}

test "every rival makes only legal moves, lands passengers and gets home" {
  set_time_limit(120s)
  race = solo(each(0..4), each(Skill.dawdler, Skill.deckhand, Skill.old_salt))
  expect race.phase == :finished(:rival) and race.seconds < 330.0
  expect race.rival.landed_points() > 0
}

test "an old salt is well ahead of a dawdler" {
  set_time_limit(120s)
  expect solo(7, :old_salt).seconds + 30.0 < solo(7, :dawdler).seconds
}
