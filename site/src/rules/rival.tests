import ./legs { VoyageNumber, leg_of }
import ./race { Race }
import ./setups { paddle, taught_engine, under_way }
import ./stones { Pair }
import ./voyage { Voyage }

// A hand carries one creature, which it may have pulled out of the engine first.
fn is_one_drag(moves: [Move]) -> Bool {
  match moves {
    [_] => true
    [:pull(from), :fit(to)] => from.species() == to.species()
    [:pull(from), :land(species) | :toss(species)] => from.species() == species
    else => false
  }
}

// Sails to the finish, and checks each of the rival's drags. Every 120 steps, the player makes the
// first that it can of the moves that `moves_for` gives.
fn sail_against(
  edit race: Race,
  take rival: Rival,
  skill: Skill,
  legs_to_come: Int,
  step_seconds: F64,
  moves_for: fn(Crew) -> List<Move>,
) {
  var steps = 0, last_drag = 0.0
  loop {
    race.advance(step_seconds)
    if race.is_over() { return }
    expect race.seconds < 400.0
    moves = rival.think(race.vantage(:rival), skill, step_seconds, legs_to_come)
    if not moves.is_empty() {
      expect is_one_drag(moves) and race.seconds - last_drag > skill.pace - 1e-9
      last_drag = race.seconds
    }

    for move in moves { expect race.play(:rival, move) }
    steps += 1
    if steps % 120 != 0 { continue }
    for move in moves_for(race.player.raft.crew) {
      if race.play(:player, move) { break }
    }
  }
}

// The player makes one stroke to start the clock, and then leaves the rival to sail alone.
fn solo(seed: Int, skill: Skill) -> Race {
  var race = under_way(Race(seed))
  race.advance(0.05)
  expect race.play(:player, :pull(paddle))
  sail_against(edit race, Rival(seed), skill, 0, 0.05, _ => [])
  race
}

test "every rival makes only legal moves, a drag at a time, lands passengers and gets home" {
  set_time_limit(120s)
  skill = each(Skill.dawdler, Skill.deckhand, Skill.old_salt)
  race = solo(each(0..4), skill)
  expect race.is_first_home(:rival) and race.seconds < 330.0
  expect race.rival.landed_points() > 0
  for island in 0..4 {
    expect race.rival.landings.count(made => made.island == island) <= skill.landings_per_island
  }
}

test "an old salt is well ahead of a dawdler" {
  set_time_limit(120s)
  expect solo(7, :old_salt).seconds + 30.0 < solo(7, :dawdler).seconds
}

test "each rival averages within a tenth of its usual time, and a fiercer one is quicker" {
  set_time_limit(120s)
  times = Skill.all.map(skill => List.filled_by(12, seed => solo(seed, skill).seconds).sum() / 12.0)
  for at, usual in [223.0, 179.0, 172.0] { expect times[at].is_near(usual, usual / 10.0) }
  expect times[0] > times[1] > times[2]
}

const scripted_engine: List<Part> = taught_engine + [
  :crab(Pair(:m, :stern)),
  :weed(Pair(:m, :l)), :scallop(:l), :weed(Pair(:c, :g)), :scallop(:g), :weed(Pair(:j, :m)),
  :scallop(:j),
]

// The scripted player never regears or pulls a part. It makes the first of these moves that it can.
fn scripted_moves(crew: Crew) -> List<Move> {
  doubles = Species.all.filter(species => crew.idle_count(species) > 1)
  Species.all.map(species => Move.land(species))
    + scripted_engine.map(part => Move.fit(part))
    + doubles.sorted_by(species => -species.weight).map(species => Move.toss(species))
}

// Sails all three legs, with the player making a move every 3 seconds. Returns the two totals.
fn sail_voyage(
  number: VoyageNumber,
  skill: Skill,
  mind: Int,
  moves_for: fn(Crew) -> List<Move>,
) -> (Int, Int) {
  var voyage = Voyage { number }, race = under_way(Race.first_leg(leg_of(number, 0)))
  loop {
    sail_against(edit race, Rival(mind), skill, voyage.legs_to_come(), 0.025, moves_for)
    if not voyage.sail_on(edit race) { break }
  }

  (voyage.total(:player, race), voyage.total(:rival, race))
}

fn scripted_margins(skill: Skill) -> List<Int> {
  List.filled_by(12, at => {
    (ours, theirs) = sail_voyage(at + 1, skill, at, scripted_moves)
    ours - theirs
  })
}

test "the scripted player loses at least eight of voyages 1 to 12 to the old salt" {
  set_time_limit(240s)
  expect scripted_margins(:old_salt).count(margin => margin < 0) >= 8
}

test "the scripted player wins at least eight of voyages 1 to 12 against the dawdler" {
  set_time_limit(240s)
  expect scripted_margins(:dawdler).count(margin => margin > 0) >= 8
}

fn scuttling_moves(crew: Crew) -> List<Move> {
  crew.idle.map(species => Move.toss(species)) + crew.engine.parts.map(part => Move.pull(part))
}

test "a player who throws everyone overboard still sees all three legs end" {
  set_time_limit(120s)
  skill = each(Skill.dawdler, Skill.deckhand, Skill.old_salt)
  (ours, theirs) = sail_voyage(each(1, 7, 9999), skill, 0, scuttling_moves)
  expect ours == 0 and theirs > 75
}
