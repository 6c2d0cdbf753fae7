import ./race { Race, Side }
import ./setups { under_way }
import ./voyage { Voyage, end_of_first_leg }

// Sixteenths of a second add up exactly.
fn sail(edit race: Race, sixteenths: Int) {
  for _ in 0..sixteenths { race.advance(0.0625) }
}

test "on either raft, a passenger can be fished out once, for five seconds and no longer" {
  (side, (sixteenths, is_in_time)) =
    (each(Side.player, Side.rival), each((0, true), (80, true), (81, false)))
  var race = under_way(Race(1))
  sail(edit race, 16)
  expect not race.play(side, :fish_out) and race.play(side, :toss(:barnacles))
  sail(edit race, sixteenths)
  expect race.racer(side).raft.crew.weight() == 7 and not race.play(side.other(), :fish_out)
  expect race.play(side, :fish_out) == is_in_time and not race.play(side, :fish_out)
  expect race.racer(side).raft.crew.weight() == if is_in_time { 8 } else { 7 }
}

test "a throw starts the clock, even if it's taken back before the next frame" {
  var race = Race(1)
  expect race.play(:player, :toss(:crab)) and race.play(:player, :fish_out)
  sail(edit race, 16)
  expect race.phase == :racing and race.seconds == 1.0
}

test "a landing can't be taken back, and doesn't lose whoever is in the eddy" {
  var race = under_way(Race(1))
  while race.player.raft.distance < 170.0 { sail(edit race, 1) }
  has_thrown = each(false, true)
  aboard = race.player.raft.crew.count(:barnacles)
  if has_thrown { expect race.play(:player, :toss(:barnacles)) }
  expect race.play(:player, :land(:barnacles))
  expect race.play(:player, :fish_out) == has_thrown and not race.play(:player, :fish_out)
  expect race.player.raft.crew.count(:barnacles) == aboard - 1
  expect (race.score(:player), race.score(:rival)) == (2, 0)
}

test "whoever is in the eddy when a leg ends is gone, then and on the next leg" {
  var voyage = Voyage { number: 7 }, race = end_of_first_leg()
  expect voyage.sail_on(edit race)
  while max(race.player.raft.distance, race.rival.raft.distance) < 798.0 { sail(edit race, 1) }
  expect race.play(:player, :toss(:turtle))
  sail(edit race, 32)
  expect race.is_over() and race.in_eddy(:player) is none and not race.play(:player, :fish_out)
  expect voyage.sail_on(edit race)
  expect race.in_eddy(:player) is none and not race.play(:player, :fish_out)
}

type Pause = Int where 0 <= it <= 100

test "throws and rescues match a plain model, which counts down" (turns: List<(Species?, Pause)>) {
  var race = Race(1), lost = List<Species>(), time_left = -1
  for (thrown, pause) in turns[..min(turns.size, 20)] {
    if thrown is some(species) {
      if race.play(:player, :toss(species)) {
        lost.push(species)
        time_left = 80
      }
    } else {
      expect race.play(:player, :fish_out) == (time_left >= 0)
      if time_left >= 0 { _ = lost.pop() }
      time_left = -1
    }

    sail(edit race, pause)
    time_left -= pause
    crew = race.player.raft.crew
    expect (crew.idle + lost).sorted_by(one => Int(one)) == crew.boarded.sorted_by(one => Int(one))
    expect race.in_eddy(:player)?.species == if time_left >= 0 { lost.last() } else { none }
  }
}
