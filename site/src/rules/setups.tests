// What the tests of both the rules and the page start from.
import ./parts { Part }
import ./race { Race, Side }
import ./rival { Rival, Skill }
import ./stones { Pair }

// The three parts that the page's lessons teach. They paddle in high gear.
pub const ratchet = Part.crab(Pair(:bow, :a))
pub const belt = Part.weed(Pair(:a, :c))
pub const paddle = Part.scallop(:c)
pub const taught_engine: List<Part> = [ratchet, belt, paddle]

// Fits the taught engine on these rafts, so that the clock starts with the next step.
pub fn under_way(take race: Race, sides: [Side] = [:player]) -> Race {
  for side in sides {
    for part in taught_engine { expect race.play(side, :fit(part)) }
  }

  race
}

// Two minds sail a race or a leg to its end. `seeds` has the player's, and then the rival's.
pub fn duel(edit race: Race, seeds: [Int], skill: Skill, legs_to_come: Int) {
  // Both rafts start the clock alike.
  if race.phase == :adrift {
    for side in Side.all { expect race.play(side, :toss(:barnacles)) }
  }

  var minds = seeds.map(seed => Rival(seed))
  while not race.is_over() {
    for side in Side.all {
      for move in minds[Int(side)].think(race.vantage(side), skill, 0.05, legs_to_come) {
        expect race.play(side, move)
      }
    }

    race.advance(0.05)
  }
}
