import ./parts { Part }
import ./stones { Pair }

const swell = Sea { swell: 1.0 }
const chop = Sea { chop: 1.0 }

const ratchet = Part.crab(Pair(:bow, :a))
const high_gear: List<Part> = [ratchet, :weed(Pair(:a, :c)), :scallop(:c)]
const low_gear: List<Part> = [:barnacles(:bow), :barnacles(:a), :crab(Pair(:a, :b)), :scallop(:b)]

fn raft_with(parts: [Part]) -> Raft {
  var raft = Raft()
  for part in parts {
    raft.crew.board(part.species())
    raft.crew.fit(part)
  }

  raft
}

fn after_a_minute(take raft: Raft, sea: Sea) -> Raft {
  for step in 0..3000 { raft.advance(Sea { ..sea, seconds: F64(step) * 0.02 }, 0.02) }
  raft
}

fn meters(parts: [Part], sea: Sea) -> F64 { after_a_minute(raft_with(parts), sea).distance }

test "nothing moves on a flat sea" {
  raft = raft_with(high_gear)
  expect after_a_minute(raft, Sea {}) == raft
}

test "a raft goes nowhere if any part of its only stroke is missing" {
  missing = each(0..3)
  expect meters(high_gear.filter(part => part != high_gear[missing]), each(swell, chop)) == 0.0
}

test "without a crab, a paddle rocks and gets nowhere" {
  raft = after_a_minute(raft_with([:weed(Pair(:bow, :b)), :scallop(:b)]), swell)
  expect raft.turn(:b) != 0.0 and raft.distance == 0.0
}

test "a pair of gears after the crab turns the paddle astern" {
  expect meters([ratchet, :barnacles(:a), :barnacles(:b), :scallop(:b)], swell) < -30.0
}

test "a belt to a stone of two thirds the size turns it half as fast again" {
  raft = after_a_minute(raft_with(high_gear), swell)
  expect (raft.turn(:c) / raft.turn(:a)).is_near(1.5, 0.0001)
}

test "swell favors high gear, and chop favors low" {
  expect meters(high_gear, swell) > 1.5 * meters(low_gear, swell)
  expect meters(low_gear, chop) > 1.5 * meters(high_gear, chop)
}

test "a paddle that can't reach the water does nothing" {
  expect meters([ratchet, :scallop(:a)], swell) == 0.0
}

test "a second paddle speeds a raft up, and an idle turtle slows it down" {
  plain = meters(high_gear, swell)
  expect meters(high_gear + [:weed(Pair(:c, :g)), :scallop(:g)], swell) > 1.3 * plain

  var laden = raft_with(high_gear)
  laden.crew.board(:turtle)
  expect after_a_minute(laden, swell).distance < 0.95 * plain
}
