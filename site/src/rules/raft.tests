import random
import ./parts { Part, places_for }
import ./setups { ratchet, taught_engine }
import ./species { Species }
import ./stones { Pair, contacts, gaps }
import ./supply { castaways }

const swell = Sea { swell: 1.0 }
const chop = Sea { chop: 1.0 }

const high_gear = taught_engine
const low_gear: List<Part> = [:barnacles(:bow), :barnacles(:a), :crab(Pair(:a, :b)), :scallop(:b)]

fn raft_with(parts: [Part]) -> Raft {
  var raft = Raft()
  for part in parts {
    raft.crew.board(part.species())
    raft.crew.fit(part)
  }

  raft
}

fn after_a_minute(take raft: Raft, sea: Sea) -> Raft {
  for step in 0..3000 { raft.advance(Sea { ..sea, seconds: F64(step) * 0.02 }, 0.02) }
  raft
}

fn meters(parts: [Part], sea: Sea) -> F64 { after_a_minute(raft_with(parts), sea).distance }

test "nothing moves on a flat sea" {
  raft = raft_with(high_gear)
  expect after_a_minute(raft, Sea {}) == raft
}

test "a raft goes nowhere if any part of its only stroke is missing" {
  missing = each(0..3)
  expect meters(high_gear.filter(part => part != high_gear[missing]), each(swell, chop)) == 0.0
}

test "without a crab, a paddle rocks and gets nowhere" {
  raft = after_a_minute(raft_with([:weed(Pair(:bow, :b)), :scallop(:b)]), swell)
  expect raft.turn(:b) != 0.0 and raft.distance == 0.0
}

test "a pair of gears after the crab turns the paddle astern" {
  expect meters([ratchet, :barnacles(:a), :barnacles(:b), :scallop(:b)], swell) < -30.0
}

test "a belt to a stone of two thirds the size turns it half as fast again" {
  raft = after_a_minute(raft_with(high_gear), swell)
  expect (raft.turn(:c) / raft.turn(:a)).is_near(1.5, 0.0001)
}

test "swell favors high gear, and chop favors low" {
  expect meters(high_gear, swell) > 1.5 * meters(low_gear, swell)
  expect meters(low_gear, chop) > 1.5 * meters(high_gear, chop)
}

fn meters_in_30_seconds(parts: [Part], sea: Sea) -> F64 {
  var raft = Raft()
  for species in castaways { raft.crew.board(species) }
  for part in parts { raft.crew.fit(part) }
  for step in 1..=1200 {
    raft.advance(Sea { ..sea, seconds: F64(step) * 0.025 }, 0.025)
  }

  raft.distance
}

test "at the starting weight, the right gear goes half as far again in 30 seconds" {
  expect meters_in_30_seconds(high_gear, swell) > 1.5 * meters_in_30_seconds(low_gear, swell)
  expect meters_in_30_seconds(low_gear, chop) > 1.5 * meters_in_30_seconds(high_gear, chop)
}

test "a paddle that can't reach the water does nothing" {
  expect meters([ratchet, :scallop(:a)], swell) == 0.0
}

test "a second paddle speeds a raft up, and an idle turtle slows it down" {
  plain = meters(high_gear, swell)
  expect meters(high_gear + [:weed(Pair(:c, :g)), :scallop(:g)], swell) > 1.3 * plain

  var laden = raft_with(high_gear)
  laden.crew.board(:turtle)
  expect after_a_minute(laden, swell).distance < 0.95 * plain
}

test "a paddle holds back its own float, and the other float's stones never notice" {
  aft: List<Part> = [:crab(Pair(:m, :stern)), :crab(Pair(:k, :m)), :scallop(:k)]
  both = after_a_minute(raft_with(high_gear + aft), chop)
  var one = raft_with(high_gear + aft)
  one.crew.pull(:scallop(:c))
  one = after_a_minute(one, chop)
  expect one.turn(:c) > 2.0 * both.turn(:c)
  expect one.turn(:k) == both.turn(:k)
}

test "a raft that loses its stroke coasts to a stop" {
  var raft = after_a_minute(raft_with(high_gear), swell)
  raft.crew.pull(high_gear[each(0..3)])
  later = after_a_minute(raft, swell)
  expect raft.speed > 3.0 and 0.0 <= later.speed < 0.01
  expect 10.0 < later.distance - raft.distance < 40.0
}

// Tries most of the places in a random order, which nearly always gives long, branching chains.
pub fn random_raft(seed: Int) -> Raft {
  var raft = Raft(), rng = random.new(seed), places = Species.all.flat_map(places_for)
  rng.shuffle(edit places)
  for part in places[..35] {
    if raft.crew.engine.plus(part) is none { continue }
    raft.crew.board(part.species())
    raft.crew.fit(part)
  }

  raft
}

test "in any engine, each part passes on its neighbor's motion as the field guide says" (
  seed: Int,
) {
  var raft = random_raft(seed)
  engine = copy raft.crew.engine
  for step in 0..30 {
    before = copy raft
    raft.advance(Sea { swell: 0.5, chop: 0.5, seconds: F64(step) * 0.05 }, 0.05)
    rims = Stone.all.map(stone => (raft.turn(stone) - before.turn(stone)) * stone.radius())
    expect Stone.all.all(stone => (rims[Int(stone)].abs() > 0.0) == engine.moves(stone))

    for pair in contacts + gaps {
      (west, east) = (rims[Int(pair.west)], rims[Int(pair.east)])
      is_ringed = [pair.west, pair.east].all(stone => engine.parts.has(:barnacles(stone)))
      if is_ringed and contacts.has(pair) { expect east.is_near(-west, 1e-9) }
      if engine.parts.has(:weed(pair)) { expect east.is_near(west, 1e-9) }
      if engine.parts.has(:crab(pair)) {
        is_fed_from_west = engine.minus(:crab(pair)).moves(pair.west)
        (given, hauled) = if is_fed_from_west { (west, east) } else { (east, west) }
        expect hauled.is_near(given.abs(), 1e-9)
      }
    }
  }
}

// How many teeth a ring has turned past the one that points straight at its neighbor.
fn teeth_past(raft: Raft, stone: Stone, neighbor: Stone) -> F64 {
  bearing = (neighbor.center() - stone.center()).angle()
  (raft.ring_turn(stone) + bearing) / (2.0 * pi) * F64(stone.tooth_count())
}

test "in any engine, rings go their stones' way, and soon mesh and turn exactly with them" (
  seed: Int,
) {
  var raft = random_raft(seed)
  for step in 0..100 {
    before = copy raft
    raft.advance(Sea { swell: 0.5, chop: 0.5, seconds: F64(step) * 0.05 }, 0.05)
    for stone in Stone.all {
      turned = raft.turn(stone) - before.turn(stone)
      slip = if step < 60 { turned.abs() / 2.0 } else { 0.0 }
      expect (raft.ring_turn(stone) - before.ring_turn(stone)).is_near(turned, slip + 1e-9)
    }
  }

  engine = raft.crew.engine
  for pair in contacts {
    (west, east) = (pair.west, pair.east)
    if [west, east].all(stone => engine.moves(stone) and engine.parts.has(:barnacles(stone))) {
      teeth = teeth_past(raft, west, east) + teeth_past(raft, east, west)
      expect teeth.floor_mod(1.0).is_near(0.5, 1e-9)
    }
  }
}

test "any engine is pushed along just as its own paddles turn and dip" (seed: Int) {
  var raft = random_raft(seed)
  sea = Sea { swell: 0.5, chop: 0.5, seconds: 1.0 }
  raft.advance(sea, 0.05)
  (pose, draft) = (pose_on(sea), F64(raft.crew.draft()))

  // A stroke pushes by the square of its rate, and a raft at rest has no drag.
  push = raft.paddles().filter(paddle => paddle.gait.is_stroke()).sum(paddle => {
    (hub, turn) = (paddle.stone.center() + Point { y: draft }, raft.turn(paddle.stone))
    depths = [56.0, -56.0].map(y => {
      shell = (hub + Point { y }.rotated(-turn)).rotated(pose.pitch)
      shell.y + pose.heave - sea.surface(shell.x)
    })

    dipped = (1.0 + max(depths[0], depths[1]) / 14.0).clamp(0.0, 1.0)
    share_of_turn = ((74.0 + hub.y) / 70.0).clamp(0.35, 1.0)
    rate = turn / 0.05
    paddle.bite() * dipped / share_of_turn * rate * rate.abs()
  })

  expect raft.speed.is_near(push / inertia * 0.05, 1e-9)
  expect raft.distance.is_near(raft.speed * 0.05, 1e-9)
}

test "no engine moves on a flat sea" (seed: Int) {
  var raft = random_raft(seed)
  for step in 0..10 { raft.advance(Sea { seconds: F64(step) }, 0.05) }
  expect raft == random_raft(seed)
}

test "any raft that loses all its crabs or all its scallops only slows down" (seed: Int) {
  var raft = random_raft(seed)
  for step in 0..100 {
    raft.advance(Sea { swell: 1.0, seconds: F64(step) * 0.05 }, 0.05)
  }

  lost = each(Species.crab, Species.scallop)
  for part in raft.crew.engine.parts.filter(it => it.species() == lost) { raft.crew.pull(part) }
  for step in 100..140 {
    before = raft.speed
    raft.advance(Sea { swell: 1.0, seconds: F64(step) * 0.05 }, 0.05)
    expect if before == 0.0 { raft.speed == 0.0 } else { 0.0 < raft.speed / before < 1.0 }
  }
}

test "at its steady speed, a raft's drag is its thrust" (thrust: u8, draft: u8) {
  expect drag(steady_speed(F64(thrust), draft), draft).is_near(F64(thrust), 1e-9)
}
