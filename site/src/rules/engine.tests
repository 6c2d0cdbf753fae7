import random
import ./parts { places_for }
import ./species { Species }
import ./stones { Pair, contacts }

fn built(parts: [Part]) -> Engine {
  var engine = Engine()
  for part in parts { engine.fit(part) }
  engine
}

fn moving(engine: Engine) -> List<Stone> { Stone.all.filter(stone => engine.moves(stone)) }

// The crab turns stone a, which turns b by gears, and c and then g by belts.
const branching: List<Part> = [
  :crab(Pair(:bow, :a)), :barnacles(:a), :barnacles(:b), :weed(Pair(:a, :c)), :weed(Pair(:c, :g)),
]

fn moving_without(part: Part) -> List<Stone> {
  var engine = built(branching)
  engine.pull(part)
  moving(engine)
}

test "only the rockers of a bare raft move" { expect moving(Engine()) == [:bow, :stern] }

test "parts that were fitted first wake up when the waves reach them" {
  expect moving(built(branching[1..])) == [:bow, :stern]
  expect moving(built(branching.reversed())) == [:bow, :a, :b, :c, :g, :stern]
}

test "pulling a part stops its own branch and no other" {
  expect moving_without(:barnacles(:a)) == [:bow, :a, :c, :g, :stern]
  expect moving_without(:weed(Pair(:a, :c))) == [:bow, :a, :b, :stern]
  expect moving_without(:crab(Pair(:bow, :a))) == [:bow, :stern]
}

test "a part is refused if it's out of reach, in another's place, or would close a loop" {
  expect built([:crab(Pair(:bow, :b))]) fails Misfit.out_of_reach
  expect built([:barnacles(:a), :barnacles(:a)]) fails Misfit.taken
  expect built(branching + [:barnacles(:c)]) fails Misfit.jams
}

test "the part that closes a loop of still stones is refused, and not the one that feeds it" {
  rings: List<Part> = [:barnacles(:a), :barnacles(:b)]
  expect built(rings + [:crab(Pair(:a, :b))]) fails Misfit.jams
  expect moving(built(rings + [:weed(Pair(:bow, :b))])) == [:bow, :a, :b, :stern]
}

test "a third weed would jam with the two still ones, and a still paddle can be fed afterward" {
  weeds: List<Part> = [:weed(Pair(:a, :c)), :weed(Pair(:d, :c))]
  expect built(weeds + [:weed(Pair(:a, :d))]) fails Misfit.jams
  expect built(weeds).would_jam_with(:weed(Pair(:a, :d))) == weeds
  expect built([weeds[0], :scallop(:c), :crab(Pair(:bow, :a))]).moves(:c)
}

test "a part that would join the floats jams with the whole path, and not with a paddle on it" {
  path: List<Part> = [
    :crab(Pair(:bow, :a)), :crab(Pair(:h, :j)), :crab(Pair(:m, :stern)), :weed(Pair(:a, :c)),
    :weed(Pair(:c, :g)), :weed(Pair(:g, :h)),
  ]
  var engine = built(path + [:scallop(:c)])
  expect engine.would_jam_with(:weed(Pair(:j, :m))) == path
  expect engine.fit(:weed(Pair(:j, :m))) fails Misfit.jams
}

// The rest of this file is a plain model, which knows nothing of chains.
fn joints(parts: [Part]) -> List<Pair> {
  var pairs =
    contacts.filter(pair => parts.has(:barnacles(pair.west)) and parts.has(:barnacles(pair.east)))
  for part in parts {
    if part is :weed(pair) | :crab(pair) { pairs.push(pair) }
  }

  pairs
}

fn reached(parts: [Part]) -> List<Stone> {
  var wet = Set.of([Stone.bow, Stone.stern])
  pairs = joints(parts)
  for _ in Stone.all {
    for pair in pairs {
      if wet.has(pair.west) { wet.add(pair.east) }
      if wet.has(pair.east) { wet.add(pair.west) }
    }
  }

  Stone.all.filter(stone => wet.has(stone))
}

// The sea joins the two rockers, and each joint has to join two groups of stones that were apart.
fn is_jammed(parts: [Part]) -> Bool {
  var groups = Stone.all.map(stone => if stone == :stern { Stone.bow } else { stone })
  for pair in joints(parts) {
    (west, east) = (groups[Int(pair.west)], groups[Int(pair.east)])
    if west == east { return true }
    groups = groups.map(group => if group == east { west } else { group })
  }

  false
}

test "any run of fitting and pulling agrees with the model" (picks: List<u8>) {
  places = Species.all.flat_map(places_for)
  var engine = built(branching)
  for pick in picks {
    part = places[Int(pick) % places.size]
    if engine.parts.has(part) {
      engine.pull(part)
    } else if is_jammed(engine.parts + [part]) {
      expect engine.fit(part) fails Misfit.jams
    } else {
      engine.fit(part)
    }

    expect moving(engine) == reached(engine.parts)
  }
}

test "in any order of building, just the parts that close a loop or join the floats are refused" (
  seed: Int,
) {
  var engine = Engine(), rng = random.new(seed), places = Species.all.flat_map(places_for)
  rng.shuffle(edit places)
  for part in places {
    if is_jammed(engine.parts + [part]) {
      expect engine.fit(part) fails Misfit.jams
    } else {
      engine.fit(part)
    }
  }

  for part in engine.parts { expect engine.minus(part).plus(part) is not none }
}

test "the parts that are blamed for a jam are enough to cause it, and each of them is needed" (
  seed: Int,
) {
  var engine = Engine(), rng = random.new(seed), places = Species.all.flat_map(places_for)
  rng.shuffle(edit places)
  for part in places {
    blamed = engine.would_jam_with(part)
    if engine.plus(part) is some(fitted) {
      expect blamed == []
      engine = fitted
    } else {
      expect blamed.all(one => engine.parts.has(one)) and is_jammed(blamed + [part])
      for spared in blamed {
        expect not is_jammed(blamed.filter(one => one != spared) + [part])
      }
    }
  }
}
