// Whatever is drawn moving has to move with the stone that's drawn beneath it.
import test_tabs { BrowserTab, css, open_tab, wait }
import ../helpers/keys { fit_by_keys, pull_by_keys }
import ../helpers/looking { angle_of, angles, numbers_in, position_of }
import ../rules/parts { Part }
import ../rules/point { Point }
import ../rules/setups { belt, ratchet }
import ../rules/stones { Pair }

with test_tabs

const long_belt = Part.weed(Pair(:bow, :b))

fn afloat_with(parts: [Part]) -> BrowserTab {
  tab = open_tab("/")
  tab.set_frame_rate(20)
  fit_by_keys(tab, parts)
  wait(500ms)
  tab
}

fn ring_angle(tab: BrowserTab, stone: Stone) -> F64 {
  ring = ".player .part.barnacles > [transform^='{moved_to(stone.center())}']"
  numbers_in(tab, ring, "transform")[2]
}

test "a ring of barnacles turns just as its stone does, however that's driven" {
  set_time_limit(120s)
  engines: List<(List<Part>, Pair, Bool)> = [
    ([], Pair(:bow, :a), true),
    ([], Pair(:m, :stern), true),
    ([ratchet], Pair(:a, :b), true),
    ([ratchet, belt], Pair(:c, :e), true),
    ([ratchet], Pair(:e, :f), false),
  ]
  (drive, gears, is_driven) = engines[each(0..5)]
  tab = afloat_with(drive + [:barnacles(gears.west), :barnacles(gears.east)])
  for stone in [gears.west, gears.east] {
    var travel = 0.0
    for _ in 0..5 {
      before = (angle_of(tab, stone), ring_angle(tab, stone))
      wait(1s)
      turned = angle_of(tab, stone) - before.0
      travel += turned.abs()

      // Each of the four angles is rounded to a tenth of a degree.
      expect (ring_angle(tab, stone) - before.1).is_near(turned, 0.2)
    }

    expect if is_driven { travel > 180.0 } else { travel == 0.0 }
  }
}

test "a belt and a paddle go with their own stone, at either end of the raft" {
  (pair, hub) = each((Pair(:bow, :b), Stone.b), (Pair(:l, :stern), Stone.l))
  tab = afloat_with([:weed(pair), :scallop(hub)])
  var travel = 0.0
  for _ in 0..5 {
    wait(1s)
    degrees = angle_of(tab, hub)
    travel += degrees.abs()
    expect numbers_in(tab, ".player .part.scallop > g", "transform")
      == [hub.x, -hub.height, degrees]
    run = numbers_in(tab, ".player .belt", "stroke-dashoffset")[0]
    expect run.is_near(degrees.to_radians() * 0.66 * hub.radius(), 0.1)
  }

  expect travel > 180.0
}

// Where the crab's two legs and its arm end on the west side, and then on the east.
fn limb_tips(tab: BrowserTab) -> List<Point> {
  List.filled_by(6, limb => {
    kind = if limb % 3 < 2 { "leg" } else { "arm" }
    path = numbers_in(tab, ".player .part.crab > .{kind}:nth-of-type({limb + 1})", "d")
    Point { x: path[4], y: path[5] }
  })
}

test "one side of a crab rides the stone that drives it, and the other hauls the one that it drives" {
  set_time_limit(120s)
  engines: List<(List<Part>, Stone, Stone)> = [
    ([ratchet], :bow, :a),
    ([:crab(Pair(:m, :stern))], :stern, :m),
    ([long_belt, :crab(Pair(:b, :c))], :b, :c),
    ([long_belt, :crab(Pair(:a, :b))], :b, :a),
  ]
  (parts, driver, driven) = engines[each(0..4)]
  tab = afloat_with(parts)
  stones = if driver.x < driven.x { [driver, driven] } else { [driven, driver] }
  var tips = limb_tips(tab), degrees = stones.map(it => angle_of(tab, it)), frames_carried = [0; 6]

  // This is one whole wave, so the driver goes both ways.
  for _ in 0..100 {
    wait(50ms)
    (new_tips, new_degrees) = (limb_tips(tab), stones.map(it => angle_of(tab, it)))
    is_carried = List.filled_by(6, limb => {
      at = limb / 3
      (stone, turned) = (stones[at], (new_degrees[at] - degrees[at]).to_radians())
      hold = tips[limb] - stone.center()
      hold.length() < stone.radius()
        and new_tips[limb].distance_to(stone.center() + hold.rotated(turned)) < 0.25
    })

    // Limbs take turns to reach back for a new hold, so the crab never lets go of either stone.
    expect is_carried[..3].has(true) and is_carried[3..].has(true)
    for limb in 0..6 {
      if is_carried[limb] { frames_carried[limb] += 1 }
    }

    claws = [1, 2].map(nth => position_of(tab, ".player .part.crab > g:nth-of-type({nth})"))
    expect claws == [new_tips[2], new_tips[5]]
    (tips, degrees) = (new_tips, new_degrees)
  }

  expect angle_of(tab, driven) < -360.0 and frames_carried.all(count => count > 50)
}

test "parts that no wave reaches are drawn stock-still" {
  tab = afloat_with([:crab(Pair(:c, :e)), :weed(Pair(:c, :g)), :scallop(:g)])
  tips = limb_tips(tab)
  wait(1s)
  expect limb_tips(tab) == tips
  expect numbers_in(tab, ".player .belt", "stroke-dashoffset") == [0.0]
  expect numbers_in(tab, ".player .part.scallop > g", "transform") == [-13.0, -63.0, 0.0]
}

test "a ring stops where it is when the part that drove it is pulled out" {
  tab = afloat_with([ratchet, :barnacles(:a), :barnacles(:b)])
  before = ring_angle(tab, :b)
  pull_by_keys(tab, ratchet)
  wait(1s)
  expect ring_angle(tab, :b) == before
}

test "a crab keeps its hold when the part that drove it is pulled out" {
  aft_belt = Part.weed(Pair(:l, :stern))
  tab = afloat_with([aft_belt, :crab(Pair(:k, :l))])
  before = limb_tips(tab)
  pull_by_keys(tab, aft_belt)
  wait(1s)
  expect limb_tips(tab) == before
}

test "each float's reed rolls its own rocker's knob without slipping" {
  tab = afloat_with([ratchet, belt, :scallop(:c)])
  for _ in 0..5 {
    wait(700ms)
    for rocker in rockers {
      degrees = angle_of(tab, rocker)
      knob = ".player [transform^='{moved_to(rocker.center())}']:has(> .knob)"
      expect numbers_in(tab, knob, "transform")[2] == degrees

      // The reed is on the knob's west side, 9 from its middle, and the draft is 60.
      float = position_of(tab, ".player .float.{rocker.name}")
      expect float.y.is_near(-60.0 - 9.0 * degrees.to_radians(), 0.1)
    }
  }
}

test "each stone is dyed by the way that it's drawn turning" {
  tab = afloat_with([ratchet, :barnacles(:a), :barnacles(:b), :weed(Pair(:l, :stern))])
  var frames: List<List<F64>> = [angles(tab)]
  for _ in 0..10 {
    wait(500ms)
    frames.push(angles(tab))
  }

  for stone in Stone.all {
    turns = List.filled_by(10, at => frames[at + 1][Int(stone)] - frames[at][Int(stone)])
    dye = match (turns.any(turn => turn < 0.0), turns.any(turn => turn > 0.0)) {
      (true, true) => "rocking"
      (true, false) => "ahead"
      (false, true) => "astern"
      (false, false) => "still"
    }

    expect tab.count(css(".player .stone.{dye}[data-stone={stone.name}]")) == 1
  }

  halos = ["rocking", "ahead", "astern"].map(dye => tab.count(css(".player .halo.{dye}")))
  expect halos == [3, 1, 1]
}
