// The passengers at work. Nothing here has a clock: each one moves only as its stones turn.
import math { tau }
import ../rules/paddles { shell_distance }
import ../rules/parts { Part }
import ../rules/point { Point }
import ../rules/raft { Raft }
import ../rules/stones { Pair, Stone }
import ./anatomy { nook_of, pulley_radius }
import ./creatures { Carapace, Claw, Shell }
import ./shapes { moved_to, turned_ahead, xy }

pub view Working(part: Part, raft: Raft) {
  match part {
    :barnacles(stone) => <Gear stone={stone} turn={raft.ring_turn(stone)}/>
    :weed(pair) => <Belt pair={pair} turn={raft.turn(pair.west)}/>
    :scallop(stone) => <PaddleWheel stone={stone} turn={raft.turn(stone)}/>
    // Motion may come from either stone, so a crab holds both alike and never has to turn round.
    :crab(pair) => {
      <Limbs nook={nook_of(pair)} stone={pair.west} turn={raft.turn(pair.west)}/>
      <Limbs nook={nook_of(pair)} stone={pair.east} turn={raft.turn(pair.east)}/>
      <g transform="{moved_to(nook_of(pair))} scale(.92)"><Carapace/></g>
    }
  }
}

// Joins up the same corners once for each tooth, where x is measured outward from the rim.
fn around_rim(stone: Stone, corners: [(F64, F64)]) -> Text {
  count = stone.tooth_count()
  var path = ""
  for tooth in 0..count {
    angle = tau * F64(tooth) / F64(count)
    path.add("M")
    for (x, y) in corners {
      path.add("{xy(Point { x: stone.radius() + x, y }.rotated(angle))} ")
    }

    path.add("z")
  }

  path
}

view Gear(stone: Stone, turn: F64) {
  <g transform="{moved_to(stone.center())} {turned_ahead(turn)}"><Ring stone={stone}/></g>
}

view Ring(stone: Stone) {
  <circle class="crust" r={stone.radius() - 4.0}/>
  <path
    class="teeth"
    d={around_rim(stone, [(-7.0, -6.5), (5.5, -3.2), (5.5, 3.2), (-7.0, 6.5), (-8.5, 0.0)])}
  />
  <path class="mouths" d={around_rim(stone, [(5.0, -2.0), (5.0, 2.0)])}/>
}

// The belt runs counterclockwise round its two pulleys.
fn belt_path(pair: Pair) -> Text {
  (west, east) = (pulley_radius(pair.west), pulley_radius(pair.east))
  spread = ((west - east) / pair.length()).acos()
  (over, under) = (pair.bearing() - spread, pair.bearing() + spread)
  (west_wrap, east_wrap) = if west > east { (1, 0) } else { (0, 1) }
  "M{on_pulley(pair.west, over)}A{west} {west} 0 {west_wrap} 0 {on_pulley(pair.west, under)}"
    + "L{on_pulley(pair.east, under)}A{east} {east} 0 {east_wrap} 0 {on_pulley(pair.east, over)}z"
}

fn on_pulley(stone: Stone, angle: F64) -> Text {
  xy(stone.center() + Point.polar(pulley_radius(stone), angle))
}

view Belt(pair: Pair, turn: F64) {
  <g class="belt" stroke-dashoffset={(-turn * pulley_radius(pair.west)).round_to(1)}>
    <Strands pair={pair}/>
  </g>
}

view Strands(pair: Pair) {
  path = belt_path(pair)

  <path class="fronds" d={path}/>
  <path class="strand" d={path}/>
  <path class="bladders" d={path}/>
}

view PaddleWheel(stone: Stone, turn: F64) {
  <g transform="{moved_to(stone.center())} {turned_ahead(turn)}">
    <path class="sinew" d="M0 {16.0 - shell_distance}V{shell_distance - 16.0}"/>
    <g transform="translate(0 {-shell_distance}) scale(.9)"><Shell/></g>
    <g transform="translate(0 {shell_distance}) scale(-.9)"><Shell/></g>
    <circle class="pearl" r="7"/>
  </g>
}

// Where a limb holds a stone. It's carried along for most of a stride, and then reaches back.
fn grip(stone: Stone, turn: F64, nook: Point, beat: F64) -> Point {
  stride = 44.0 / stone.radius()
  phase = (turn * 0.7 / stride + beat).floor_mod(1.0)
  carried = if phase < 0.7 { phase / 0.7 } else { (1.0 - phase) / 0.3 }
  angle = (nook - stone.center()).angle() + stride * (0.5 - carried)
  stone.center() + Point.polar(max(stone.radius() - 19.0, 12.0), angle)
}

fn limb(nook: Point, tip: Point, bend: F64) -> Text {
  joint = (nook + tip * 2.0) / 3.0 + Point { y: bend }
  "M{xy(nook)}L{xy(joint)} {xy(tip)}"
}

// One side of a crab, whose two legs and claw take turns to hold a stone.
view Limbs(nook: Point, stone: Stone, turn: F64) {
  for leg in 0..2 {
    <path class="leg" d={limb(nook, grip(stone, turn, nook, 0.25 + F64(leg) / 2.0), -7.0)}/>
  }

  claw = grip(stone, turn, nook, 0.0)

  <path class="arm" d={limb(nook, claw, 5.0)}/>
  <g transform="{moved_to(claw)} {turned_ahead(-(claw - nook).angle())}"><Claw/></g>
}
