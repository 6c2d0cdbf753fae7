// Where the passengers sit, measured from the keel. Drawing and pointing both go by this.
import math { pi }
import ../rules/paddles { shells_of }
import ../rules/parts { Part }
import ../rules/point { Point }
import ../rules/raft { Raft }
import ../rules/species { Species }
import ../rules/stones { Pair, Stone }

pub fn perch_of(species: Species) -> Point {
  Point { x: -150.0 + 75.0 * F64(Int(species)), y: -232.0 }
}

// Both ends of a belt run at the same share of their stones' radii, which keeps the gearing true.
pub fn pulley_radius(stone: Stone) -> F64 { 0.66 * stone.radius() }

// A crab sits in the upper nook between its stones.
pub fn nook_of(pair: Pair) -> Point { pair.middle() + Point.polar(20.0, pair.bearing() - pi / 2.0) }

// Roughly how far a point is from the drawing of a part.
pub fn distance_to_part(point: Point, part: Part, raft: Raft) -> F64 {
  match part {
    :barnacles(stone) => (point.distance_to(stone.center()) - stone.radius()).abs() - 6.0
    :crab(pair) => point.distance_to(nook_of(pair)) - 22.0
    :weed(pair) => distance_to_belt(point, pair) - 5.0
    :scallop(stone) => {
      (one, other) = shells_of(stone, raft.turn(stone))
      to_shell = min(point.distance_to(one), point.distance_to(other))
      min(point.distance_to(stone.center()) - 14.0, to_shell - 18.0)
    }
  }
}

fn distance_to_belt(point: Point, pair: Pair) -> F64 {
  level = (point - pair.west.center()).rotated(-pair.bearing())
  along = (level.x / pair.length()).clamp(0.0, 1.0)
  radius = (1.0 - along) * pulley_radius(pair.west) + along * pulley_radius(pair.east)
  (level.distance_to(Point { x: along * pair.length() }) - radius).abs()
}
