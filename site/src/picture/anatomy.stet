// Where the passengers sit, measured from the keel. Drawing and pointing both go by this.
import math { pi }
import ../rules/paddles { paddle_reach }
import ../rules/point { Point }
import ../rules/species { Species }
import ../rules/stones { Pair, Stone }

// How far the middle of each shell is from its paddle's hub.
pub const shell_distance = paddle_reach - 18.0

pub fn perch_of(species: Species) -> Point {
  Point { x: -150.0 + 75.0 * F64(Int(species)), y: -232.0 }
}

// Both ends of a belt run at the same share of their stones' radii, which keeps the gearing true.
pub fn pulley_radius(stone: Stone) -> F64 { 0.66 * stone.radius() }

// A crab sits in the upper nook between its stones.
pub fn nook_of(pair: Pair) -> Point { pair.middle() + Point.polar(20.0, pair.bearing() - pi / 2.0) }
