// The cluster of stones that both rafts are made of.
import json { Json }
import ./point { Point }

pub table Girth | radius: F64 {
  small         | 24.0
  medium        | 36.0
  large         | 54.0
}

// The stones run from bow to stern. `x` is measured from the raft's middle, and `height` from its
// keel.
pub table Stone | x: F64 | height: F64 | girth: Girth {
  bow           | -302.0 | 203.0       | :medium
  a             | -237.0 | 174.0       | :medium
  b             | -208.0 | 88.0        | :large
  c             | -133.0 | 70.0        | :small
  d             | -137.0 | 143.0       | :medium
  e             | -73.0  | 61.0        | :medium
  f             | -47.0  | 147.0       | :large
  g             | -13.0  | 63.0        | :small
  h             | 43.0   | 141.0       | :medium
  i             | 64.0   | 54.0        | :large
  j             | 103.0  | 138.0       | :small
  k             | 174.0  | 108.0       | :large
  l             | 249.0  | 83.0        | :small
  m             | 237.0  | 172.0       | :medium
  stern         | 302.0  | 203.0       | :medium
}

pub Stone is Json

pub fn Stone.radius(self) -> F64 { @girth.radius }
pub fn Stone.center(self) -> Point { Point { x: @x, y: -@height } }

// Barnacles are the same size on every stone, so any two rings can mesh.
pub fn Stone.tooth_count(self) -> Int { (@radius() / 3.0).to_int_clamped(1, 99) }

// A rocker has a float beneath it, so it's where the waves get into the machine.
pub fn Stone.is_rocker(self) -> Bool { self is :bow | :stern }

pub data Pair is Json { west: Stone, east: Stone }

pub fn Pair.new(west: Stone, east: Stone) -> Pair { Pair { west, east } }

pub fn Pair.length(self) -> F64 { @west.center().distance_to(@east.center()) }
pub fn Pair.bearing(self) -> F64 { (@east.center() - @west.center()).angle() }

// The point that's halfway between the two rims.
pub fn Pair.middle(self) -> Point {
  along = (@length() + @west.radius() - @east.radius()) / 2.0
  @west.center() + Point.polar(along, @bearing())
}

// The stones that touch, where gears mesh and a crab can reach across.
pub const contacts: List<Pair> = [
  Pair(:bow, :a), Pair(:a, :b), Pair(:b, :c), Pair(:b, :d), Pair(:c, :e), Pair(:d, :f),
  Pair(:e, :f), Pair(:e, :g), Pair(:f, :h), Pair(:g, :i), Pair(:h, :i), Pair(:h, :j),
  Pair(:j, :k), Pair(:k, :l), Pair(:k, :m), Pair(:m, :stern),
]

// The gaps that weed can stretch across.
pub const gaps: List<Pair> = [
  Pair(:bow, :b), Pair(:a, :c), Pair(:a, :d), Pair(:d, :c), Pair(:d, :e), Pair(:c, :g),
  Pair(:f, :g), Pair(:g, :h), Pair(:i, :j), Pair(:i, :k), Pair(:j, :m), Pair(:m, :l),
  Pair(:l, :stern),
]
