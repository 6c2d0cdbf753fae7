// The color that strokes leave in the water. It's only for show, and has no part in the race.
import math { pi }
import ./picture/camera { units_per_meter }
import ./rules/paddles { paddle_reach }
import ./rules/point { Point }
import ./rules/race { Race, Side }
import ./rules/stones { Stone }

const bloom_seconds = 3.2

// `spot` is fixed in the water, and is where the bloom would be seen from the starting line.
pub data Bloom { key id: Int, side: Side, spot: Point, born: F64, strength: F64, is_astern: Bool }

// From 0 when it's made to 1 when it's gone.
pub fn Bloom.age(self, now: F64) -> F64 { (now - @born) / bloom_seconds }

pub fn Bloom.seen_from(self, distance: F64) -> Point {
  @spot + Point { x: distance * units_per_meter }
}

pub type Wake {
  pub readonly blooms: List<Bloom> = [],
  half_turns: Map<(Side, Stone), F64> = Map(),
  next_id: Int = 0,
}

pub fn Wake.new() -> Wake { Wake {} }

// A bloom appears each time that a shell sweeps through the bottom of a stroke.
pub fn Wake.follow(edit self, race: Race, side: Side) {
  now = race.sea.seconds
  raft = race.racer(side).raft
  @blooms.retain(bloom => bloom.age(now) < 1.0)
  for paddle in raft.paddles().filter(it => it.gait.is_stroke() and it.bite() > 0.0) {
    half_turns = (raft.turn(paddle.stone) / pi).floor()
    if @half_turns.get((side, paddle.stone)) == half_turns { continue }
    @half_turns[(side, paddle.stone)] = half_turns

    depth = max(paddle_reach - paddle.clearance - 14.0, 20.0)
    spot = Point { x: paddle.stone.x - raft.distance * units_per_meter, y: depth }
    is_astern = paddle.gait == :astern
    @blooms.push(Bloom { id: @next_id, side, spot, born: now, strength: paddle.bite(), is_astern })
    @next_id += 1
  }
}
