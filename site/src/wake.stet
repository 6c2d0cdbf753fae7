// The color that strokes leave in the water. It's only for show, and has no part in the race.
import math { pi }
import ./picture/camera { units_per_meter }
import ./picture/deck { Deck }
import ./rules/point { Point }
import ./rules/race { Side }
import ./rules/raft { Raft }
import ./rules/sea { Sea }
import ./rules/stones { Stone }

const bloom_seconds = 3.2

// `spot` is fixed in the water, and is where the bloom would be seen from the starting line.
pub data Bloom { key id: Int, side: Side, spot: Point, born: F64, strength: F64, is_astern: Bool }

// From 0 when it's made to 1 when it's gone.
pub fn Bloom.age(self, now: F64) -> F64 { (now - @born) / bloom_seconds }

pub fn Bloom.seen_from(self, distance: F64, sea: Sea) -> Point {
  x = @spot.x + distance * units_per_meter
  Point { x, y: @spot.y + sway(x, sea) }
}

fn sway(x: F64, sea: Sea) -> F64 { 0.6 * sea.surface(x) }

pub type Wake {
  pub readonly blooms: List<Bloom> = [],
  half_turns: Map<(Side, Stone), F64> = Map(),
  next_id: Int = 0,
}

pub fn Wake.new() -> Wake { Wake {} }

// A paddle leaves a bloom at its first push in each half turn.
pub fn Wake.follow(edit self, side: Side, raft: Raft, sea: Sea) {
  now = sea.seconds
  @blooms.retain(bloom => bloom.age(now) < 1.0)
  for push in raft.pushes {
    (paddle, shell) = (push.paddle, Deck(raft, sea).locate(push.shell))
    half_turns = (raft.turn(paddle.stone) / pi).floor()
    if @half_turns.get((side, paddle.stone)) == half_turns { continue }
    @half_turns[(side, paddle.stone)] = half_turns

    spot = shell - Point { x: raft.distance * units_per_meter, y: sway(shell.x, sea) }
    is_astern = paddle.gait == :astern
    @blooms.push(Bloom { id: @next_id, side, spot, born: now, strength: paddle.bite(), is_astern })
    @next_id += 1
  }
}
