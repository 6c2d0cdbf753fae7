// A raft in motion: waves lift the floats, floats turn the stones, and paddles push the water.
import math { pi }
import ./crew { Crew }
import ./engine { Engine, rocker_of }
import ./gait { gait_of }
import ./paddles { Paddle, driven_paddles, float_lag }
import ./sea { Sea }
import ./stones { Stone }

// A float's notched reed runs against a knob of this radius, in the middle of its rocker.
pub const knob_radius = 9.0

pub const rockers: List<Stone> = [:bow, :stern]

const inertia = 6.0

// Distances are in meters to the west. Only `advance` can move a raft or turn anything on it.
pub type Raft {
  pub crew: Crew,
  pub readonly distance: F64 = 0.0,
  pub readonly speed: F64 = 0.0,
  turns: List<F64>,
  ring_slips: List<F64>,
}
  claim @turns.size == Stone.all.size and @ring_slips.size == Stone.all.size

pub fn Raft.new() -> Raft {
  Raft { crew: Crew(), turns: Stone.all.map(_ => 0.0), ring_slips: Stone.all.map(_ => 0.0) }
}

// The radians that a stone has turned ahead, which is counterclockwise.
pub fn Raft.turn(self, stone: Stone) -> F64 { @turns[Int(stone)] }

// The same for the ring of barnacles on a stone.
pub fn Raft.ring_turn(self, stone: Stone) -> F64 { @turn(stone) + @ring_slips[Int(stone)] }

// How far a rocker's float has dropped below the waterline.
pub fn Raft.float_drop(self, rocker: Stone) -> F64 { @turn(rocker) * knob_radius }

pub fn Raft.paddles(self) -> List<Paddle> { driven_paddles(@crew.engine, @crew.draft()) }

// How a hull sits on the waves: the y of its waterline's middle, and its clockwise tilt.
pub data Pose { heave: F64, pitch: F64 }

pub fn pose_on(sea: Sea) -> Pose {
  stations = [-240.0, -160.0, -80.0, 0.0, 80.0, 160.0, 240.0]
  slope = stations.sum(x => x * sea.surface(x)) / stations.sum(x => x * x)

  // A hull that tilted as far as the water does would be too hard to build on.
  Pose { heave: stations.sum(x => sea.surface(x)) / F64(stations.size), pitch: slope / 2.0 }
}

pub fn float_x(rocker: Stone) -> F64 { rocker.x - knob_radius }

// A proof about floats needs some range, and the whole supply only makes a draft of 168.
spec fn is_sane(draft: Int) -> Bool { 0 <= draft <= 1_000_000 }

// A raft that rides lower has more water to push aside.
pub fn drag(speed: F64, draft: Int) -> F64 {
  claim if speed == 0.0 and is_sane(draft) { result == 0.0 }

  F64(draft + 50) / 110.0 * (speed + 0.05 * speed * speed.abs())
}

spec fn has_stroke(engine: Engine) -> Bool {
  any stone, chain in engine.chains {
    engine.parts.has(:scallop(stone)) and chain.any(link => link.coupling == :ratchet)
  }
}

pub fn Raft.advance(edit self, sea: Sea, seconds: F64) {
  claim identical(@crew, old @crew)

  // A stone that has no chain back to the waves doesn't turn.
  claim every stone: Stone {
    @crew.engine.moves(stone) or identical(@turn(stone), (old self).turn(stone))
  }

  // Nor does its ring.
  claim every stone: Stone {
    @crew.engine.moves(stone) or identical(@ring_turn(stone), (old self).ring_turn(stone))
  }

  // A raft at rest stays there, unless the waves reach a scallop by way of a crab.
  spec is_in_range =
    seconds.is_finite() and (old @distance).is_finite() and is_sane(old @crew.draft())
  claim if old @speed == 0.0 and not has_stroke(@crew.engine) and is_in_range {
    @speed == 0.0 and @distance == old @distance
  }

  if seconds <= 0.0 { return }
  paddles = @paddles()
  var thrust = 0.0
  for rocker in rockers {
    invariant identical((@crew, @speed, @distance), old (@crew, @speed, @distance))
    invariant thrust == 0.0 or has_stroke(@crew.engine)

    swing = @swing(rocker, sea, seconds / float_lag(paddles, rocker))
    @turn_stones(rocker, swing)
    for paddle in paddles {
      invariant thrust == 0.0 or has_stroke(@crew.engine)

      if paddle.rocker == rocker { thrust += paddle.thrust(swing / seconds) }
    }
  }

  @speed += (thrust - drag(@speed, @crew.draft())) / inertia * seconds
  @distance += @speed * seconds
}

// The radians that a rocker turns as its float chases the surface for this many of its lags.
fn Raft.swing(self, rocker: Stone, sea: Sea, lags: F64) -> F64 {
  pose = pose_on(sea)
  x = float_x(rocker)
  water = sea.surface(x) - pose.heave - pose.pitch * x
  (water - @float_drop(rocker)) * (1.0 - (-lags).exp()) / knob_radius
}

fn Raft.turn_stones(edit self, rocker: Stone, swing: F64) {
  for stone, chain in @crew.engine.chains {
    if rocker_of(stone, chain) != rocker { continue }
    turn = gait_of(chain).rim_travel(swing * rocker.radius()) / stone.radius()
    @turns[Int(stone)] += turn

    // A driven ring slips on its stone until the teeth mesh, but only as the waves turn it.
    if chain.last() is some(link) and link.coupling == :mesh {
      most = turn.abs() / 2.0
      @ring_slips[Int(stone)] += @turn_to_mesh(stone, link.across_from(stone)).clamp(-most, most)
    }
  }
}

// The least turn that would put this ring's teeth in the gaps of its driver's.
fn Raft.turn_to_mesh(self, stone: Stone, driver: Stone) -> F64 {
  half_tooth = pi / F64(stone.tooth_count())
  bearing = (stone.center() - driver.center()).angle()
  rolled = (@ring_turn(driver) + bearing) * driver.radius() / stone.radius()
  meshed = half_tooth - rolled - bearing - pi
  (meshed - @ring_turn(stone) + half_tooth).floor_mod(2.0 * half_tooth) - half_tooth
}
