// A raft in motion: waves lift the floats, floats turn the stones, and paddles push the water.
import math { pi }
import ./crew { Crew }
import ./engine { Engine, rocker_of }
import ./gait { gait_of }
import ./paddles { Paddle, depth_of, driven_paddles, float_lag, shells_of }
import ./point { Point }
import ./sea { Sea }
import ./stones { Stone }

// A float's notched reed runs against a knob of this radius, in the middle of its rocker.
pub const knob_radius = 9.0

pub const rockers: List<Stone> = [:bow, :stern]

const inertia = 6.0

// One paddle's force to the west, and the middle of the shell that gave it, measured from the keel.
pub data Push { paddle: Paddle, shell: Point, force: F64 }

// Distances are in meters to the west. Only `advance` can move a raft or turn anything on it.
pub type Raft {
  pub crew: Crew,
  pub readonly distance: F64 = 0.0,
  pub readonly speed: F64 = 0.0,
  // These are from the latest step.
  pub readonly pushes: List<Push> = [],
  turns: List<F64>,
  ring_slips: List<F64>,
}
  claim @turns.size == Stone.all.size and @ring_slips.size == Stone.all.size

pub fn Raft.new(take crew: Crew = Crew()) -> Raft {
  Raft { crew, turns: Stone.all.map(_ => 0.0), ring_slips: Stone.all.map(_ => 0.0) }
}

// The radians that a stone has turned ahead, which is counterclockwise.
pub fn Raft.turn(self, stone: Stone) -> F64 { @turns[Int(stone)] }

// The same for the ring of barnacles on a stone.
pub fn Raft.ring_turn(self, stone: Stone) -> F64 { @turn(stone) + @ring_slips[Int(stone)] }

// How far a rocker's float has dropped below the waterline.
pub fn Raft.float_drop(self, rocker: Stone) -> F64 { @turn(rocker) * knob_radius }

pub fn Raft.paddles(self) -> List<Paddle> { driven_paddles(@crew.engine, @crew.draft()) }

// How a hull sits on the waves: the y of its waterline's middle, and its clockwise tilt.
pub data Pose { heave: F64, pitch: F64 }

// Where a point that's measured from the keel is in the picture.
pub fn Pose.locate(self, aboard: Point, draft: Int) -> Point {
  (aboard + Point { y: F64(draft) }).rotated(@pitch) + Point { y: @heave }
}

pub fn pose_on(sea: Sea) -> Pose {
  stations = [-240.0, -160.0, -80.0, 0.0, 80.0, 160.0, 240.0]
  slope = stations.sum(x => x * sea.surface(x)) / stations.sum(x => x * x)

  // A hull that tilted as far as the water does would be too hard to build on.
  Pose { heave: stations.sum(x => sea.surface(x)) / F64(stations.size), pitch: slope / 2.0 }
}

pub fn float_x(rocker: Stone) -> F64 { rocker.x - knob_radius }

// A proof about floats needs some range, and the whole supply only makes a draft of 168.
spec fn is_sane(draft: Int) -> Bool { 0 <= draft <= 1_000_000 }

// A raft that rides lower has more water to push aside.
pub fn drag(speed: F64, draft: Int) -> F64 {
  claim if speed == 0.0 and is_sane(draft) { result == 0.0 }

  F64(draft + 50) / 110.0 * (speed + 0.05 * speed * speed.abs())
}

// The speed at which the drag would balance this thrust.
pub fn steady_speed(thrust: F64, draft: Int) -> F64 {
  10.0 * ((1.0 + 22.0 * thrust / F64(draft + 50)).sqrt() - 1.0)
}

spec fn has_stroke(engine: Engine) -> Bool {
  any stone, chain in engine.chains {
    engine.parts.has(:scallop(stone)) and chain.any(link => link.coupling == :ratchet)
  }
}

pub fn Raft.advance(edit self, sea: Sea, seconds: F64) {
  claim identical(@crew, old @crew)

  // A stone that has no chain back to the waves doesn't turn.
  claim every stone: Stone {
    @crew.engine.moves(stone) or identical(@turn(stone), (old self).turn(stone))
  }

  // Nor does its ring.
  claim every stone: Stone {
    @crew.engine.moves(stone) or identical(@ring_turn(stone), (old self).ring_turn(stone))
  }

  // A raft at rest stays there, unless the waves reach a scallop by way of a crab.
  spec is_in_range =
    seconds.is_finite() and (old @distance).is_finite() and is_sane(old @crew.draft())
  claim if old @speed == 0.0 and not has_stroke(@crew.engine) and is_in_range {
    @speed == 0.0 and @distance == old @distance
  }

  // Nothing but the pushes and the drag changes its speed, and no shell pushes on air.
  claim if seconds > 0.0 {
    net = @pushes.sum(push => push.force) - drag(old @speed, @crew.draft())
    identical(@speed, old @speed + net / inertia * seconds)
  }

  claim if seconds > 0.0 {
    every push in @pushes { @is_from_wet_shell(push, sea) }
  }

  if seconds <= 0.0 { return }
  paddles = @paddles()
  bow_swing = @swing(:bow, sea, seconds / float_lag(paddles, :bow))
  stern_swing = @swing(:stern, sea, seconds / float_lag(paddles, :stern))
  @turn_stones(:bow, bow_swing)
  @turn_stones(:stern, stern_swing)
  @pushes = paddles.filter_map(paddle => {
    swing = if paddle.rocker == :bow { bow_swing } else { stern_swing }
    @push_of(paddle, swing / seconds, sea)
  })

  prove has_stroke(@crew.engine) or every paddle in paddles { not paddle.gait.is_stroke() }
  prove has_stroke(@crew.engine) or @pushes.is_empty()
  thrust = @pushes.sum(push => push.force)
  prove has_stroke(@crew.engine) or thrust == 0.0
  @speed += (thrust - drag(@speed, @crew.draft())) / inertia * seconds
  @distance += @speed * seconds
}

fn Raft.depth(self, shell: Point, sea: Sea) -> F64 {
  depth_of(pose_on(sea).locate(shell, @crew.draft()), sea)
}

spec fn Raft.is_from_wet_shell(self, push: Push, sea: Sea) -> Bool {
  hub = push.paddle.stone
  (one, other) = shells_of(hub, @turn(hub))
  @crew.engine.parts.has(:scallop(hub))
    and (identical(push.shell, one) or identical(push.shell, other))
    and @depth(push.shell, sea) > 0.0
}

// A paddle pushes with its deeper shell, if that's in the water.
fn Raft.push_of(self, paddle: Paddle, rocker_rate: F64, sea: Sea) -> Push? {
  (one, other) = shells_of(paddle.stone, @turn(paddle.stone))
  shell = if @depth(one, sea) >= @depth(other, sea) { one } else { other }
  depth = @depth(shell, sea)
  force = paddle.thrust(rocker_rate) * paddle.surge(depth)
  if paddle.gait.is_stroke() and depth > 0.0 and force != 0.0 {
    Push { paddle, shell, force }
  } else {
    none
  }
}

// The radians that a rocker turns as its float chases the surface for this many of its lags.
fn Raft.swing(self, rocker: Stone, sea: Sea, lags: F64) -> F64 {
  pose = pose_on(sea)
  x = float_x(rocker)
  water = sea.surface(x) - pose.heave - pose.pitch * x
  (water - @float_drop(rocker)) * (1.0 - (-lags).exp()) / knob_radius
}

fn Raft.turn_stones(edit self, rocker: Stone, swing: F64) {
  claim identical((@crew, @speed, @distance), old (@crew, @speed, @distance))
  claim every stone: Stone {
    @crew.engine.moves(stone) or identical(@turn(stone), (old self).turn(stone))
  }

  for stone, chain in @crew.engine.chains {
    if rocker_of(stone, chain) != rocker { continue }
    turn = gait_of(chain).rim_travel(swing * rocker.radius()) / stone.radius()
    @turns[Int(stone)] += turn

    // A driven ring slips on its stone until the teeth mesh, but only as the waves turn it.
    if chain.last() is some(link) and link.coupling == :mesh {
      most = turn.abs() / 2.0
      @ring_slips[Int(stone)] += @turn_to_mesh(stone, link.across_from(stone)).clamp(-most, most)
    }
  }
}

// The least turn that would put this ring's teeth in the gaps of its driver's.
fn Raft.turn_to_mesh(self, stone: Stone, driver: Stone) -> F64 {
  half_tooth = pi / F64(stone.tooth_count())
  bearing = (stone.center() - driver.center()).angle()
  rolled = (@ring_turn(driver) + bearing) * driver.radius() / stone.radius()
  meshed = half_tooth - rolled - bearing - pi
  (meshed - @ring_turn(stone) + half_tooth).floor_mod(2.0 * half_tooth) - half_tooth
}
