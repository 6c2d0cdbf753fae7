// What each scallop does with the motion that reaches it.
import math { pi }
import ./engine { Engine, rocker_of }
import ./gait { Gait, gait_of }
import ./point { Point }
import ./sea { Sea }
import ./stones { Stone }

// How far a shell's lip is from the middle of its stone.
const paddle_reach = 74.0

// How far the middle of each shell is from its paddle's hub.
pub const shell_distance = paddle_reach - 18.0

// However it's turned, a shell is drawn reaching at least this far below its middle.
const shell_radius = 14.0

// A paddle bites fully while its hub is between these heights above the waterline.
const lowest_full_bite = -8.0
const highest_full_bite = 34.0
const drowning_depth = 80.0

// On level water, a paddle whose hub is no higher than this nearly always has a shell in.
const highest_always_wet = 4.0

// A dip that's less than this share of a turn isn't made up for, so grazing the water does little.
const briefest_dip = 0.35

// A paddle that the waves reach. `clearance` is the height of its hub above the waterline.
pub data Paddle { stone: Stone, rocker: Stone, gait: Gait, clearance: F64 }

pub fn driven_paddles(engine: Engine, draft: Int) -> List<Paddle> {
  claim every paddle in result {
    engine.parts.has(:scallop(paddle.stone))
      and engine.chains.get(paddle.stone) is some(chain)
      and paddle.gait.is_stroke() == chain.any(link => link.coupling == :ratchet)
  }

  engine.parts.filter_map(part => {
    :scallop(stone) = part else return none
    chain = try engine.chains.get(stone)
    clearance = stone.height - F64(draft)
    Paddle { stone, rocker: rocker_of(stone, chain), gait: gait_of(chain), clearance }
  })
}

// Every rim in a chain moves at one speed, so a smaller stone spins faster.
pub fn Paddle.gearing(self) -> F64 { @rocker.radius() / @stone.radius() }

fn Paddle.wetness(self) -> F64 {
  ((paddle_reach - @clearance) / (paddle_reach - highest_full_bite)).clamp(0.0, 1.0)
}

// From 0 to 1. A sunken paddle loses its bite, since its upper shell pushes the wrong way.
pub fn Paddle.bite(self) -> F64 {
  @wetness() * (1.0 - (lowest_full_bite - @clearance) / drowning_depth).clamp(0.1, 1.0)
}

// The push to the west over a whole turn, while the rocker turns at this many radians a second.
pub fn Paddle.thrust(self, rocker_rate: F64) -> F64 {
  push = @bite() * (@gearing() * rocker_rate).powi(2)
  match @gait {
    :ahead => push
    :astern => -push
    :with_rocker | :against_rocker => 0.0
  }
}

// The middles of a paddle's two shells, measured from the keel.
pub fn shells_of(stone: Stone, turn: F64) -> (Point, Point) {
  spoke = Point.polar(shell_distance, pi / 2.0 - turn)
  (stone.center() + spoke, stone.center() - spoke)
}

// How far the underside of a shell is below the surface, given its middle in the picture.
pub fn depth_of(shell: Point, sea: Sea) -> F64 { shell.y + shell_radius - sea.surface(shell.x) }

// How many times its usual thrust a paddle gives while a shell is this deep. It does a whole turn's
// work in the dip, so one that dips briefly pushes harder while it does.
pub fn Paddle.surge(self, depth: F64) -> F64 {
  share_of_turn =
    ((paddle_reach - @clearance) / (paddle_reach - highest_always_wet)).clamp(briefest_dip, 1.0)
  (depth / shell_radius).clamp(0.0, 1.0) / share_of_turn
}

// The seconds that a rocker's float takes to catch up with the water, which its stiffest paddle
// decides. This is why gearing matters: a long swell waits for a stiff float, but chop has gone by
// before it moves.
pub fn float_lag(paddles: [Paddle], rocker: Stone) -> F64 {
  var stiffness = 0.0
  for paddle in paddles {
    if paddle.rocker != rocker { continue }
    stiffness = max(stiffness, paddle.wetness() * paddle.gearing().powi(2))
  }

  0.02 + 0.35 * stiffness
}
