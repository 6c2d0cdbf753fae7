// Where things go in a window of any shape. The origin is the middle of the player's waterline.
import ../rules/course { landing_reach }
import ../rules/point { Point }

// A square of this size is always in view, and the rest of the window is more sea and sky.
const least_size = 800.0

pub const units_per_meter = 26.0
pub const far_scale = 0.42
pub const eddy_radii = Point { x: 52.0, y: 42.0 }

// Nothing on a starting raft rises this far above the level line, even on the crest of a swell.
const raft_height = 255.0

// `skirt` is a strip of the height, at the bottom, that's only there for the footer to cover.
pub data Camera { width: F64 = least_size, height: F64 = least_size, skirt: F64 = 0.0 }

pub fn Camera.fitting(width: Int, height: Int) -> Camera {
  // At this width coach.css gives the footer a second row, which only a tall window has room for.
  skirt = if width <= 560 and 4 * height < 5 * width { 26 } else { 0 }
  shorter_side = F64(max(min(width, height - skirt), 1))
  Camera {
    width: least_size * F64(max(width, 1)) / shorter_side,
    height: least_size * F64(max(height, 1)) / shorter_side,
    skirt: least_size * F64(skirt) / shorter_side,
  }
}

fn Camera.spare_height(self) -> F64 { @height - @skirt - least_size }

pub fn Camera.left(self) -> F64 { -@width / 2.0 }
pub fn Camera.top(self) -> F64 { -585.0 - 0.55 * @spare_height() }
pub fn Camera.horizon(self) -> F64 { -375.0 - 0.2 * @spare_height() }

// The middle of the rival's waterline. A long lead is squeezed, so that it's never out of sight.
pub fn Camera.rival_at(self, meters_ahead: F64) -> Point {
  room = @width / 2.0 - 185.0
  Point { x: -room * (meters_ahead / landing_reach).tanh(), y: -296.0 - 0.12 * @spare_height() }
}

// How much of the window's height is clear above both rafts at the start, from 0 to 1.
pub fn Camera.headroom(self) -> F64 {
  (@rival_at(0.0).y - far_scale * raft_height - @top()) / @height
}

// The eddy where passengers go overboard is astern if there's room, and otherwise below.
pub fn Camera.eddy_at(self) -> Point {
  if @width > 1120.0 {
    Point { x: 485.0, y: 75.0 }
  } else {
    Point { x: 345.0, y: 88.0 + 0.06 * @spare_height() }
  }
}

// The point that's this far across and down the window, each from 0 to 1.
pub fn Camera.point_at(self, across: F64, down: F64) -> Point {
  Point { x: @left() + across * @width, y: @top() + down * @height }
}

// An island crosses the window in the time that it's within reach.
pub fn Camera.land_at(self, meters_ahead: F64) -> Point {
  Point { x: -meters_ahead / landing_reach * (@width / 2.0 - 150.0), y: @horizon() + 4.0 }
}

// On a tall, narrow screen, the spare sky lets an island grow enough to be read and touched.
pub fn Camera.land_scale(self) -> F64 { min(1.0 + @spare_height() / 1600.0, 1.45) }
