// Where things go in a window of any shape. The origin is the middle of the player's waterline.
import ../rules/course { landing_reach }
import ../rules/point { Point }
import ./frame { Frame }

pub const units_per_meter = 26.0
pub const far_scale = 0.42
pub const eddy_radii = Point { x: 52.0, y: 42.0 }

// Nothing on a raft rises this far above the level line, even on the crest of a swell.
const raft_height = 255.0

// Nor does a paddle on the heaviest raft reach this far below it, in a trough.
const raft_depth = 215.0

// This much is always in view between the header and the footer, from the top of an island's wishes
// down. The rest of the window is more sea and sky.
const least_width = 800.0
const least_height = 770.0

// `pixel` is how many units there are to one of the screen's. `brim` and `skirt` are the strips of
// the height that the header and the footer cover.
pub data Camera { width: F64, height: F64, pixel: F64, brim: F64, skirt: F64 }

pub fn Camera.fitting(frame: Frame) -> Camera {
  (width, height) = (F64(max(frame.width, 1)), F64(max(frame.height, 1)))
  (header, footer) = (F64(frame.header_height()), F64(frame.footer_height()))
  pixel = max(least_width / width, least_height / max(height - header - footer, height / 2.0))
  Camera {
    width: pixel * width,
    height: pixel * height,
    pixel,
    brim: pixel * header,
    skirt: pixel * footer,
  }
}

fn Camera.spare_height(self) -> F64 { @height - @brim - @skirt - least_height }

pub fn Camera.left(self) -> F64 { -@width / 2.0 }
pub fn Camera.top(self) -> F64 { raft_depth - least_height - @brim - 0.55 * @spare_height() }

// Islands are on the horizon, which is well above the top of the rival's raft.
pub fn Camera.horizon(self) -> F64 { -422.0 - 0.2 * @spare_height() }

// The middle of the rival's waterline. A long lead is squeezed, so that it's never out of sight.
pub fn Camera.rival_at(self, meters_ahead: F64) -> Point {
  room = @width / 2.0 - 192.0
  Point { x: -room * (meters_ahead / landing_reach).tanh(), y: -278.0 - 0.12 * @spare_height() }
}

// How many pixels of the window's height are above both rafts.
pub fn Camera.headroom(self) -> F64 {
  (@rival_at(0.0).y - far_scale * raft_height - @top()) / @pixel
}

// The eddy where passengers go overboard is astern if there's room, and otherwise below.
pub fn Camera.eddy_at(self) -> Point {
  if @width > 1120.0 {
    Point { x: 485.0, y: 75.0 }
  } else {
    Point { x: 345.0, y: 88.0 + 0.06 * @spare_height() }
  }
}

// The point that's this far across and down the window, each from 0 to 1.
pub fn Camera.point_at(self, across: F64, down: F64) -> Point {
  Point { x: @left() + across * @width, y: @top() + down * @height }
}

// An island crosses the window in the time that it's within reach.
pub fn Camera.land_at(self, meters_ahead: F64) -> Point {
  Point { x: -meters_ahead / landing_reach * (@width / 2.0 - 150.0), y: @horizon() + 4.0 }
}

// On a tall, narrow screen, the spare sky lets an island grow enough to be read and touched.
pub fn Camera.land_scale(self) -> F64 { min(1.0 + @spare_height() / 1600.0, 1.45) }
