// Pieces of SVG paths and transforms.
import math { tau }
import ../rules/point { Point }

pub fn xy(point: Point) -> Text { "{point.x.to_fixed(1)} {point.y.to_fixed(1)}" }
pub fn moved_to(point: Point) -> Text { "translate({xy(point)})" }

// Ahead is counterclockwise, where SVG's angles run clockwise.
pub fn turned_ahead(radians: F64) -> Text { "rotate({(-radians).to_degrees().to_fixed(1)})" }

// A number from 0 to 1 that looks random, but is the same every time that it's drawn.
pub fn scatter(seed: Int) -> F64 { ((F64(seed) * 12.9898).sin() * 43758.5453).floor_mod(1.0) }

pub fn dot(center: Point, radius: F64) -> Text {
  r = radius.to_fixed(1)
  "M{xy(center - Point { y: radius })}a{r} {r} 0 1 0 .01 0z"
}

// A circle as a brush would make it, whose edge strays by up to `wobble`.
pub fn blot(radius: F64, wobble: F64, seed: Int) -> Text {
  count = 14
  corners = List.filled_by(count, i => {
    stray = wobble * (2.0 * scatter(seed * count + i) - 1.0)
    Point.polar(radius * 1.025 + stray, tau * F64(i) / F64(count))
  })

  var path = "M{xy((corners[count - 1] + corners[0]) / 2.0)}"
  for i, corner in corners {
    path.add("Q{xy(corner)} {xy((corner + corners[(i + 1) % count]) / 2.0)}")
  }

  path
}
