// The places that a tag can take around its target.

import vectors { vec2 }
import ./geometry { Point }

// The sides of a target, in clockwise order.
pub table Side | x: F64 | y: F64 {
  above        | 0.0    | -1.0
  above_right  | 1.0    | -1.0
  right        | 1.0    | 0.0
  below_right  | 1.0    | 1.0
  below        | 0.0    | 1.0
  below_left   | -1.0   | 1.0
  left         | -1.0   | 0.0
  above_left   | -1.0   | -1.0
}

// The rectangle around a target that its tag's center keeps to. The sides are at its corners and
// the middles of its edges, and anywhere on it the tag is clear of the target.
pub data Orbit { half_size: Point }

pub fn Orbit.new(tag_size: Point, clearance: F64) -> Orbit {
  Orbit { half_size: vec2(tag_size.x / 2.0 + clearance, tag_size.y / 2.0 + clearance) }
}

// Returns the offset from the target to the center of a tag on that side.
pub fn Orbit.offset(self, side: Side) -> Point {
  vec2(side.x * @half_size.x, side.y * @half_size.y)
}
