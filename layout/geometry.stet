// Points and rectangles. As on a screen, x grows to the right and y grows downward.

import vectors { Vec2, vec2 }

pub type Point = Vec2<F64>

// A rectangle whose sides are parallel to the axes.
pub data Rect { left: F64, top: F64, right: F64, bottom: F64 }

pub fn Rect.around(center: Point, size: Point) -> Rect {
  Rect {
    left: center.x - size.x / 2.0,
    top: center.y - size.y / 2.0,
    right: center.x + size.x / 2.0,
    bottom: center.y + size.y / 2.0,
  }
}

// Rectangles that only share an edge don't overlap.
pub fn Rect.overlaps(self, other: Rect) -> Bool {
  @left < other.right and other.left < @right and @top < other.bottom and other.top < @bottom
}

// Returns the point in the rectangle that's closest to this one.
pub fn Rect.nearest_to(self, point: Point) -> Point {
  vec2(min(max(point.x, @left), @right), min(max(point.y, @top), @bottom))
}
