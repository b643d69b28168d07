// Points and rectangles. As on a screen, x grows to the right and y grows downward.

import vectors { Vec2, vec2 }

pub type Point = Vec2<F64>

// A rectangle whose sides are parallel to the axes.
pub data Rect { left: F64, top: F64, right: F64, bottom: F64 }

pub fn Rect.around(center: Point, size: Point) -> Rect {
  Rect {
    left: center.x - size.x / 2.0,
    top: center.y - size.y / 2.0,
    right: center.x + size.x / 2.0,
    bottom: center.y + size.y / 2.0,
  }
}

pub fn Rect.at(point: Point) -> Rect {
  Rect { left: point.x, top: point.y, right: point.x, bottom: point.y }
}

// Returns a rectangle that overlaps nothing, and adds nothing to a union.
pub fn Rect.empty() -> Rect {
  far = F64.infinity()
  Rect { left: far, top: far, right: -far, bottom: -far }
}

pub fn Rect.center(self) -> Point { vec2(@left + @right, @top + @bottom).scale(0.5) }

// Returns the smallest rectangle that holds both.
pub fn Rect.union(self, other: Rect) -> Rect {
  Rect {
    left: if other.left < @left { other.left } else { @left },
    top: if other.top < @top { other.top } else { @top },
    right: if other.right > @right { other.right } else { @right },
    bottom: if other.bottom > @bottom { other.bottom } else { @bottom },
  }
}

pub fn Rect.grown_by(self, margin: F64) -> Rect { @padded_by(vec2(margin, margin)) }

pub fn Rect.padded_by(self, margin: Point) -> Rect {
  Rect {
    left: @left - margin.x,
    top: @top - margin.y,
    right: @right + margin.x,
    bottom: @bottom + margin.y,
  }
}

pub fn Rect.moved_by(self, step: Point) -> Rect {
  Rect {
    left: @left + step.x,
    top: @top + step.y,
    right: @right + step.x,
    bottom: @bottom + step.y,
  }
}

// Rectangles that only share an edge don't overlap.
pub fn Rect.overlaps(self, other: Rect) -> Bool {
  @left < other.right and other.left < @right and @top < other.bottom and other.top < @bottom
}

pub fn Rect.contains(self, other: Rect) -> Bool {
  @left <= other.left and other.right <= @right and @top <= other.top and other.bottom <= @bottom
}

// Returns the point in the rectangle that's closest to this one.
pub fn Rect.nearest_to(self, point: Point) -> Point {
  vec2(min(max(point.x, @left), @right), min(max(point.y, @top), @bottom))
}

// Returns how deep an overlap has to be to count, for a tag of this size. Where two tags only
// touch, rounding can put one over the other, but by far less than this.
pub fn touch_depth(size: Point) -> F64 { 1e-8 * min(size.x, size.y) }

// Returns what's left of a rectangle without the rim where others may touch it.
pub fn core_of(rect: Rect) -> Rect {
  claim every other: Rect {
    if result.overlaps(other) { rect.overlaps(other) }
  }

  depth = touch_depth(vec2(rect.right - rect.left, rect.bottom - rect.top))
  if depth > 0.0 { rect.grown_by(-depth) } else { rect }
}

// Says whether a tag is drawn in this place, either whole or without its rim.
pub spec fn is_drawn_in(place: Rect, drawn: Rect) -> Bool {
  opaque
  identical(drawn, place) or identical(drawn, core_of(place))
}
