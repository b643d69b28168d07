// Finds a frame's obstacles by where they are, or where they're going.

import vectors { vec2 }
import ../nametags { Obstacle }
import ./geometry { Point, Rect }
import ./rect_index { RectIndex }

pub type Obstacles {
  pub readonly all: List<Obstacle>,
  places: RectIndex,
  // The space that each covers before the horizon, as seen by someone who moves at the drift.
  paths: RectIndex,
}
  claim @places.rects.size == @all.size
    and every index, obstacle in @all { identical(@places.rects[index], some(obstacle.rect)) }

pub fn Obstacles.new(all: [Obstacle], horizon: F64, drift: Point) -> Obstacles {
  claim identical(result.all, all)

  var places = RectIndex(all.map(obstacle => center_of(obstacle.rect))), paths = copy places
  for index, obstacle in all {
    (rect, velocity) = (obstacle.rect, obstacle.velocity - drift)
    places.put(index, rect)
    paths.put_moving(index, rect.union(rect.moved_by(velocity.scale(horizon))), velocity)
  }

  Obstacles { all, places, paths }
}

fn center_of(rect: Rect) -> Point {
  vec2(rect.left + rect.right, rect.top + rect.bottom).scale(0.5)
}

// Returns the index of an obstacle that overlaps this rectangle now, if there is one.
pub fn Obstacles.find_over(self, rect: Rect) -> Int? {
  claim if result is some(index) {
    @all.get(index) is some(obstacle) and obstacle.rect.overlaps(rect)
  } else {
    every obstacle in @all { not obstacle.rect.overlaps(rect) }
  }

  @places.overlapping(rect).first()
}

// Returns the obstacles that may overlap an area before the horizon.
pub fn Obstacles.near(self, area: Rect) -> List<Int> { @paths.overlapping(area) }

// Returns the obstacles that may overlap an area, by this many seconds after the horizon.
pub fn Obstacles.reaching(self, area: Rect, overrun: F64) -> List<Int> {
  @paths.reaching(area, overrun)
}
