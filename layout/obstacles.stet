// Finds a frame's obstacles by where they are, or where they're going.

import ../nametags { Obstacle }
import ./geometry { Rect }
import ./motion_index { MotionIndex, Mover, Sought }
import ./rect_index { RectIndex }

pub type Obstacles {
  pub readonly all: List<Obstacle>,
  places: RectIndex,
  pub readonly paths: MotionIndex,
}
  claim @places.rects.size == @all.size
    and every index, obstacle in @all { identical(@places.rects[index], some(obstacle.rect)) }

pub fn Obstacles.new(all: [Obstacle], horizon: F64) -> Obstacles {
  claim identical(result.all, all)

  movers = all.map(obstacle => Mover { rect: obstacle.rect, velocity: obstacle.velocity })
  var places = RectIndex(all.map(obstacle => obstacle.rect.center()))
  var paths = MotionIndex(movers, horizon)
  for index, obstacle in all {
    places.put(index, obstacle.rect)
    paths.put(index, movers[index])
  }

  Obstacles { all, places, paths }
}

// Returns the index of an obstacle that overlaps this rectangle now, if there is one.
pub fn Obstacles.find_over(self, rect: Rect) -> Int? {
  claim if result is some(index) {
    @all.get(index) is some(obstacle) and obstacle.rect.overlaps(rect)
  } else {
    every obstacle in @all { not obstacle.rect.overlaps(rect) }
  }

  @places.overlapping(rect).first()
}

// Returns when something that keeps within `sweep` meets an obstacle, going by `time_of`.
pub fn Obstacles.find_impact(
  self,
  sweep: Mover,
  until: F64,
  sought: Sought,
  time_of: fn(Obstacle) -> F64?,
) -> F64? {
  if @all.is_empty() { return none }
  (_, time) = try @paths.find_meeting(sweep, until, sought, index => time_of(@all[index]))
  time
}
