// Counts the marked targets that a tag would cover.

import ../nametags { Options, Target }
import ./geometry { Point, Rect, core_of }
import ./rect_index { RectIndex }
import ./way { Way }

pub type Marks { targets: List<Target>, places: RectIndex }

pub fn Marks.new(all: [Target]) -> Marks {
  targets = all.filter(target => target.is_marked)
  var places = RectIndex(targets.map(target => target.position))
  for index, target in targets {
    places.put(index, Rect.around(target.position, Point.zero()).grown_by(target.radius))
  }

  Marks { targets, places }
}

// Counts the other marked targets that a tag at the end of this way would cover, both now and a
// look-ahead later.
pub fn Marks.covered_by(self, way: Way, options: Options) -> Int {
  if @targets.is_empty() { return 0 }

  // Without the rim, rounding can't turn a touch into cover and back as the camera pans.
  rect = core_of(Way.resting_on(way.route.goal, way.target, options).rect())
  @places.overlapping(rect).count(index => {
    mark = @targets[index]
    travel = (mark.velocity - way.target.velocity).scale(options.look_ahead.float_seconds())
    mark.id != way.target.id
      and covers(rect, mark.position, mark.radius)
      and covers(rect, mark.position + travel, mark.radius)
  })
}

fn covers(rect: Rect, position: Point, radius: F64) -> Bool {
  (rect.nearest_to(position) - position).length() < radius
    or (rect.left < position.x < rect.right and rect.top < position.y < rect.bottom)
}
