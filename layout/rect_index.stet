// Finds the rectangles that overlap an area, without looking at them all.
//
// The items are split into groups of neighbors, and a search skips each group whose bounds miss the
// area. Unlike a grid, this needs no cell size, and a huge or distant rectangle only slows its own
// group. The grouping only affects speed, and never what's found.

import ./geometry { Point, Rect }

type Group { bounds: Rect = Rect.empty(), items: List<Int> = [] }

pub type RectIndex { pub readonly rects: List<Rect?>, group_of: List<Int>, groups: List<Group> }

// Makes an index with no rectangles yet, for items that will be near these points.
pub fn RectIndex.new(points: [Point]) -> RectIndex {
  // With about √n groups of √n items, a search spends as long on groups as on items. They're cut
  // from strips, so that they come out roughly square.
  groups_per_strip = points.size.isqrt().isqrt() + 1
  group_size = points.size / (groups_per_strip * groups_per_strip) + 1
  strip_size = group_size * groups_per_strip

  var order = List.filled_by(points.size, item => item)
  order.sort_by(item => points[item].x)
  for start in 0..order.size by strip_size {
    order[start..min(start + strip_size, order.size)].sort_by(item => points[item].y)
  }

  var group_of = List.filled(points.size, 0)
  for place, item in order { group_of[item] = place / group_size }
  groups = List.filled(points.size.ceil_div(group_size), Group {})
  RectIndex { rects: List.filled(points.size, none), group_of, groups }
}

// Gives an item its rectangle, in place of any that it had.
pub fn RectIndex.put(edit self, item: Int, rect: Rect) {
  edit group = @groups[@group_of[item]]
  if @rects[item] is none { group.items.push(item) }
  group.bounds = group.bounds.union(rect)
  @rects[item] = rect
}

pub fn RectIndex.overlapping(self, area: Rect) -> List<Int> {
  var found = List<Int>()
  for group in @groups {
    if not group.bounds.overlaps(area) { continue }
    for item in group.items {
      if @rects[item] is some(rect) and rect.overlaps(area) { found.push(item) }
    }
  }

  found
}
