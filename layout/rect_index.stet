// Finds the rectangles that overlap an area, without looking at them all.
//
// The items are split into groups of neighbors, and a search skips each group whose bounds miss the
// area. Unlike a grid, this needs no cell size, and a huge or distant rectangle only slows
// its own group. The grouping only affects speed, and never what's found.

import ./geometry { Point, Rect }

type Group { bounds: Rect = Rect.empty(), items: List<Int> = [] }

pub type RectIndex { pub readonly rects: List<Rect?>, group_of: List<Int>, groups: List<Group> }
  claim every group in @groups { has_no_nan(group.bounds) }
  claim @group_of.size == @rects.size and every item, held in @rects {
    if held is some(rect) {
      @groups.get(@group_of[item]) is some(group)
        and group.items.has(item)
        and encloses(group.bounds, rect)
    }
  }

spec fn has_no_nan(rect: Rect) -> Bool {
  not (rect.left.is_nan() or rect.top.is_nan() or rect.right.is_nan() or rect.bottom.is_nan())
}

// An edge that's a NaN counts as inside, since its rectangle overlaps nothing.
spec fn encloses(outer: Rect, inner: Rect) -> Bool {
  not (inner.left < outer.left or inner.top < outer.top)
    and not (inner.right > outer.right or inner.bottom > outer.bottom)
}

// Makes an index with no rectangles yet, for items that will be near these points.
pub fn RectIndex.new(points: [Point]) -> RectIndex {
  claim result.rects.size == points.size and every held in result.rects { held is none }

  // With about √n groups of √n items, a search spends as long on groups as on items. They're cut
  // from strips, so that they come out roughly square.
  groups_per_strip = points.size.isqrt().isqrt() + 1
  group_size = points.size / (groups_per_strip * groups_per_strip) + 1
  strip_size = group_size * groups_per_strip

  var order = List.filled_by(points.size, item => item)
  order.sort_by(item => points[item].x)
  for start in 0..order.size by strip_size {
    order[start..min(start + strip_size, order.size)].sort_by(item => points[item].y)
  }

  var group_of = List.filled(points.size, 0)
  for place, item in order { group_of[item] = place / group_size }
  groups = List.filled(points.size.ceil_div(group_size), Group {})
  RectIndex { rects: List.filled(points.size, none), group_of, groups }
}

// Gives an item its rectangle, in place of any that it had.
pub fn RectIndex.put(edit self, item: Int, rect: Rect) {
  claim @rects.size == old @rects.size and identical(@rects[item], some(rect))
  claim every other, held in old @rects { other == item or identical(@rects[other], held) }

  edit group = @groups[@group_of[item]]
  if @rects[item] is none { group.items.push(item) }
  group.bounds = group.bounds.union(rect)
  @rects[item] = rect
}

pub fn RectIndex.overlapping(self, area: Rect) -> List<Int> {
  claim every item in result { @rects.get(item) is some(some(rect)) and rect.overlaps(area) }
  claim every item, held in @rects {
    if held is some(rect) and rect.overlaps(area) { result.has(item) }
  }

  var found = List<Int>()
  for number, group in @groups {
    invariant every item, held in @rects {
      if @group_of[item] < number and held is some(rect) and rect.overlaps(area) { found.has(item) }
    }

    if not group.bounds.overlaps(area) { continue }
    for at, item in group.items {
      invariant every other in group.items[..at] {
        if @rects.get(other) is some(some(rect)) and rect.overlaps(area) { found.has(other) }
      }

      if @rects[item] is some(rect) and rect.overlaps(area) { found.push(item) }
    }
  }

  found
}
