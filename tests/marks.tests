// How tags keep off marked targets.

import nametags { State, Options, Target, Obstacle, Tag, Rect, Side, point }
import ./helpers { step }

const ship = Target {
  id: 1,
  position: point(200.0, 200.0),
  tag_size: point(60.0, 20.0),
  priority: 1,
}

// A marked target that has no tag of its own.
fn mark(id: Int, x: F64, y: F64, radius: F64 = 8.0) -> Target {
  Target {
    ..ship,
    id,
    position: point(x, y),
    priority: 0,
    radius,
    is_wanted: false,
    is_marked: true,
  }
}

// Returns the side that the ship's tag appears on.
fn first_side(others: [Target], view: Rect? = none) -> Side {
  State().next_frame(0s, [ship] + others, view).tags[0].side
}

test "a tag appears off a marked target, whatever that one's priority" {
  under = Target { ..mark(2, 195.0, 175.0), priority: each(0, 1, 2) }
  expect first_side([under]) == :above_right
  expect first_side([Target { ..under, is_marked: false }]) == :above
}

test "a side covers a target that's inside it, or nearer than its radius" {
  expect first_side([mark(2, 200.0, 171.0, radius: 0.0)]) != :above
  expect first_side([mark(2, 200.0, 170.0, radius: 0.0)]) == :above

  // This is 5 from the tag's corner.
  expect first_side([mark(2, 233.0, 166.0, radius: 5.1)]) != :above
  expect first_side([mark(2, 233.0, 166.0, radius: 5.0)]) == :above
}

test "a side only covers a target that's under it both now and a look-ahead later" {
  velocity = point(0.0, -100.0)
  expect first_side([Target { ..mark(2, 200.0, 180.0), velocity }]) == :above
  expect first_side([Target { ..mark(2, 200.0, 280.0), velocity }]) == :above

  together = [ship, mark(2, 195.0, 175.0)].map(one => Target { ..one, velocity })
  expect State().next_frame(0s, together).tags[0].side == :above_right
}

test "if every side covers some, a tag takes the one that covers fewest" {
  marks = [mark(2, 200.0, 200.0, radius: 100.0), mark(3, 195.0, 175.0)]
  expect first_side(marks[..1]) == :above and first_side(marks) == :above_right
}

test "a tag would sooner cover a target than stick out of the view" {
  view = Rect { left: 165.0, top: 0.0, right: 235.0, bottom: 200.0 }
  expect first_side([mark(2, 195.0, 175.0)], view) == :above
}

test "a tag would sooner cover a target than displace another tag" {
  // The lesser tag is over every side but the three at the top, and those cover the mark.
  lesser = Target { id: 3, position: point(200.0, 305.0), tag_size: point(300.0, 100.0) }
  var state = State()
  _ = step(edit state, 0s, [lesser])
  tags = step(edit state, 1s, [ship, mark(2, 200.0, 160.0, radius: 25.0), lesser])
  expect tags[0].side == :above and tags[0].opacity == 1.0 and tags[2].opacity == 1.0
}

test "a tag that has to dodge goes the way that covers fewest" {
  // Either side is as near as the other, and the mark is on one of them.
  x = each(-60.0, 60.0)
  falling = Obstacle { rect: Rect.around(point(200.0, 80.0), point(4.0, 4.0)) }
  var state = State()
  targets = [ship, mark(2, 200.0 + x, 180.0)]
  _ = step(edit state, 0s, targets, none, [falling])
  tags = step(edit state, 0s, targets, none, [Obstacle { ..falling, velocity: point(0.0, 100.0) }])
  expect tags[0].side == if x < 0.0 { :above_right } else { :above_left }
}
