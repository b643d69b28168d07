// How tags keep inside the view.

import nametags { State, Target, Rect, point }
import ./helpers { target, moving, step }

const view = Rect { left: 0.0, top: 0.0, right: 400.0, bottom: 300.0 }

test "a tag appears on a side that's in view" {
  corners = [target(1, 5.0, 5.0), target(2, 395.0, 295.0), target(3, 200.0, 150.0)]
  sides = State().next_frame(0s, corners, view).tags.map(tag => tag.side)
  expect sides == [:below_right, :above_left, :above]
}

test "a tag slides behind a target that's nearing the edge, and leaves with it" {
  var state = State()
  for frame in 0..300 {
    now = 20ms * frame
    leaving = moving(target(1, 200.0, 150.0), 50.0, now)
    tag = step(edit state, now, [leaving], view)[0]
    expect tag.opacity == 1.0
    if leaving.position.x <= 400.0 { expect tag.rect.right <= 400.0 }
  }
}

test "a tag doesn't run into a more important one to get into view" {
  var state = State()
  wall = Target { ..target(2, 200.0, 118.0, priority: 1), tag_size: point(400.0, 100.0) }
  for frame in 0..50 {
    tags = step(edit state, 20ms * frame, [target(1, 200.0, 5.0), wall], view)
    expect tags[0].opacity == 1.0 and tags[0].side == :above
  }
}

test "a view that's inside out is refused" {
  bad = each(
    Rect { ..view, left: 401.0 },
    Rect { ..view, top: 301.0 },
    Rect { ..view, right: F64.nan() },
  )
  expect State().next_frame(0s, [], bad) fails :bad_view
}
