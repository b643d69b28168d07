// How tags keep inside the view.

import nametags { State, Options, Target, Rect, point }
import ./support/helpers { target, flown, step }

const view = Rect { left: 0.0, top: 0.0, right: 400.0, bottom: 300.0 }

test "a tag appears on a side that's in view" {
  corners = [target(1, 5.0, 5.0), target(2, 395.0, 295.0), target(3, 200.0, 150.0)]
  sides = State().next_frame(0s, corners, view).tags.map(tag => tag.side)
  expect sides == [:below_right, :above_left, :above]
}

test "a tag slides behind a target that's nearing the edge, and leaves with it" {
  var state = State()
  for frame in 0..300 {
    now = 20ms * frame
    leaving = flown([Target { ..target(1, 200.0, 150.0), velocity: point(50.0, 0.0) }], now)
    tag = step(edit state, now, leaving, view)[0]
    expect tag.opacity == 1.0
    if leaving[0].position.x <= 400.0 { expect tag.rect.right <= 400.0 }
  }
}

test "a tag doesn't run into a more important one to get into view" {
  var state = State()
  wall = Target { ..target(2, 200.0, 118.0, priority: 1), tag_size: point(400.0, 100.0) }
  for frame in 0..50 {
    tags = step(edit state, 20ms * frame, [target(1, 200.0, 5.0), wall], view)
    expect tags[0].opacity == 1.0 and tags[0].side == :above
  }
}

test "a tag waits for a moving one that would cross its way into view, however far off that is" {
  // The slide takes 2.75s, and the other tag would come down on its far end after 2.5s.
  var state = State(Options { look_ahead: each(0s, 100ms), max_speed: 40.0 })
  runner = Target { ..target(1, 50.0, 200.0), tag_size: point(200.0, 16.0) }
  for frame in 0..400 {
    now = 20ms * frame
    falling = Target {
      ..target(2, 250.0, -2300.0 + 1000.0 * now.float_seconds(), priority: 1),
      velocity: point(0.0, 1000.0),
    }

    tag = step(edit state, now, [runner, falling], if frame > 0 { view } else { none })[0]
    expect tag.opacity == 1.0
    if frame == 399 { expect view.contains(tag.rect) }
  }
}

test "a tag that has outgrown its place doesn't wait on top of its own target" {
  // The wall is too close for the longer tag to slide clear, in any direction.
  var state = State(Options { preferred_side: :right })
  wall = Target { ..target(2, 215.0, 150.0, priority: 1), tag_size: point(40.0, 200.0) }
  short = target(1, 100.0, 150.0)
  _ = step(edit state, 0s, [short, wall], view)

  long = Target { ..short, tag_size: point(160.0, 16.0) }
  for frame in 1..250 { _ = step(edit state, 20ms * frame, [long, wall], view) }
  tag = step(edit state, 5s, [long, wall], view)[0]
  expect tag.opacity == 1.0 and not tag.rect.overlaps(Rect.around(long.position, point(1.0, 1.0)))
}

test "a view that's inside out is refused" {
  bad = each(
    Rect { ..view, left: 401.0 },
    Rect { ..view, top: 301.0 },
    Rect { ..view, right: F64.nan() },
  )
  expect State().next_frame(0s, [], bad) fails :bad_view
}

test "a tag on its way into view doesn't run into a wall once the camera has left the edge behind" {
  // The tag sets off to the right, and is soon shut in by a wall on each side.
  var state = State(Options { max_speed: 30.0, look_ahead: each(0s, 1s) })
  runner = Target { ..target(1, -60.0, 150.0), tag_size: point(200.0, 16.0) }
  walls = [target(2, -165.0, 150.0, priority: 1), target(3, 150.0, 150.0, priority: 1)]
  wide = Rect { ..view, left: -90.0, right: 4000.0 }
  for frame in 0..400 {
    now = 20ms * frame
    present = if now < 1s { [runner] } else { [runner] + walls[..] }
    targets = flown(present.map(one => Target { ..one, velocity: point(60.0, 0.0) }), now)
    expect step(edit state, now, targets, if frame > 0 { wide } else { none })[0].opacity == 1.0
  }
}
