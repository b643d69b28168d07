// How tags keep inside the view, find ways into it, and come to rest if they have none.

import nametags { State, Options, Target, Tag, Rect, point }
import ./support/films { film, view_from, never_dims, resting_place }
import ./support/helpers { screen, rect, named, target, given, flown, step }

const small_screen = Rect { left: 0.0, top: 0.0, right: 400.0, bottom: 300.0 }

test "a tag appears on a side that's in view" {
  corners = [target(1, 5.0, 5.0), target(2, 395.0, 295.0), target(3, 200.0, 150.0)]
  sides = State().next_frame(0s, corners, small_screen).tags.map(tag => tag.side)
  expect sides == [:below_right, :above_left, :above]
}

test "a tag slides behind a target that's nearing the edge, and leaves with it" {
  var state = State()
  for frame in 0..300 {
    now = 20ms * frame
    leaving = flown([Target { ..target(1, 200.0, 150.0), velocity: point(50.0, 0.0) }], now)
    tag = step(edit state, now, leaving, small_screen)[0]
    expect tag.opacity == 1.0
    if leaving[0].position.x <= 400.0 { expect tag.rect.right <= 400.0 }
  }
}

test "a tag doesn't run into a more important one to get into view" {
  var state = State()
  wall = Target { ..target(2, 200.0, 118.0, priority: 1), tag_size: point(400.0, 100.0) }
  for frame in 0..50 {
    tags = step(edit state, 20ms * frame, [target(1, 200.0, 5.0), wall], small_screen)
    expect tags[0].opacity == 1.0 and tags[0].side == :above
  }
}

test "a tag waits for a moving one that would cross its way into view, however far off that is" {
  // The slide takes 2.75s, and the other tag would come down on its far end after 2.5s.
  var state = State(Options { look_ahead: each(0s, 100ms), max_speed: 40.0 })
  runner = Target { ..target(1, 50.0, 200.0), tag_size: point(200.0, 16.0) }
  for frame in 0..400 {
    now = 20ms * frame
    falling = Target {
      ..target(2, 250.0, -2300.0 + 1000.0 * now.float_seconds(), priority: 1),
      velocity: point(0.0, 1000.0),
    }

    tag = step(edit state, now, [runner, falling], if frame > 0 { small_screen } else { none })[0]
    expect tag.opacity == 1.0
    if frame == 399 { expect small_screen.contains(tag.rect) }
  }
}

test "a tag that has outgrown its place doesn't wait on top of its own target" {
  // The wall is too close for the longer tag to slide clear, in any direction.
  var state = State(Options { preferred_side: :right })
  wall = Target { ..target(2, 215.0, 150.0, priority: 1), tag_size: point(40.0, 200.0) }
  short = target(1, 100.0, 150.0)
  _ = step(edit state, 0s, [short, wall], small_screen)

  long = Target { ..short, tag_size: point(160.0, 16.0) }
  for frame in 1..250 {
    _ = step(edit state, 20ms * frame, [long, wall], small_screen)
  }

  tag = step(edit state, 5s, [long, wall], small_screen)[0]
  expect tag.opacity == 1.0 and not tag.rect.overlaps(Rect.around(long.position, point(1.0, 1.0)))
}

test "a view that's inside out is refused" {
  bad = each(
    Rect { ..small_screen, left: 401.0 },
    Rect { ..small_screen, top: 301.0 },
    Rect { ..small_screen, right: F64.nan() },
  )
  expect State().next_frame(0s, [], bad) fails :bad_view
}

test "a tag on its way into view doesn't run into a wall once the camera has left the edge behind" {
  // The tag sets off to the right, and is soon shut in by a wall on each side.
  var state = State(Options { max_speed: 30.0, look_ahead: each(0s, 1s) })
  runner = Target { ..target(1, -60.0, 150.0), tag_size: point(200.0, 16.0) }
  walls = [target(2, -165.0, 150.0, priority: 1), target(3, 150.0, 150.0, priority: 1)]
  wide = Rect { ..small_screen, left: -90.0, right: 4000.0 }
  for frame in 0..400 {
    now = 20ms * frame
    present = if now < 1s { [runner] } else { [runner] + walls[..] }
    targets = flown(present.map(one => Target { ..one, velocity: point(60.0, 0.0) }), now)
    expect step(edit state, now, targets, if frame > 0 { wide } else { none })[0].opacity == 1.0
  }
}

test "a tag whose ways into view are blocked rests, and sticks out" {
  targets = [named(1, 150.0, 20.0, priority: 1, width: 100.0), named(2, 120.0, 10.0, width: 180.0)]
  frames = film(_ => targets, view_at: _ => screen, until: 20s)
  expect resting_place(frames, 0s) == rect(160.0, 10.0, 260.0, 30.0)
  expect not screen.contains(resting_place(frames, 5s, 1))
}

test "a slow tag rests though its way is only blocked beyond the look-ahead" {
  targets = [named(1, 170.0, 50.0, priority: 1, width: 100.0), named(2, 110.0, 20.0, width: 140.0)]
  frames =
    film(_ => targets, options: Options { max_speed: 120.0 }, view_at: _ => screen, until: 20s)
  expect resting_place(frames, 0s) == rect(120.0, 20.0, 220.0, 40.0)
  expect not screen.contains(resting_place(frames, 5s, 1))
}

const close_pair = [
  named(1, 120.0, 50.0, priority: 1, width: 80.0),
  named(2, 110.0, 20.0, width: 80.0),
]

test "with a short look-ahead or none, a tag doesn't fade by trying to get into view" {
  frames = film(
    _ => close_pair,
    options: Options { look_ahead: each(300ms, 0s) },
    view_at: _ => screen,
    until: 20s,
  )
  expect resting_place(frames, 0s) == rect(80.0, 20.0, 160.0, 40.0)
  expect not screen.contains(resting_place(frames, 5s, 1))
}

test "without a view, those tags never move" {
  frames = film(_ => close_pair, options: Options { look_ahead: 300ms }, until: 20s)
  expect resting_place(frames, 0s) == rect(80.0, 20.0, 160.0, 40.0)
  expect resting_place(frames, 0s, 1) == rect(70.0, -10.0, 150.0, 10.0)
}

test "a tag takes a clear way into view, even if the slide is long" {
  frames = film(
    _ => [named(1, 400.0, 10.0, width: 200.0)],
    options: Options { max_speed: 60.0 },
    view_at: now => view_from(20ms, screen, now),
    until: 20s,
  )
  expect frames[0][0].rect == rect(300.0, -20.0, 500.0, 0.0)
  expect screen.contains(resting_place(frames, 10s))
}

test "a tag takes a way into view that only clears later" {
  runner = named(2, 120.0, 10.0, width: 180.0)
  wall = named(1, 150.0, 20.0, priority: 1, width: 100.0)
  frames = film(now => [runner] + given(now < 10s, wall)[..], view_at: _ => screen, until: 20s)
  expect resting_place(frames[..500], 0s, 1) == rect(160.0, 10.0, 260.0, 30.0)
  expect screen.contains(resting_place(frames, 15s))
}

test "a more important tag displaces a lesser one to get into view" {
  // The lesser tag covers every side of the other's target that's in view.
  lesser = Target { ..named(2, 400.0, 115.0, width: 400.0), tag_size: point(400.0, 100.0) }
  targets = [named(1, 400.0, 10.0, priority: 1, width: 80.0), lesser]
  frames = film(_ => targets, view_at: now => view_from(20ms, screen, now), until: 20s)
  expect frames[0][1].rect == rect(200.0, 5.0, 600.0, 105.0) and frames[0][1].opacity == 1.0
  expect screen.contains(resting_place(frames, 5s))
  expect frames[1000][1].side != :above
}

test "a tag doesn't fade if its way into view closes after it has set off" {
  // At 100 ms it's too soon to swap sides again, and at 500 ms it isn't.
  closing_time = each(100ms, 500ms)
  options = Options { look_ahead: each(0s, 50ms), max_speed: 60.0 }
  runner = named(1, 50.0, 200.0, width: 200.0)

  // The wall's tag lands just ahead of the runner's, since the view has no room for it lower down.
  wall = named(2, 180.0 + 60.0 * closing_time.float_seconds(), 200.0, priority: 1, width: 40.0)
  view = rect(0.0, 170.0, 800.0, 190.0)
  frames = film(
    now => if now < closing_time { [runner] } else { [runner, wall] },
    options: options,
    view_at: now => view_from(20ms, view, now),
    until: 20s,
  )

  expect frames[3][0].side == :above_right
  expect not view.contains(resting_place(frames, 10s))
}

test "a tag that's shut in between two sides waits there, and goes on once it can" {
  // A narrow view sets the tag sliding from above its target. Then a wall lands on each end.
  runner = named(1, 400.0, 200.0, width: 200.0)
  walls = [
    named(2, 290.0, 200.0, priority: 1, width: 40.0),
    named(3, 620.0, 200.0, priority: 1, width: 40.0),
  ]
  frames = film(
    now => if 1.8s <= now < 15s { [runner] + walls[..] } else { [runner] },
    options: Options { max_speed: 30.0 },
    view_at: now => if now == 0s {
      none
    } else if now < 1.8s {
      Rect { ..screen, left: 390.0 }
    } else {
      screen
    },
    until: 20s,
  )

  expect 310.0 < resting_place(frames[..750], 5s).left < 400.0
  expect resting_place(frames, 18s) == rect(410.0, 170.0, 610.0, 190.0)
}

test "a tag that's waiting on its way into view doesn't fade when it grows a little" {
  // It's shut in as above. Then it gets a pixel taller, which leaves it well clear of its target.
  runner = named(1, 400.0, 200.0, width: 200.0)
  grown = each(Target { ..runner, tag_size: point(200.0, 21.0) }, Target { ..runner, radius: 1.0 })
  walls = [
    named(2, 290.0, 200.0, priority: 1, width: 40.0),
    named(3, 620.0, 200.0, priority: 1, width: 40.0),
  ]
  frames = film(
    now => if now < 1.8s {
      [runner]
    } else {
      [if now < 8s { runner } else { grown }] + walls[..]
    },
    options: Options { max_speed: 30.0 },
    view_at: now => view_from(20ms, Rect { ..screen, left: 390.0 }, now),
    until: 20s,
  )

  expect never_dims(frames)
}

// The runner's nearest side in this view is above and to the right, where its tag is 60 to 260.
fn film_near_miss(shift: F64, wall_x: F64, wall_y: F64, options: Options) -> List<List<Tag>> {
  targets = [
    named(1, 50.0 + shift, 200.0 + shift, width: 200.0),
    named(2, wall_x + shift, wall_y + shift, priority: 1, width: 40.0),
  ]

  view = rect(0.0, 0.0, 800.0, 211.0)
  film(_ => targets, options: options, view_at: now => view_from(20ms, view, now), until: 20s)
}

test "a tag takes a way into view that just touches a more important one" {
  // The wall's tag is along the way, or at its end.
  (x, y) = each((200.0, 220.0), (280.0, 200.0))
  options = Options { look_ahead: each(0s, 1s), max_speed: each(70.0, 180.0) }
  expect resting_place(film_near_miss(0.0, x, y, options), 5s) == rect(60.0, 170.0, 260.0, 190.0)
}

test "a tag rests and never fades, whichever way rounding settles such a touch" {
  (x, y) = each((200.0, 220.0), (280.0, 200.0))
  _ = resting_place(film_near_miss(0.1 * F64(each(1..10)), x, y, Options {}), 5s)
}

test "a tag goes the long way round, if that's its only way into view" {
  // Only the sides on the right are in view, and the wall is on the first of them.
  targets = [named(1, 50.0, 200.0, width: 200.0), named(2, 200.0, 200.0, priority: 1, width: 40.0)]
  frames = film(_ => targets, view_at: now => view_from(20ms, screen, now), until: 20s)
  expect resting_place(frames, 5s) == rect(60.0, 210.0, 260.0, 230.0)
}

test "a tag doesn't head for a place that a more important one is on its way to" {
  // The lesser tag could be there in 1.4s, and the other only gets there after 2.5s.
  targets = [named(1, 50.0, 200.0, priority: 1, width: 400.0), named(2, 430.0, 160.0, width: 20.0)]
  view = Rect { ..screen, top: 165.0 }
  options = Options { look_ahead: each(0s, 300ms), max_speed: 60.0 }
  frames =
    film(_ => targets, options: options, view_at: now => view_from(20ms, view, now), until: 20s)
  expect resting_place(frames, 5s) == rect(60.0, 170.0, 460.0, 190.0)
  expect resting_place(frames, 0s, 1) == rect(420.0, 130.0, 440.0, 150.0)
}

test "a tag that's fading recovers if its slide has room, though it would have none if it waited" {
  var state = State(Options { look_ahead: 100ms, max_speed: 60.0 })
  runner = named(1, 50.0, 200.0, width: 200.0)
  _ = step(edit state, 0s, [runner])
  expect step(edit state, 0s, [runner], screen)[0].side == :above_right
  expect step(edit state, 0s, [Target { ..runner, is_wanted: false }], screen)[0].opacity < 1.0

  // The wall is beyond the look-ahead. The passer would come within the spacing, from behind.
  wall = named(2, 220.0, 200.0, priority: 1, width: 40.0)
  passer = Target { ..named(3, -55.0, 178.0, priority: 1, width: 10.0), velocity: point(30.0, 0.0) }
  expect step(edit state, 100ms, [runner, wall, passer], screen)[0].opacity == 1.0
}
