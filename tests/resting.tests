// How tags near the edge of the view come to rest, when their targets stand still.

import nametags { State, Options, Target, Tag, Rect, point }
import ./support/films { film, view_from, never_dims }
import ./support/helpers { screen, rect, named, given, flown, step }

// Expects a tag never to dim, and to keep its place and side from `time` on. Returns that place.
fn resting_place(frames: [List<Tag>], time: Duration, index: Int = 0) -> Rect {
  last = frames[frames.size - 1][index]
  expect never_dims(frames, index)
  for tags in frames[time / 20ms..] {
    expect tags[index].rect == last.rect and tags[index].side == last.side
  }

  last.rect
}

test "a tag whose ways into view are blocked rests, and sticks out" {
  targets = [named(1, 150.0, 20.0, priority: 1, width: 100.0), named(2, 120.0, 10.0, width: 180.0)]
  frames = film(_ => targets, view_at: _ => screen, until: 20s)
  expect resting_place(frames, 0s) == rect(160.0, 10.0, 260.0, 30.0)
  expect not screen.contains(resting_place(frames, 5s, 1))
}

test "a slow tag rests though its way is only blocked beyond the look-ahead" {
  targets = [named(1, 170.0, 50.0, priority: 1, width: 100.0), named(2, 110.0, 20.0, width: 140.0)]
  frames =
    film(_ => targets, options: Options { max_speed: 120.0 }, view_at: _ => screen, until: 20s)
  expect resting_place(frames, 0s) == rect(120.0, 20.0, 220.0, 40.0)
  expect not screen.contains(resting_place(frames, 5s, 1))
}

const close_pair = [
  named(1, 120.0, 50.0, priority: 1, width: 80.0),
  named(2, 110.0, 20.0, width: 80.0),
]

test "with a short look-ahead or none, a tag doesn't fade by trying to get into view" {
  frames = film(
    _ => close_pair,
    options: Options { look_ahead: each(300ms, 0s) },
    view_at: _ => screen,
    until: 20s,
  )
  expect resting_place(frames, 0s) == rect(80.0, 20.0, 160.0, 40.0)
  expect not screen.contains(resting_place(frames, 5s, 1))
}

test "without a view, those tags never move" {
  frames = film(_ => close_pair, options: Options { look_ahead: 300ms }, until: 20s)
  expect resting_place(frames, 0s) == rect(80.0, 20.0, 160.0, 40.0)
  expect resting_place(frames, 0s, 1) == rect(70.0, -10.0, 150.0, 10.0)
}

test "a tag takes a clear way into view, even if the slide is long" {
  frames = film(
    _ => [named(1, 400.0, 10.0, width: 200.0)],
    options: Options { max_speed: 60.0 },
    view_at: now => view_from(20ms, screen, now),
    until: 20s,
  )
  expect frames[0][0].rect == rect(300.0, -20.0, 500.0, 0.0)
  expect screen.contains(resting_place(frames, 10s))
}

test "a tag takes a way into view that only clears later" {
  runner = named(2, 120.0, 10.0, width: 180.0)
  wall = named(1, 150.0, 20.0, priority: 1, width: 100.0)
  frames = film(now => [runner] + given(now < 10s, wall)[..], view_at: _ => screen, until: 20s)
  expect resting_place(frames[..500], 0s, 1) == rect(160.0, 10.0, 260.0, 30.0)
  expect screen.contains(resting_place(frames, 15s))
}

test "a more important tag displaces a lesser one to get into view" {
  // The lesser tag covers every side of the other's target that's in view.
  lesser = Target { ..named(2, 400.0, 115.0, width: 400.0), tag_size: point(400.0, 100.0) }
  targets = [named(1, 400.0, 10.0, priority: 1, width: 80.0), lesser]
  frames = film(_ => targets, view_at: now => view_from(20ms, screen, now), until: 20s)
  expect frames[0][1].rect == rect(200.0, 5.0, 600.0, 105.0) and frames[0][1].opacity == 1.0
  expect screen.contains(resting_place(frames, 5s))
  expect frames[1000][1].side != :above
}

test "a tag doesn't fade if its way into view closes after it has set off" {
  // At 100 ms it's too soon to swap sides again, and at 500 ms it isn't.
  closing_time = each(100ms, 500ms)
  options = Options { look_ahead: each(0s, 50ms), max_speed: 60.0 }
  runner = named(1, 50.0, 200.0, width: 200.0)

  // The wall's tag lands just ahead of the runner's, since the view has no room for it lower down.
  wall = named(2, 180.0 + 60.0 * closing_time.float_seconds(), 200.0, priority: 1, width: 40.0)
  view = rect(0.0, 170.0, 800.0, 190.0)
  frames = film(
    now => if now < closing_time { [runner] } else { [runner, wall] },
    options: options,
    view_at: now => view_from(20ms, view, now),
    until: 20s,
  )

  expect frames[3][0].side == :above_right
  expect not view.contains(resting_place(frames, 10s))
}

test "a tag that's shut in between two sides waits there, and goes on once it can" {
  // A narrow view sets the tag sliding from above its target. Then a wall lands on each end.
  runner = named(1, 400.0, 200.0, width: 200.0)
  walls = [
    named(2, 290.0, 200.0, priority: 1, width: 40.0),
    named(3, 620.0, 200.0, priority: 1, width: 40.0),
  ]
  frames = film(
    now => if 1.8s <= now < 15s { [runner] + walls[..] } else { [runner] },
    options: Options { max_speed: 30.0 },
    view_at: now => if now == 0s {
      none
    } else if now < 1.8s {
      Rect { ..screen, left: 390.0 }
    } else {
      screen
    },
    until: 20s,
  )

  expect 310.0 < resting_place(frames[..750], 5s).left < 400.0
  expect resting_place(frames, 18s) == rect(410.0, 170.0, 610.0, 190.0)
}

test "a tag that's waiting on its way into view doesn't fade when it grows a little" {
  // It's shut in as above. Then it gets a pixel taller, which leaves it well clear of its target.
  runner = named(1, 400.0, 200.0, width: 200.0)
  grown = each(Target { ..runner, tag_size: point(200.0, 21.0) }, Target { ..runner, radius: 1.0 })
  walls = [
    named(2, 290.0, 200.0, priority: 1, width: 40.0),
    named(3, 620.0, 200.0, priority: 1, width: 40.0),
  ]
  frames = film(
    now => if now < 1.8s {
      [runner]
    } else {
      [if now < 8s { runner } else { grown }] + walls[..]
    },
    options: Options { max_speed: 30.0 },
    view_at: now => view_from(20ms, Rect { ..screen, left: 390.0 }, now),
    until: 20s,
  )

  expect never_dims(frames)
}

// The runner's nearest side in this view is above and to the right, where its tag is 60 to 260.
fn film_near_miss(shift: F64, wall_x: F64, wall_y: F64, options: Options) -> List<List<Tag>> {
  targets = [
    named(1, 50.0 + shift, 200.0 + shift, width: 200.0),
    named(2, wall_x + shift, wall_y + shift, priority: 1, width: 40.0),
  ]

  view = rect(0.0, 0.0, 800.0, 211.0)
  film(_ => targets, options: options, view_at: now => view_from(20ms, view, now), until: 20s)
}

test "a tag takes a way into view that just touches a more important one" {
  // The wall's tag is along the way, or at its end.
  (x, y) = each((200.0, 220.0), (280.0, 200.0))
  options = Options { look_ahead: each(0s, 1s), max_speed: each(70.0, 180.0) }
  expect resting_place(film_near_miss(0.0, x, y, options), 5s) == rect(60.0, 170.0, 260.0, 190.0)
}

test "a tag rests and never fades, whichever way rounding settles such a touch" {
  (x, y) = each((200.0, 220.0), (280.0, 200.0))
  _ = resting_place(film_near_miss(0.1 * F64(each(1..10)), x, y, Options {}), 5s)
}

test "a tag goes the long way round, if that's its only way into view" {
  // Only the sides on the right are in view, and the wall is on the first of them.
  targets = [named(1, 50.0, 200.0, width: 200.0), named(2, 200.0, 200.0, priority: 1, width: 40.0)]
  frames = film(_ => targets, view_at: now => view_from(20ms, screen, now), until: 20s)
  expect resting_place(frames, 5s) == rect(60.0, 210.0, 260.0, 230.0)
}

test "a tag doesn't head for a place that a more important one is on its way to" {
  // The lesser tag could be there in 1.4s, and the other only gets there after 2.5s.
  targets = [named(1, 50.0, 200.0, priority: 1, width: 400.0), named(2, 430.0, 160.0, width: 20.0)]
  view = Rect { ..screen, top: 165.0 }
  options = Options { look_ahead: each(0s, 300ms), max_speed: 60.0 }
  frames =
    film(_ => targets, options: options, view_at: now => view_from(20ms, view, now), until: 20s)
  expect resting_place(frames, 5s) == rect(60.0, 170.0, 460.0, 190.0)
  expect resting_place(frames, 0s, 1) == rect(420.0, 130.0, 440.0, 150.0)
}

test "a tag that's fading recovers if its slide has room, though it would have none if it waited" {
  var state = State(Options { look_ahead: 100ms, max_speed: 60.0 })
  runner = named(1, 50.0, 200.0, width: 200.0)
  _ = step(edit state, 0s, [runner])
  expect step(edit state, 0s, [runner], screen)[0].side == :above_right
  expect step(edit state, 0s, [Target { ..runner, is_wanted: false }], screen)[0].opacity < 1.0

  // The wall is beyond the look-ahead. The passer would come within the spacing, from behind.
  wall = named(2, 220.0, 200.0, priority: 1, width: 40.0)
  passer = Target { ..named(3, -55.0, 178.0, priority: 1, width: 10.0), velocity: point(30.0, 0.0) }
  expect step(edit state, 100ms, [runner, wall, passer], screen)[0].opacity == 1.0
}

test "a tag that's caught between two others rests, though some other target is moving" {
  // The first tag slides into view at the second, which then has the third in its way.
  stopped = [
    named(1, 1.0, 404.0, priority: 1, width: 107.0),
    named(2, 170.0, 413.0, width: 131.0),
    named(3, 337.0, 412.0, priority: 1, width: 55.0),
  ]

  far_off = Target { ..named(4, 5000.0, 0.0, priority: -1, width: 50.0), velocity: point(1.0, 0.0) }
  frames = film(
    now => stopped + flown([far_off], now)[..],
    options: Options { max_speed: 60.0 },
    view_at: now => view_from(20ms, screen, now),
    until: 20s,
  )
  _ = resting_place(frames, 10s, 1)
}
