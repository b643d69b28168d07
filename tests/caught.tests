// A tag that's caught between two more important ones, with no clear side to go to.

import nametags { Options, Target, Tag, Rect, Point, point }
import ./support/films { film, view_from, never_dims, keep_still, resting_place }
import ./support/helpers { screen, rect, named, flown }

const wide_screen = rect(0.0, 0.0, 1280.0, 720.0)
const no_motion = point(0.0, 0.0)

// Returns a target that flies straight until `stop`, and then stands where `stopped` does.
fn arriving(stopped: Target, velocity: Point, stop: Duration, now: Duration) -> Target {
  if now >= stop { stopped } else { flown([Target { ..stopped, velocity }], now - stop)[0] }
}

// The first tag pushes the wide third one towards the second, and leaves it no side. The camera's
// `pan` is added to every target's motion, and `creep` to the third's.
fn film_squeeze(view: Rect?, pan: Point, creep: Point) -> List<List<Tag>> {
  left = named(1, 220.0, 200.0, priority: 1, width: 100.0)
  right = named(2, 740.0, 200.0, priority: 1, width: 100.0)
  wide = Target { ..named(3, 400.0, 200.0, width: 300.0), velocity: creep }
  film(
    now => [arriving(left, point(40.0, 0.0), 3s, now), right, flown([wide], now)[0]].map(target => {
      position = target.position + pan.scale(now.float_seconds())
      Target { ..target, position, velocity: target.velocity + pan }
    }),
    options: Options { max_speed: 60.0 },
    view_at: _ => view,
    until: 20s,
  )
}

// Counts the changes of side that the third tag makes from 10 s on.
fn late_swaps(frames: [List<Tag>]) -> Int {
  var swaps = 0
  for frame in 500..frames.size {
    if frames[frame][2].side != frames[frame - 1][2].side { swaps += 1 }
  }

  swaps
}

test "a tag between two others comes to rest, whether the camera stands or pans" {
  frames = film_squeeze(each(none, wide_screen), each(no_motion, point(10.0, 0.0)), no_motion)
  expect [0, 1, 2].all(index => never_dims(frames, index)) and late_swaps(frames) == 0
  expect keep_still(frames[499..])
}

test "a tag between two others doesn't swing while its target creeps" {
  frames = film_squeeze(each(none, wide_screen), no_motion, point(0.5, 0.0))
  expect [0, 1, 2].all(index => never_dims(frames, index))
  expect late_swaps(frames) <= 1
}

test "a slow tag with a short look-ahead rests without a view, just as it does with a distant one" {
  options = Options {
    look_ahead: 300ms,
    max_speed: 40.0,
    min_swap_time: 100ms,
    fade_time: 50ms,
    gap: 0.0,
    spacing: 0.0,
  }

  flights = [
    (
      Target { ..named(1, 20.0, 60.0, priority: 3), tag_size: point(36.0, 14.0) },
      point(40.0, 54.0),
    ),
    (
      Target { ..named(2, 170.0, 42.0, priority: 2), tag_size: point(68.0, 12.0) },
      point(3.0, 65.0),
    ),
    (
      Target { ..named(3, 51.0, 35.0, priority: 1), tag_size: point(86.0, 22.0) },
      point(-29.0, 28.0),
    ),
  ]

  views: List<Rect?> = [none, Rect { left: -1e6, top: -1e6, right: 1e6, bottom: 1e6 }]
  films = views.map(
    view => film(
      now => flights.map(((stopped, velocity)) => arriving(stopped, velocity, 1s, now)),
      options: options,
      view_at: _ => view,
      until: 20s,
    )
  )

  expect late_swaps(films[0]) == 0
  expect films[0][500..].all(tags => tags == films[0][499])
  expect films[0] == films[1]
}

test "a tag that's caught between two others rests, though some other target is moving" {
  // The first tag slides into view at the second, which then has the third in its way.
  stopped = [
    named(1, 1.0, 404.0, priority: 1, width: 107.0),
    named(2, 170.0, 413.0, width: 131.0),
    named(3, 337.0, 412.0, priority: 1, width: 55.0),
  ]

  far_off = Target { ..named(4, 5000.0, 0.0, priority: -1, width: 50.0), velocity: point(1.0, 0.0) }
  frames = film(
    now => stopped + flown([far_off], now)[..],
    options: Options { max_speed: 60.0 },
    view_at: now => view_from(20ms, screen, now),
    until: 20s,
  )
  _ = resting_place(frames, 10s, 1)
}
