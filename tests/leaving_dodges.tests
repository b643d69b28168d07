// A tag that goes back, or slides off a marked target, leaves others their dodges.

import nametags { Options, Target, Obstacle, Rect, point }
import ./films { named, buoy, panel, given, film, never_dims, heads }
import ./scenes { flown, drifted }

const patient = Options { go_back_after: 2s }

test "a tag waits to go back until another has dodged" {
  targets = [
    Target { ..named(1, 100.0, 100.0, priority: each(3, 2, 5)), velocity: point(10.0, 40.0) },
    named(2, 300.0, 210.0, priority: 3, width: 160.0),
    Target { ..named(3, 280.0, 290.0, priority: 4, width: 180.0), velocity: point(40.0, -20.0) },
  ]

  frames = film(
    now => flown(targets, now),
    now => given(now < 1s, panel(140.0, 130.0, 180.0, 170.0)),
    patient,
  )
  for index in 0..3 {
    expect never_dims(frames, index) and heads(frames[500..], :above, index)
  }
}

test "a tag waits to slide off a mark until another has dodged" {
  thrown = Obstacle { ..panel(290.0, 60.0, 350.0, 120.0), velocity: point(-60.0, 40.0) }
  frames = film(
    now => [
      named(1, 110.0, 140.0, priority: 3, width: 100.0),
      named(2, 160.0, 141.0, priority: 1),
      buoy(3, 90.0, 125.0, now >= 1s),
    ],
    now => drifted([thrown], now),
  )

  expect never_dims(frames) and never_dims(frames, 1)
}

test "a tag that goes back in another's wake leaves it room to hold" {
  frames = film(
    _ => [named(1, 420.0, 200.0, priority: 1, width: 200.0), named(2, 300.0, 200.0, width: 200.0)],
    now => given(now < 1s, panel(405.0, 0.0, 415.0, 400.0))
      + given(now >= 3100ms, panel(0.0, 0.0, 130.0, 400.0)),
    patient,
    view: Rect { left: 0.0, top: 0.0, right: 350.0, bottom: 400.0 },
    view_from: 3s,
  )

  expect never_dims(frames) and never_dims(frames, 1)
}
