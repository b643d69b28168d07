// A tag that's on an errand, back to the preferred side or off a marked target, leaves others their
// dodges.

import nametags { Options, Target, Obstacle, Tag, Rect, point }
import ./support/films { film, view_from, never_dims, heads }
import ./support/helpers { patient, named, buoy, panel, given, flown, drifted }

test "a tag waits to go back until another has dodged" {
  targets = [
    Target { ..named(1, 100.0, 100.0, priority: each(3, 2, 5)), velocity: point(10.0, 40.0) },
    named(2, 300.0, 210.0, priority: 3, width: 160.0),
    Target { ..named(3, 280.0, 290.0, priority: 4, width: 180.0), velocity: point(40.0, -20.0) },
  ]

  frames = film(
    now => flown(targets, now),
    now => given(now < 1s, panel(140.0, 130.0, 180.0, 170.0)),
    patient,
  )
  for index in 0..3 {
    expect never_dims(frames, index) and heads(frames[500..], :above, index)
  }
}

test "a tag waits to slide off a mark until another has dodged" {
  thrown = Obstacle { ..panel(290.0, 60.0, 350.0, 120.0), velocity: point(-60.0, 40.0) }
  frames = film(
    now => [
      named(1, 110.0, 140.0, priority: 3, width: 100.0),
      named(2, 160.0, 141.0, priority: 1),
      buoy(3, 90.0, 125.0, now >= 1s),
    ],
    now => drifted([thrown], now),
  )

  expect never_dims(frames) and never_dims(frames, 1)
}

test "a tag that goes back in another's wake leaves it room to hold" {
  frames = film(
    _ => [named(1, 420.0, 200.0, priority: 1, width: 200.0), named(2, 300.0, 200.0, width: 200.0)],
    now => given(now < 1s, panel(405.0, 0.0, 415.0, 400.0))
      + given(now >= 3100ms, panel(0.0, 0.0, 130.0, 400.0)),
    patient,
    view_at: now => view_from(3s, Rect { left: 0.0, top: 0.0, right: 350.0, bottom: 400.0 }, now),
  )

  expect never_dims(frames) and never_dims(frames, 1)
}

// The first tag's wait to go back from its upper left is over at 2 s, and the slide takes 0.7 s. It
// ends where its neighbor would dodge to on the left. A floor leaves both only their top sides.
fn film_pair(priority: Int, others_at: fn(Duration) -> List<Obstacle>) -> List<List<Tag>> {
  film(
    _ => [named(1, 200.0, 200.0, priority: 1), named(2, 280.0, 200.0, priority)],
    now => given(now < 1s, panel(195.0, 0.0, 235.0, 400.0))
      + [panel(0.0, 195.0, 400.0, 400.0)]
      + others_at(now),
    Options { ..patient, max_speed: 60.0 },
  )
}

// This reaches the middle of the neighbor's tag at 3.3 s.
const dart = Obstacle { ..panel(279.0, -170.0, 281.0, -160.0), velocity: point(0.0, 100.0) }

// This leaves the neighbor only the dodge to its left.
const right_wall = panel(320.0, 0.0, 400.0, 400.0)

test "a tag doesn't wait for a neighbor that has a safe dodge elsewhere" {
  frames = film_pair(each(0, 2), now => drifted([dart], now))
  expect never_dims(frames) and never_dims(frames, 1) and heads(frames[100..], :above)
}

test "a tag doesn't wait for a neighbor that has no dodge anyway" {
  roof = Obstacle { ..dart, rect: Rect { ..dart.rect, left: 240.0, right: 400.0 } }
  frames = film_pair(0, now => drifted([roof], now))
  expect never_dims(frames) and heads(frames[100..], :above)
}

test "a tag waits for a neighbor's only dodge, and goes on once that's no longer needed" {
  frames = film_pair(each(0, 2), now => drifted([dart], now) + [right_wall])
  expect never_dims(frames) and never_dims(frames, 1)
  expect heads(frames[..200], :above_left) and heads(frames[116..200], :above_left, 1)
  expect heads(frames[300..], :above) and heads(frames[300..], :above, 1)
}

test "a tag that's already on its way stops, if a neighbor comes to need it" {
  frames = film_pair(each(0, 2), now => drifted(given(now >= 2100ms, dart), now) + [right_wall])
  expect never_dims(frames) and never_dims(frames, 1) and heads(frames[100..105], :above)
  expect heads(frames[300..], :above) and heads(frames[300..], :above, 1)
}

test "a tag waits to go back while more than four tags in reach may have to dodge" {
  // The bullet is foreseen to hit each of the small tags. The first of them dodges at 2,540 ms.
  (count, start) = each((4, 100), (5, 128))
  wide = named(1, 400.0, 200.0, priority: 1, width: 400.0)
  small = List.filled_by(count, n => named(2 + n, 250.0 + 100.0 * F64(n), 155.0, width: 20.0))
  bullet = Obstacle { ..panel(-3310.0, 128.0, -3300.0, 132.0), velocity: point(1000.0, 0.0) }
  frames = film(
    _ => [wide] + small[..],
    now => given(now < 1s, panel(395.0, 175.0, 400.0, 185.0)) + drifted([bullet], now),
    patient,
  )

  expect heads(frames[..start], :above_right) and heads(frames[start..], :above)
  expect heads(frames[..127], :above, 1) and frames[127][1].side != :above
  for index in 0..=count { expect never_dims(frames, index) }
  expect frames[500][0].rect == Rect { left: 200.0, top: 170.0, right: 600.0, bottom: 190.0 }
}
