// How a tag that has to choose a side spares lesser ones.

import nametags { State, Target, Obstacle, Rect, point }
import ./support/films { film, view_from, never_dims, heads }
import ./support/helpers { named, panel, given, flown, drifted }

// This comes down on the middle of a tag that's above (200, 200).
fn falling(top: F64) -> Obstacle {
  Obstacle { ..panel(198.0, top, 202.0, top + 20.0), velocity: point(0.0, 50.0) }
}

test "a tag dodges away from a lesser neighbor, however close they begin" {
  // The dodge comes at 7.6 s, when the tags are 4.4, 2.4 or 0 apart. They need more room than that
  // to appear, so the neighbor begins at 270.
  (x, speed) = each((272.0, -1.0), (270.0, -1.0), (260.0, 0.0))
  frames = film(
    now => {
      lesser = Target {
        ..named(2, if now == 0s { 270.0 } else { x }, 200.0),
        velocity: point(speed, 0.0),
      }

      flown([named(1, 200.0, 200.0, priority: 1), lesser], now)
    },
    now => drifted([falling(-280.0), panel(310.0, 0.0, 400.0, 400.0)], now),
  )

  expect never_dims(frames) and never_dims(frames, 1) and heads(frames, :above, 1)
  expect heads(frames[381..], :above_left)
  expect frames[500][0].rect == Rect { left: 130.0, top: 170.0, right: 190.0, bottom: 190.0 }
}

test "a tag would sooner end close to an obstacle than dodge into a lesser tag" {
  walls = [panel(0.0, 0.0, 128.0, 400.0), panel(316.0, 0.0, 400.0, 400.0)]
  frames = film(
    _ => [named(1, 200.0, 200.0, priority: 1), named(2, 280.0, 200.0)],
    now => drifted([falling(-80.0)], now) + walls[..],
  )

  expect never_dims(frames) and never_dims(frames, 1) and heads(frames[181..], :above_left)
}

test "a tag spares a lesser one even if its dodge only puts a collision off" {
  // The dart would hit it in 0.3 s. The roof will come down on either side of it in 0.9 s.
  x = each(-70.0, 70.0)
  dart = Obstacle { ..panel(198.0, 166.0, 202.0, 167.0), velocity: point(0.0, 10.0) }
  roof = Obstacle { ..panel(0.0, -800.0, 400.0, -730.0), velocity: point(0.0, 1000.0) }
  targets = [named(1, 200.0, 200.0, priority: 1), named(2, 200.0 + x, 200.0)]
  state = State().next_frame(0s, targets).state
  tags = state.next_frame(0s, targets, none, [dart, roof, panel(0.0, 190.0, 400.0, 400.0)]).tags
  expect tags[0].side.x * x < 0.0 and tags[1].status == :showing
}

test "a tag spares a lesser one that it would only reach after the look-ahead" {
  frames = film(
    _ => [named(1, 200.0, 200.0, priority: 1, width: 300.0), named(2, 400.0, 245.0)],
    _ => [panel(-1000.0, 245.0, 1000.0, 400.0)],
    view_at: now => view_from(
      1s,
      Rect { left: -1000.0, top: 205.0, right: 1000.0, bottom: 400.0 },
      now,
    ),
  )

  expect never_dims(frames) and never_dims(frames, 1) and heads(frames[50..], :below_left)
}

test "a tag that's handed another's place doesn't displace a third" {
  frames = film(
    now => [
      named(3, 200.0, 240.0, priority: 1),
      Target { ..named(2, 200.0, 200.0, priority: 2), is_wanted: now < 1s },
    ] + given(now >= 1s, named(1, 200.0, 200.0, priority: 5))[..],
    _ => [
      panel(0.0, 235.0, 400.0, 400.0),
      panel(0.0, 0.0, 165.0, 400.0),
      panel(235.0, 0.0, 400.0, 400.0),
    ],
  )

  expect heads(frames[50..], :above, 2)
    and frames[50][2].opacity > 0.0
    and never_dims(frames[60..], 2)
  expect never_dims(frames) and frames.all(tags => tags[0].rect == frames[0][0].rect)
}
