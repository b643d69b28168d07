// A tag that goes back, or slides off a marked target, leaves others their dodges.

import nametags { State, Options, Target, Obstacle, Rect, point }
import random
import ./films { named, buoy, panel, given, film, never_dims, heads }
import ./helpers { step }
import ./paths { offset_on }
import ./scenes { pick, random_point, flown, drifted }

const patient = Options { go_back_after: 2s }

test "a tag waits to go back until another has dodged" {
  targets = [
    Target { ..named(1, 100.0, 100.0, priority: each(3, 2, 5)), velocity: point(10.0, 40.0) },
    named(2, 300.0, 210.0, priority: 3, width: 160.0),
    Target { ..named(3, 280.0, 290.0, priority: 4, width: 180.0), velocity: point(40.0, -20.0) },
  ]

  frames = film(
    now => flown(targets, now),
    now => given(now < 1s, panel(140.0, 130.0, 180.0, 170.0)),
    patient,
  )
  for index in 0..3 {
    expect never_dims(frames, index) and heads(frames[500..], :above, index)
  }
}

test "a tag waits to slide off a mark until another has dodged" {
  thrown = Obstacle { ..panel(290.0, 60.0, 350.0, 120.0), velocity: point(-60.0, 40.0) }
  frames = film(
    now => [
      named(1, 110.0, 140.0, priority: 3, width: 100.0),
      named(2, 160.0, 141.0, priority: 1),
      buoy(3, 90.0, 125.0, now >= 1s),
    ],
    now => drifted([thrown], now),
  )

  expect never_dims(frames) and never_dims(frames, 1)
}

test "a tag that goes back in another's wake leaves it room to hold" {
  frames = film(
    _ => [named(1, 420.0, 200.0, priority: 1, width: 200.0), named(2, 300.0, 200.0, width: 200.0)],
    now => given(now < 1s, panel(405.0, 0.0, 415.0, 400.0))
      + given(now >= 3100ms, panel(0.0, 0.0, 130.0, 400.0)),
    patient,
    view: Rect { left: 0.0, top: 0.0, right: 350.0, bottom: 400.0 },
    view_from: 3s,
  )

  expect never_dims(frames) and never_dims(frames, 1)
}

test "no tag fades that wouldn't have, if its neighbor hadn't gone back or slid off a mark" (
  seed: u32,
) {
  var rng = random.new(seed)
  for _ in 0..30 { play_errand(edit rng) }
}

// Tag 0 has reason to move from 1 s, and something is thrown at its neighbor. This goes only by
// what's drawn, with that reason and without.
fn play_errand(edit rng: random.Rng) {
  widths = [60.0, 100.0, 160.0]
  first = named(0, 0.0, 0.0, priority: 1, width: pick(edit rng, widths))
  spot = random_point(edit rng, 1.0).times(point(400.0, 100.0))
  neighbor =
    named(1, spot.x, spot.y, priority: pick(edit rng, [0, 2]), width: pick(edit rng, widths))

  velocity = random_point(edit rng, 200.0)
  impact = spot + point(0.0, -20.0) - velocity.scale(2.2 + rng.float())
  thrown = Obstacle { rect: Rect.around(impact, random_point(edit rng, 120.0).abs()), velocity }
  wall = Obstacle {
    rect: Rect.around(spot + random_point(edit rng, 200.0), random_point(edit rng, 100.0).abs()),
  }

  // Either a mark comes under its preferred side, or a post there goes.
  cause = point(0.0, -20.0) + random_point(edit rng, 1.0).times(first.tag_size)
  post = Obstacle { rect: Rect.around(cause, random_point(edit rng, 100.0).abs()) }
  (is_for_mark, max_speed) = (rng.chance(0.5), pick(edit rng, [90.0, 180.0]))
  [plain, frames] = [false, true].map(has_reason => {
    var state = State(Options {
      max_speed,
      go_back_after: if has_reason and not is_for_mark { 1s } else { none },
    })

    List.filled_by(100, frame => {
      now = 50ms * frame
      mark = buoy(2, cause.x, cause.y, has_reason and is_for_mark and now >= 1s)
      obstacles = drifted([thrown, wall], now) + given(frame == 0 and not is_for_mark, post)
      step(edit state, now, [first, neighbor, mark], none, obstacles)
    })
  })[..] else panic("there are two runs")

  if not (never_dims(plain) and never_dims(plain, 1) and heads(plain[..=20], :above, 1)) { return }
  start = frames[20..].find_where(tags => tags[0].side != frames[19][0].side) else return
  if frames[20 + start][0].side == plain[20 + start][0].side { return }
  sliding = frames[20 + start..]
  arrival = sliding.find_where(tags => tags[0].offset == offset_on(tags[0].side, first, Options {}))
    else return

  // A collision that's later than a look-ahead after the arrival is an ordinary one. It takes 200
  // ms to fade for it, and a dodge from it may displace the neighbor.
  for frame, tags in sliding.first_items(arrival + 15) {
    if frame >= arrival and tags[0].side != sliding[max(arrival - 1, 0)][0].side { break }
    expect tags[0].opacity == 1.0 and tags[1].opacity == 1.0
  }
}
