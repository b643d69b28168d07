// A tag that goes back, or slides off a marked target, leaves others their dodges.

import nametags { State, Options, Target, Obstacle, Tag, Rect, point }
import random
import ./support/films { film, view_from, never_dims, heads }
import ./support/helpers { patient, named, buoy, panel, given, flown, drifted, step }
import ./support/paths { offset_on }
import ./support/scenes { pick, random_point }

test "a tag waits to go back until another has dodged" {
  targets = [
    Target { ..named(1, 100.0, 100.0, priority: each(3, 2, 5)), velocity: point(10.0, 40.0) },
    named(2, 300.0, 210.0, priority: 3, width: 160.0),
    Target { ..named(3, 280.0, 290.0, priority: 4, width: 180.0), velocity: point(40.0, -20.0) },
  ]

  frames = film(
    now => flown(targets, now),
    now => given(now < 1s, panel(140.0, 130.0, 180.0, 170.0)),
    patient,
  )
  for index in 0..3 {
    expect never_dims(frames, index) and heads(frames[500..], :above, index)
  }
}

test "a tag waits to slide off a mark until another has dodged" {
  thrown = Obstacle { ..panel(290.0, 60.0, 350.0, 120.0), velocity: point(-60.0, 40.0) }
  frames = film(
    now => [
      named(1, 110.0, 140.0, priority: 3, width: 100.0),
      named(2, 160.0, 141.0, priority: 1),
      buoy(3, 90.0, 125.0, now >= 1s),
    ],
    now => drifted([thrown], now),
  )

  expect never_dims(frames) and never_dims(frames, 1)
}

test "a tag that goes back in another's wake leaves it room to hold" {
  frames = film(
    _ => [named(1, 420.0, 200.0, priority: 1, width: 200.0), named(2, 300.0, 200.0, width: 200.0)],
    now => given(now < 1s, panel(405.0, 0.0, 415.0, 400.0))
      + given(now >= 3100ms, panel(0.0, 0.0, 130.0, 400.0)),
    patient,
    view_at: now => view_from(3s, Rect { left: 0.0, top: 0.0, right: 350.0, bottom: 400.0 }, now),
  )

  expect never_dims(frames) and never_dims(frames, 1)
}

// The first tag's wait to go back from its upper left is over at 2 s, and the slide takes 0.7 s. It
// ends where its neighbor would dodge to on the left. A floor leaves both only their top sides.
fn film_pair(priority: Int, others_at: fn(Duration) -> List<Obstacle>) -> List<List<Tag>> {
  film(
    _ => [named(1, 200.0, 200.0, priority: 1), named(2, 280.0, 200.0, priority)],
    now => given(now < 1s, panel(195.0, 0.0, 235.0, 400.0))
      + [panel(0.0, 195.0, 400.0, 400.0)]
      + others_at(now),
    Options { ..patient, max_speed: 60.0 },
  )
}

// This reaches the middle of the neighbor's tag at 3.3 s.
const dart = Obstacle { ..panel(279.0, -170.0, 281.0, -160.0), velocity: point(0.0, 100.0) }

// This leaves the neighbor only the dodge to its left.
const right_wall = panel(320.0, 0.0, 400.0, 400.0)

test "a tag doesn't wait for a neighbor that has a safe dodge elsewhere" {
  frames = film_pair(each(0, 2), now => drifted([dart], now))
  expect never_dims(frames) and never_dims(frames, 1) and heads(frames[100..], :above)
}

test "a tag doesn't wait for a neighbor that has no dodge anyway" {
  roof = Obstacle { ..dart, rect: Rect { ..dart.rect, left: 240.0, right: 400.0 } }
  frames = film_pair(0, now => drifted([roof], now))
  expect never_dims(frames) and heads(frames[100..], :above)
}

test "a tag waits for a neighbor's only dodge, and goes on once that's no longer needed" {
  frames = film_pair(each(0, 2), now => drifted([dart], now) + [right_wall])
  expect never_dims(frames) and never_dims(frames, 1)
  expect heads(frames[..200], :above_left) and heads(frames[116..200], :above_left, 1)
  expect heads(frames[300..], :above) and heads(frames[300..], :above, 1)
}

test "a tag that's already on its way stops, if a neighbor comes to need it" {
  frames = film_pair(each(0, 2), now => drifted(given(now >= 2100ms, dart), now) + [right_wall])
  expect never_dims(frames) and never_dims(frames, 1) and heads(frames[100..105], :above)
  expect heads(frames[300..], :above) and heads(frames[300..], :above, 1)
}

test "a tag waits to go back while more than four tags in reach may have to dodge" {
  // The bullet is foreseen to hit each of the small tags. The first of them dodges at 2,540 ms.
  (count, start) = each((4, 100), (5, 128))
  wide = named(1, 400.0, 200.0, priority: 1, width: 400.0)
  small = List.filled_by(count, n => named(2 + n, 250.0 + 100.0 * F64(n), 155.0, width: 20.0))
  bullet = Obstacle { ..panel(-3310.0, 128.0, -3300.0, 132.0), velocity: point(1000.0, 0.0) }
  frames = film(
    _ => [wide] + small[..],
    now => given(now < 1s, panel(395.0, 175.0, 400.0, 185.0)) + drifted([bullet], now),
    patient,
  )

  expect heads(frames[..start], :above_right) and heads(frames[start..], :above)
  expect heads(frames[..127], :above, 1) and frames[127][1].side != :above
  for index in 0..=count { expect never_dims(frames, index) }
  expect frames[500][0].rect == Rect { left: 200.0, top: 170.0, right: 600.0, bottom: 190.0 }
}

test "a tag waits sooner than have a neighbor pass over its best dodge for a worse one" {
  var rng = random.new(105905975)
  for _ in 0..30 { random_errand(edit rng).judge() }
}

test "no tag fades that wouldn't have, if its neighbor hadn't gone back or slid off a mark" (
  seed: u32,
) {
  set_time_limit(120s)
  var rng = random.new(seed)
  for _ in 0..30 { random_errand(edit rng).judge() }
}

// Tag 0 has reason to move from 1 s, and something is thrown at its neighbor. Either a mark comes
// under `cause`, or there's a post there in the first frame.
data Errand {
  targets: List<Target>,
  obstacles: List<Obstacle>,
  cause: Rect,
  is_for_mark: Bool,
  max_speed: F64,
}

fn random_errand(edit rng: random.Rng) -> Errand {
  widths = [60.0, 100.0, 160.0]
  first = named(0, 0.0, 0.0, priority: 1, width: pick(edit rng, widths))
  spot = random_point(edit rng, 1.0).times(point(400.0, 100.0))
  neighbor =
    named(1, spot.x, spot.y, priority: pick(edit rng, [0, 2]), width: pick(edit rng, widths))

  velocity = random_point(edit rng, 200.0)
  impact = spot + point(0.0, -20.0) - velocity.scale(2.2 + rng.float())
  thrown = Obstacle { rect: Rect.around(impact, random_point(edit rng, 120.0).abs()), velocity }
  wall = Rect.around(spot + random_point(edit rng, 200.0), random_point(edit rng, 100.0).abs())
  under = point(0.0, -20.0) + random_point(edit rng, 1.0).times(first.tag_size)
  Errand {
    targets: [first, neighbor],
    obstacles: [thrown, Obstacle { rect: wall }],
    cause: Rect.around(under, random_point(edit rng, 100.0).abs()),
    is_for_mark: rng.chance(0.5),
    max_speed: pick(edit rng, [90.0, 180.0]),
  }
}

// Plays frames 50 ms apart for 5 s. Tag 0 isn't wanted from the frame `gone`.
fn Errand.film(self, has_reason: Bool, gone: Int = 100) -> List<List<Tag>> {
  go_back_after: Duration? = if has_reason and not @is_for_mark { 1s } else { none }
  var state = State(Options { max_speed: @max_speed, go_back_after })
  List.filled_by(100, frame => {
    now = 50ms * frame
    mark = buoy(2, @cause.center().x, @cause.center().y, has_reason and @is_for_mark and now >= 1s)
    post = given(frame == 0 and not @is_for_mark, Obstacle { rect: @cause })
    first = Target { ..@targets[0], is_wanted: frame < gone }
    step(edit state, now, [first, @targets[1], mark], none, drifted(@obstacles, now) + post)
  })
}

// This goes only by what's drawn, with the reason to move and without.
fn Errand.judge(self) {
  (plain, frames) = (@film(has_reason: false), @film(has_reason: true))
  if not (never_dims(plain) and never_dims(plain, 1)) { return }

  // It has to be tag 0 that sets off, and not for a dodge, which may displace a lesser tag.
  start = List.filled_by(100, frame => frames[frame] != plain[frame]).find(true) else return
  if start == 0 or frames[start][1] != plain[start][1] { return }
  if plain[start][0].side != plain[start - 1][0].side { return }

  // Its way isn't to blame for what would happen to the neighbor if it had gone altogether.
  if not never_dims(@film(has_reason: true, gone: start), 1) { return }

  // A collision that's later than a look-ahead after the arrival is an ordinary one. It takes 200
  // ms to fade for it, and a dodge from it may displace the neighbor.
  sliding = frames[start..]
  arrival = sliding.find_where(
    tags => tags[0].offset == offset_on(tags[0].side, @targets[0], Options {})
  ) else return
  for frame, tags in sliding.first_items(arrival + 15) {
    if frame >= arrival and tags[0].side != sliding[max(arrival - 1, 0)][0].side { break }
    expect tags[0].opacity == 1.0 and tags[1].opacity == 1.0
  }
}
