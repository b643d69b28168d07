// How tags keep off marked targets.

import nametags { State, Options, Target, Obstacle, Tag, Rect, Side, point }
import ./support/films { film, never_dims, rests, keep_still }
import ./support/helpers { ship, named, buoy, panel, flown, drifted, step }

// Returns the side that the ship's tag appears on.
fn first_side(others: [Target], view: Rect? = none) -> Side {
  State().next_frame(0s, [ship] + others, view).tags[0].side
}

test "a tag appears off a marked target, whatever that one's priority" {
  under = Target { ..buoy(2, 195.0, 175.0, radius: 8.0), priority: each(0, 1, 2) }
  expect first_side([under]) == :above_right
  expect first_side([Target { ..under, is_marked: false }]) == :above
}

test "a side covers a target that's inside it, or nearer than its radius" {
  expect first_side([buoy(2, 200.0, 171.0)]) != :above
  expect first_side([buoy(2, 200.0, 170.0)]) == :above

  // This is 5 from the tag's corner.
  expect first_side([buoy(2, 233.0, 166.0, radius: 5.1)]) != :above
  expect first_side([buoy(2, 233.0, 166.0, radius: 5.0)]) == :above
}

test "a side only covers a target that's under it both now and a look-ahead later" {
  velocity = point(0.0, -100.0)
  expect first_side([Target { ..buoy(2, 200.0, 180.0, radius: 8.0), velocity }]) == :above
  expect first_side([Target { ..buoy(2, 200.0, 280.0, radius: 8.0), velocity }]) == :above

  together = [ship, buoy(2, 195.0, 175.0, radius: 8.0)].map(one => Target { ..one, velocity })
  expect State().next_frame(0s, together).tags[0].side == :above_right
}

test "if every side covers some, a tag takes the one that covers fewest" {
  marks = [buoy(2, 200.0, 200.0, radius: 100.0), buoy(3, 195.0, 175.0, radius: 8.0)]
  expect first_side(marks[..1]) == :above and first_side(marks) == :above_right
}

test "a tag would sooner cover a target than stick out of the view" {
  view = Rect { left: 165.0, top: 0.0, right: 235.0, bottom: 200.0 }
  expect first_side([buoy(2, 195.0, 175.0, radius: 8.0)], view) == :above
}

test "a tag would sooner cover a target than displace another tag" {
  // The lesser tag is over every side but the three at the top, and those cover the mark.
  wide = Target { id: 3, position: point(200.0, 305.0), tag_size: point(300.0, 100.0) }
  var state = State()
  _ = step(edit state, 0s, [wide])
  tags = step(edit state, 1s, [ship, buoy(2, 200.0, 160.0, radius: 25.0), wide])
  expect tags[0].side == :above and tags[0].opacity == 1.0 and tags[2].opacity == 1.0
}

test "a tag that has to dodge goes the way that covers fewest" {
  // Either side is as near as the other, and the mark is on one of them.
  x = each(-60.0, 60.0)
  falling = Obstacle { rect: Rect.around(point(200.0, 80.0), point(4.0, 4.0)) }
  var state = State()
  targets = [ship, buoy(2, 200.0 + x, 180.0, radius: 8.0)]
  _ = step(edit state, 0s, targets, none, [falling])
  tags = step(edit state, 0s, targets, none, [Obstacle { ..falling, velocity: point(0.0, 100.0) }])
  expect tags[0].side == if x < 0.0 { :above_right } else { :above_left }
}

fn marked_from(time: Duration, target: Target, now: Duration) -> Target {
  Target { ..target, is_marked: now >= time }
}

test "a tag stays where it appeared, if no side covers fewer" {
  under = buoy(2, 195.0, 175.0, radius: 8.0)
  (other, side) = each(
    (Target { ..under, is_marked: false }, Side.above),
    (under, Side.above_right),
    (Target { ..under, radius: 100.0 }, Side.above),
  )

  frames = film(_ => [ship, other])
  expect never_dims(frames) and rests(frames, side)
}

test "a tag slides off a target once that's marked" {
  frames = film(now => [ship, marked_from(1s, buoy(2, 195.0, 175.0, radius: 8.0), now)])
  expect never_dims(frames) and rests(frames[..50], :above) and rests(frames[65..], :above_right)
  expect 0.0 < frames[55][0].offset.x < 40.0
}

fn film_passer(speed: F64) -> List<List<Tag>> {
  film(
    now => [ship]
      + flown([Target { ..buoy(2, 0.0, 180.0, radius: 8.0), velocity: point(speed, 0.0) }], now)[..]
  )
}

test "a quick passer moves nothing" {
  frames = film_passer(100.0)
  expect never_dims(frames) and rests(frames, :above)
}

test "a tag slides off a slow passer" {
  frames = film_passer(20.0)
  expect never_dims(frames) and rests(frames[..=400], :above) and frames[410][0].side != :above
}

// Only the ship's three right-hand sides don't cover the big target. The lesser tag is on all
// three.
const big = buoy(2, 150.0, 200.0, radius: 50.0)
const lesser = Target { id: 3, position: point(265.0, 240.0), tag_size: point(60.0, 80.0) }

test "a tag doesn't slide off a marked target until a lesser tag has left its way" {
  frames =
    film(now => [ship, marked_from(1s, big, now), lesser].first_items(if now < 5s { 3 } else { 2 }))
  expect frames[0][2].rect == Rect { left: 235.0, top: 150.0, right: 295.0, bottom: 230.0 }
  expect frames[..250].all(tags => tags[2] == frames[0][2]) and never_dims(frames[..250], 2)
  expect never_dims(frames) and rests(frames[..250], :above) and rests(frames[265..], :above_right)
}

test "a lesser tag that's no longer wanted isn't in the way" {
  frames = film(now => [ship, marked_from(1s, big, now), Target { ..lesser, is_wanted: now < 5s }])
  expect rests(frames[..250], :above) and frames[250][0].side == :above_right
}

test "a tag doesn't go more than halfway round to get off a marked target" {
  // The small tag is on the upper right only, and the lower right is five steps the other way.
  small = Target {
    ..lesser,
    position: point(265.0, 190.0),
    tag_size: point(60.0, 10.0),
    priority: each(0, 2),
  }

  expect rests(film(now => [ship, marked_from(1s, big, now), small]), :above)
}

test "a tag passes over marked targets to the side that covers fewest" {
  // Two are under it, and one under each side but the one below.
  marks = [
    buoy(2, 200.0, 180.0, radius: 8.0),
    buoy(3, 200.0, 181.0, radius: 8.0),
    buoy(4, 260.0, 200.0, radius: 20.0),
    buoy(5, 140.0, 200.0, radius: 20.0),
  ]

  frames = film(now => [ship] + marks.map(one => marked_from(1s, one, now))[..])
  expect never_dims(frames) and frames[50][0].side == :below and rests(frames[90..], :below)
}

test "a tag doesn't slide out of the view to get off a marked target" {
  view = Rect { left: 0.0, top: 0.0, right: 235.0, bottom: 400.0 }
  expect rests(film(now => [ship, marked_from(1s, big, now)], view_at: _ => view), :above)
}

test "a way off has to be clear of a passing tag until a look-ahead after it ends" {
  // The slide would take 4s. The passer is a long way off as it would begin, and crosses its end.
  start = Target {
    ..lesser,
    position: point(265.0, -5250.0),
    velocity: point(0.0, 1000.0),
    priority: each(0, 2),
  }

  frames = film(
    now => [ship, marked_from(1s, big, now)] + flown([start], now)[..],
    options: Options { max_speed: 10.0 },
  )
  expect never_dims(frames) and never_dims(frames, 2) and frames.all(tags => tags[2].side == :above)
  expect frames[50][0].side == :above and frames[500][0].side == :above_right
}

// The ship's tag sets off at 1 s, and would take 8 s to reach its upper right. The lesser tag
// appears there at 1.5 s, since walls leave it no other side, and stays until 4 s.
fn film_late_arrival(
  min_swap_time: Duration,
  others_at: fn(Duration) -> List<Target>,
) -> List<List<Tag>> {
  walls = [point(305.0, 180.0), point(290.0, 260.0), point(200.0, 260.0)].map(center => {
    Obstacle { rect: Rect.around(center, point(4.0, 4.0)) }
  })

  film(
    now => [ship, Target { ..lesser, is_wanted: 1.5s <= now < 4s }] + others_at(now)[..],
    _ => walls,
    Options { max_speed: 5.0, look_ahead: 100ms, spacing: 0.0, min_swap_time },
    until: 14s,
  )
}

test "a tag turns back if a lesser one appears in its way off, even once the mark has gone" {
  end = each(1h, 1.2s)
  frames = film_late_arrival(400ms, now => [Target { ..big, is_marked: 1s <= now <= end }])
  expect frames[74][0].side == :above_right and frames[75][1].side == :above
  expect never_dims(frames) and never_dims(frames[85..200], 1) and rests(frames[110..200], :above)
}

test "if it's too soon to swap, it holds its offset until the lesser tag has gone" {
  frames = film_late_arrival(1h, now => [marked_from(1s, big, now)])
  expect never_dims(frames) and never_dims(frames[85..200], 1)
  expect frames[76..200].all(tags => tags[0].offset == frames[76][0].offset)
  expect rests(frames[600..], :above_right)
}

test "it doesn't hold for a lesser tag where a more important one would hit it" {
  // The pursuer's tag follows just behind the ship's, for longer than the slide takes.
  pursuer = Target {
    ..ship,
    id: 4,
    position: point(130.0, 200.0),
    velocity: point(5.0, 0.0),
    priority: 2,
  }

  frames = film_late_arrival(1h, now => [marked_from(1s, big, now)] + flown([pursuer], now)[..])
  expect frames[85][1].opacity == 1.0 and frames[199][1].opacity == 0.0
  expect never_dims(frames[..450]) and frames[460][0].offset == point(40.0, -20.0)
}

test "two tags whose ways off cross come to rest, whether the camera stands or pans" {
  // The wide tag's best side is below. So is the end of the small one's way, which is far shorter,
  // and goes through where the wide one starts.
  wide = Target { ..ship, position: point(0.0, 0.0), tag_size: point(200.0, 20.0) }
  small = Target {
    id: 2,
    position: point(-140.0, -15.0),
    tag_size: point(20.0, 20.0),
    radius: 15.0,
  }

  tags = [wide, small]
  marks = [
    buoy(3, 0.0, -20.0, radius: 8.0),
    buoy(4, 150.0, 0.0, radius: 15.0),
    buoy(5, -175.0, 0.0, radius: 15.0),
    buoy(6, -140.0, -50.0, radius: 30.0),
    buoy(7, -110.0, -15.0, radius: 1.0),
    buoy(8, -140.0, 20.0, radius: 8.0),
  ]

  velocity = each(point(0.0, 0.0), point(10.0, 0.0))
  options = Options { max_speed: 60.0, look_ahead: each(0s, 100ms), min_swap_time: each(0s, 100ms) }

  // The first target's velocity may be given with a hair of error.
  error = point(each(0.0, 5e-324, 1e-12, -1e-9), 0.0)

  // This keeps the wide tag from going the other way round.
  post = Obstacle { rect: Rect.around(point(-205.0, 0.0), point(2.0, 2.0)), velocity }
  frames = film(
    now => {
      all = tags + marks.map(one => marked_from(20ms, one, now))
      var targets = flown(all.map(one => Target { ..one, velocity }), now)
      targets[0].velocity += error
      targets
    },
    now => drifted([post], now),
    options,
    until: 20s,
  )

  expect keep_still(frames[500..]) and never_dims(frames) and never_dims(frames, 1)
}

test "they come to rest too if a smoothed velocity never quite gets to zero" {
  small = Target { ..named(2, -140.0, -15.0, width: 20.0), radius: 15.0 }
  marks = [
    buoy(3, 0.0, -20.0),
    buoy(4, 150.0, 0.0, radius: 15.0),
    buoy(5, -175.0, 0.0, radius: 15.0),
    buoy(6, -140.0, -50.0, radius: 30.0),
    buoy(7, -110.0, -15.0, radius: 1.0),
    buoy(8, -140.0, 20.0),
  ]

  // The wide tag's target stops at 1 s. In each frame, its velocity goes a fifth of the way there.
  var speed = -10.0
  frames = film(
    now => {
      if now >= 1s { speed *= 0.8 }
      x = max(10.0 - 10.0 * now.float_seconds(), 0.0)
      wide = Target { ..named(1, x, 0.0, width: 200.0), velocity: point(speed, 0.0) }
      [wide, small] + marks.map(one => marked_from(3s, one, now))[..]
    },
    _ => [panel(-206.0, -1.0, -204.0, 1.0)],
    Options { max_speed: 20.0 },
    until: 40s,
  )

  expect frames[1500..].all(tags => tags == frames[1500])
    and never_dims(frames)
    and never_dims(frames, 1)
}
