// Tags that follow one another off marked targets.

import nametags { State, Options, Target, Obstacle, point }
import random
import ./support/films { film, never_dims }
import ./support/helpers { named, buoy, panel, given, flown, drifted, step }
import ./support/scenes { pick, random_point }

test "two tags that follow one another off marks both stop for a lesser one" {
  (first, second) = each((1, 2), (2, 1))
  frames = film(
    now => [
      named(1, 300.0, 200.0, priority: first, width: 200.0),
      named(2, 510.0, 200.0, priority: second, width: 200.0),
      Target { ..named(3, 70.0, 200.0), is_wanted: now >= 1100ms },
      buoy(4, 295.0, 180.0, now >= 1s),
      buoy(5, 600.0, 180.0, now >= 1s),
    ],
    _ => [panel(0.0, 195.0, 800.0, 400.0), panel(0.0, 0.0, 30.0, 400.0)],
    Options { max_speed: 60.0 },
  )

  expect never_dims(frames) and never_dims(frames, 1) and never_dims(frames[65..], 2)
  expect frames[450..].all(tags => tags == frames[450])
}

test "they both stop if the one behind has become the more important" {
  frames = film(
    now => [
      named(1, 200.0, 200.0, priority: if now < 1s { 2 } else { 1 }),
      named(2, 264.0, 200.0, priority: if now < 1s { 1 } else { 2 }),
      Target { ..named(3, 150.0, 200.0), is_wanted: 2500ms <= now <= 4980ms },
      buoy(4, 232.0, 175.0, now >= 2s),
      buoy(5, 320.0, 175.0, now >= 2s),
    ],
    now => given(now < 1s, panel(0.0, 0.0, 205.0, 400.0))
      + [panel(0.0, 195.0, 500.0, 400.0), panel(0.0, 0.0, 115.0, 400.0)],
    Options { max_speed: 10.0 },
  )

  expect never_dims(frames) and never_dims(frames, 1) and never_dims(frames[135..250], 2)
}

test "no tag fades in front of a row that's sliding off marks, whatever their priorities" (
  seed: u32,
) {
  var rng = random.new(seed)
  count = 2 + rng.below(4)
  pan = random_point(edit rng, pick(edit rng, [0.0, 100.0]))
  var state = State(Options {
    max_speed: 10.0,
    min_swap_time: pick(edit rng, [0s, 400ms, 1h]),
    go_back_after: pick(edit rng, [none, some(1h)]),
  })

  // Panels leave the row only its top sides. The post has each tag appear on its upper right, over
  // a mark, and then set off in the wake of the one on its left.
  panels = [panel(0.0, 195.0, 900.0, 400.0), panel(0.0, 0.0, 110.0, 400.0)]
  post = panel(0.0, 0.0, 205.0, 400.0)
  priorities = List.filled_by(count, _ => 1 + rng.below(3))
  (arrival, is_tag) = (1500ms + 100ms * rng.below(5), rng.chance(0.7))
  for frame in 0..100 {
    now = 100ms * frame
    is_blocked = arrival <= now < 5s
    targets = List.filled_by(
      count,
      id => named(id, 200.0 + 64.0 * F64(id), 200.0, if frame == 0 { -id } else { priorities[id] }),
    )
      + [Target { ..named(count, 150.0, 200.0), is_wanted: is_blocked and is_tag }]
      + List.filled_by(count, id => buoy(-1 - id, 232.0 + 64.0 * F64(id), 175.0, now >= 1s))

    obstacles = given(frame == 0, post)
      + given(is_blocked and not is_tag, panel(0.0, 0.0, 180.0, 400.0))
      + panels[..]
    tags = step(
      edit state,
      now,
      flown(targets.map(target => Target { ..target, velocity: pan }), now),
      none,
      drifted(obstacles.map(obstacle => Obstacle { ..obstacle, velocity: pan }), now),
    )

    expect tags.all(tag => tag.status is :showing | :unwanted)
    if frame == 99 {
      expect tags[..count].all(tag => tag.offset == point(0.0, -20.0))
    }
  }
}
