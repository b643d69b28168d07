// Tags that follow one another off marked targets.

import nametags { Options, Target }
import ./support/films { film, never_dims }
import ./support/helpers { named, buoy, panel, given }

test "two tags that follow one another off marks both stop for a lesser one" {
  (first, second) = each((1, 2), (2, 1))
  frames = film(
    now => [
      named(1, 300.0, 200.0, priority: first, width: 200.0),
      named(2, 510.0, 200.0, priority: second, width: 200.0),
      Target { ..named(3, 70.0, 200.0), is_wanted: now >= 1100ms },
      buoy(4, 295.0, 180.0, now >= 1s),
      buoy(5, 600.0, 180.0, now >= 1s),
    ],
    _ => [panel(0.0, 195.0, 800.0, 400.0), panel(0.0, 0.0, 30.0, 400.0)],
    Options { max_speed: 60.0 },
  )

  expect never_dims(frames) and never_dims(frames, 1) and never_dims(frames[65..], 2)
  expect frames[450..].all(tags => tags == frames[450])
}

test "they both stop if the one behind has become the more important" {
  frames = film(
    now => [
      named(1, 200.0, 200.0, priority: if now < 1s { 2 } else { 1 }),
      named(2, 264.0, 200.0, priority: if now < 1s { 1 } else { 2 }),
      Target { ..named(3, 150.0, 200.0), is_wanted: 2500ms <= now <= 4980ms },
      buoy(4, 232.0, 175.0, now >= 2s),
      buoy(5, 320.0, 175.0, now >= 2s),
    ],
    now => given(now < 1s, panel(0.0, 0.0, 205.0, 400.0))
      + [panel(0.0, 195.0, 500.0, 400.0), panel(0.0, 0.0, 115.0, 400.0)],
    Options { max_speed: 10.0 },
  )

  expect never_dims(frames) and never_dims(frames, 1) and never_dims(frames[135..250], 2)
}
