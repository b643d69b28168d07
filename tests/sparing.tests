// How a tag that has to choose a side spares lesser ones.

import nametags { Target }
import ./films { named, panel, given, film, never_dims, heads }

test "a tag that's handed another's place doesn't displace a third" {
  frames = film(
    now => [
      named(3, 200.0, 240.0, priority: 1),
      Target { ..named(2, 200.0, 200.0, priority: 2), is_wanted: now < 1s },
    ] + given(now >= 1s, named(1, 200.0, 200.0, priority: 5))[..],
    _ => [
      panel(0.0, 235.0, 400.0, 400.0),
      panel(0.0, 0.0, 165.0, 400.0),
      panel(235.0, 0.0, 400.0, 400.0),
    ],
  )

  expect heads(frames[50..], :above, 2)
    and frames[50][2].opacity > 0.0
    and never_dims(frames[60..], 2)
  expect never_dims(frames) and frames.all(tags => tags[0].rect == frames[0][0].rect)
}
