// A scene for each fault among README.md's known limits. These expect what happens today, and not
// what should. Whoever mends one should change its test, and take it out of README.md.

import nametags { Options, Target, Rect }
import ./support/films { film, view_from, heads, resting_place }
import ./support/helpers { screen, patient, ship, rect, named, buoy, panel, given }

test "a tag that's stopped on its way off a mark stays sticking out, though it has a way in" {
  // The way clockwise to its lower left touches nothing.
  view = rect(0.0, 0.0, 350.0, 400.0)
  is_marked = each(true, false)
  frames = film(
    now => [
      named(1, 300.0, 200.0, priority: 1, width: 200.0),
      Target { ..named(3, 70.0, 200.0), is_wanted: now >= 1100ms },
      buoy(4, 390.0, 180.0, is_marked and now >= 1s),
    ],
    _ => [panel(0.0, 195.0, 85.0, 400.0), panel(0.0, 0.0, 30.0, 400.0)],
    Options { max_speed: 60.0 },
    now => view_from(1100ms, view, now),
  )

  expect view.contains(resting_place(frames, 8s)) == not is_marked
}

test "a tag that has grown stays sticking out, though it has a way in" {
  // The way clockwise to its lower left touches nothing.
  frames = film(
    now => [named(1, 400.0, 200.0, width: if now < 1s { 100.0 } else { 250.0 })],
    _ => [panel(170.0, 160.0, 190.0, 185.0)],
    view_at: _ => rect(0.0, 0.0, 440.0, 450.0),
  )

  expect (resting_place(frames, 1s).right - 461.4).abs() < 0.1
}

test "a tag with no width swings for ever, if its way back just touches an obstacle" {
  frames = film(
    _ => [named(1, 200.0, 200.0, width: 0.0)],
    now => given(now < 1s, panel(0.0, 0.0, 400.0, 203.0))
      + [panel(210.0, 0.0, 400.0, 200.0), panel(0.0, 0.0, 195.0, 200.0)],
    patient,
    until: 30s,
  )

  expect not heads(frames[1350..], :above) and not heads(frames[1350..], :below_right)
}

test "a tag that can't move names a side that it will never be on" {
  frames = film(
    _ => [ship],
    options: Options { max_speed: 0.0 },
    view_at: now => view_from(1s, Rect { ..screen, top: 205.0 }, now),
  )

  expect heads(frames[50..], :below_right)
  expect frames.all(tags => tags[0].rect == rect(170.0, 170.0, 230.0, 190.0))
}
