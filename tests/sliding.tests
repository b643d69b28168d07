// How a tag gets out of the way.

import nametags { State, Options, Target, Rect, point }
import ./support/films { film, never_dims }
import ./support/helpers { named, target, flown, step }

test "when two targets pass, the lesser's tag slides around its target and neither fades" {
  speed = each(10.0, 60.0, 250.0)
  frame_time = each(4ms, 16ms, 50ms)

  // The tags would touch at 3s.
  start = speed * 3.0 + 30.0
  lesser = Target { ..target(1, -start, 0.0), velocity: point(speed, 0.0) }
  greater = Target { ..target(2, start, 0.0, priority: 1), velocity: point(-speed, 0.0) }
  var state = State(), last_offset = point(0.0, -18.0)
  for frame in 0..5s / frame_time {
    now = frame_time * frame
    targets = flown([lesser, greater], now)
    [low, high] = step(edit state, now, targets) else panic("two tags")

    expect low.opacity == 1.0 and high.opacity == 1.0
    expect not low.rect.overlaps(high.rect)
    expect high.offset == point(0.0, -18.0)
    expect (low.offset - last_offset).length() <= 180.0 * frame_time.float_seconds()
    expect not low.rect.overlaps(Rect.around(targets[0].position, point(19.9, 19.9)))
    last_offset = low.offset
  }

  expect last_offset != point(0.0, -18.0)
}

test "a tag that can't slide quickly enough fades instead" {
  passing = Target { ..target(2, -660.0, 0.0, priority: 1), velocity: point(200.0, 0.0) }
  var state = State(Options { max_speed: each(0.0, 5.0) }), least_opacity = 1.0
  for frame in 0..200 {
    now = 20ms * frame
    tag = step(edit state, now, flown([target(1, 0.0, 0.0), passing], now))[0]
    expect tag.offset == point(0.0, -18.0)
    least_opacity = min(least_opacity, tag.opacity)
  }

  expect least_opacity == 0.0
}

test "a tag whose size changes slides to its new place" {
  var state = State(Options { max_speed: 100.0, preferred_side: :right })
  short = target(1, 0.0, 0.0)
  long = Target { ..short, tag_size: point(260.0, 16.0) }
  expect step(edit state, 0s, [short])[0].offset == point(40.0, 0.0)
  expect 89.9 < step(edit state, 500ms, [long])[0].offset.x <= 90.0
  expect step(edit state, 2s, [long])[0].offset == point(140.0, 0.0)
}

test "a tag that can't move stays fully visible when it grows over its own target" {
  frames = film(
    now => [named(1, 200.0, 200.0, width: if now < 1s { 60.0 } else { 120.0 })],
    options: Options { max_speed: 0.0, preferred_side: :right },
  )

  short = Rect { left: 210.0, top: 190.0, right: 270.0, bottom: 210.0 }
  long = Rect { ..short, left: 180.0, right: 300.0 }
  expect never_dims(frames)
  expect frames[..50].all(tags => tags[0].rect == short)
  expect frames[50..].all(tags => tags[0].rect == long)
}

test "a tag stays with a target that jumps" {
  var state = State()
  _ = step(edit state, 0s, [target(1, 0.0, 0.0)])
  tag = step(edit state, 1ms, [target(1, 5000.0, 0.0)])[0]
  expect tag.opacity == 1.0 and tag.rect.left == 4970.0
}
