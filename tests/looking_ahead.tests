// What's done about a collision that can be seen coming.

import nametags { State, Options, Target, point }
import ./support/helpers { target, giant, flown, step }

test "a tag with no way out has gone by the time that it would be hit, but stays till then" {
  // The giant's tag reaches the small one's at 2s.
  sweeper = Target { ..giant(2, 1), position: point(-4530.0, 500.0), velocity: point(2000.0, 0.0) }
  var state = State(Options { fade_time: 200ms })
  for frame in 0..150 {
    now = 20ms * frame
    targets = flown([target(1, 0.0, 0.0), sweeper], now)
    [small, big] = step(edit state, now, targets) else panic("two tags")
    expect big.opacity == 1.0
    if now < 1.8s { expect small.opacity == 1.0 }
    if now >= 2s { expect small.opacity == 0.0 }
  }
}

test "a tag doesn't appear just to be pushed out again" {
  sweeper = Target { ..giant(2, 1), position: point(-1430.0, 500.0), velocity: point(1000.0, 0.0) }
  targets = [target(1, 0.0, 0.0), sweeper]
  expect State(Options { look_ahead: 1s }).next_frame(0s, targets).tags[0].opacity == 0.0
  expect State(Options { look_ahead: 500ms }).next_frame(0s, targets).tags[0].opacity == 1.0
}

test "a tag needs the spacing to appear, but not to stay" {
  options = Options { spacing: 4.0 }
  close = [target(1, 0.0, 0.0, priority: 1), target(2, 62.0, 0.0)]
  fresh = State(options).next_frame(0s, close).tags
  expect fresh[1].opacity == 1.0 and fresh[1].side != :above

  var state = State(options)
  _ = step(edit state, 0s, [close[0], target(2, 64.0, 0.0)])
  settled = step(edit state, 1s, close)
  expect settled[1].opacity == 1.0 and settled[1].side == :above
}

test "targets that fly in formation don't disturb each other's tags" {
  velocity = point(5000.0, 0.0)
  pair = [target(1, 0.0, 0.0), target(2, 70.0, 0.0)].map(one => Target { ..one, velocity })
  expect State().next_frame(0s, pair).tags.all(tag => tag.opacity == 1.0 and tag.side == :above)
}
