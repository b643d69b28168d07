// Tags that only touch. Once their targets move, rounding can put one a hair over the other.

import nametags { State, Options, Target, point }
import ./support/helpers { screen, target, flown, step }

test "while the camera pans, a tag slides into view along the edge of another, and never fades" {
  // The first tag's only way in is along the top of the last one's.
  targets = [
    Target { ..target(1, 793.0, 106.0), tag_size: point(109.0, 20.0) },
    Target { ..target(2, 730.0, 119.0, priority: 2), tag_size: point(42.0, 20.0) },
    Target { ..target(3, 753.0, 166.0, priority: 1), tag_size: point(72.0, 20.0) },
  ].map(one => Target { ..one, velocity: point(0.3, 0.1) })

  var state = State()
  for frame in 0..200 {
    now = 50ms * frame
    tag = step(edit state, now, flown(targets, now), screen)[0]
    expect tag.opacity == 1.0
    if now >= 2s { expect screen.contains(tag.rect) }
  }
}

test "rows of tags with no spacing don't flicker as they scroll" {
  rows = List.filled_by(10, id => {
    Target { ..target(id, 0.0, 16.0 * F64(id)), velocity: point(0.0, 7.0) }
  })

  var state = State(Options { spacing: 0.0 })
  for frame in 0..200 {
    now = 16ms * frame
    for tag in step(edit state, now, flown(rows, now)) {
      expect tag.opacity == 1.0 and tag.side == :above
    }
  }
}
