// Which side a tag takes when it has to choose.

import nametags { State, Options, Target, point }
import ./support/helpers { target, step, opacities }

test "a tag appears on the free side that's nearest the preferred one" {
  tags = State().next_frame(0s, [target(1, 0.0, 0.0), target(2, 40.0, 0.0)]).tags
  expect opacities(tags) == [1.0, 1.0]
  expect tags[0].side == :above and tags[1].side == :above_right
}

test "a tag appears, though rounding puts the first side that it tries on a neighbor" {
  x = 0.1 * F64(each(0..100))
  row = [target(1, x, 0.0), target(2, x + 60.0, 0.0)]
  expect opacities(State(Options { spacing: 0.0 }).next_frame(0s, row).tags) == [1.0, 1.0]
}

test "a tag appears on another side, if it's so far out that rounding makes more than a touch" {
  // Out here, numbers are 1/4096 apart. The two edges fall between them, and round opposite ways.
  (x, apart) = (F64(1 << 40), 60.0 + 1.0 / 4096.0)
  tag_size = point(apart + 1e-8, 16.0)
  row = [target(1, x, 0.0), target(2, x + apart, 0.0)].map(one => Target { ..one, tag_size })
  expect opacities(State(Options { spacing: 0.0 }).next_frame(0s, row).tags) == [1.0, 1.0]
}

test "when targets are piled on one spot, the most important get the sides" {
  pile = List.filled_by(20, id => target(id, 0.0, 0.0, priority: id))
  tags = State(Options { spacing: 1.0 }).next_frame(0s, pile).tags
  shown = tags.filter(tag => tag.opacity > 0.0)
  expect shown.map(tag => tag.id) == [15, 16, 17, 18, 19]
  expect shown.map(tag => tag.side) == [:below_left, :below_right, :left, :right, :above]
}

test "a more important tag doesn't appear on a lesser one if there's room elsewhere" {
  var state = State()
  lesser = target(1, 0.0, 0.0)
  _ = step(edit state, 0s, [lesser])
  tags = step(edit state, 1s, [lesser, target(2, 5.0, 0.0, priority: 1)])
  expect opacities(tags) == [1.0, 1.0]
  expect tags[0].side == :above and tags[1].side != :above
}

test "a tag that has to dodge goes the way that spares a lesser one" {
  // The bystander's tag is where the dodger's would be on one side or the other.
  bystander_x = each(-66.0, 66.0)
  var state = State(Options { spacing: 1.0 })
  for frame in 0..200 {
    now = 20ms * frame
    falling = Target {
      ..target(3, 0.0, -220.0 + 50.0 * now.float_seconds(), priority: 2),
      velocity: point(0.0, 50.0),
      tag_size: point(4.0, 16.0),
    }

    dodger = target(2, 0.0, 0.0, priority: 1)
    tags = step(edit state, now, [target(1, bystander_x, 0.0), dodger, falling])
    expect opacities(tags) == [1.0, 1.0, 1.0]
    expect tags[0].side == :above
    if frame == 199 { expect tags[1].offset.x * bystander_x < 0.0 }
  }
}

test "a tag displaces two unimportant tags sooner than one that's more important" {
  // Wherever the newcomer goes, it covers the middling tag above it, or both of those below.
  others = [target(1, 0.0, -100.0, priority: 1), target(2, 0.0, 130.0), target(3, 0.0, 160.0)]
  newcomer = Target { ..target(4, 0.0, 0.0, priority: 2), tag_size: point(400.0, 400.0) }

  var state = State()
  _ = step(edit state, 0s, others)
  expect opacities(step(edit state, 1s, others + [newcomer])) == [1.0, 0.0, 0.0, 1.0]
}

test "a tag spares a lesser one by taking a side whose only collision is beyond the look-ahead" {
  // The lesser tag covers the dodger's left, and nothing else would trouble it there.
  dodger = target(1, 0.0, 0.0, priority: 1)
  lesser = Target { ..target(2, -116.0, 110.0), tag_size: point(168.0, 200.0) }
  narrow = Target { ..target(3, 0.0, -76.0, priority: 2), tag_size: point(4.0, 16.0) }
  wide = Target { ..target(4, 105.0, -1116.0, priority: 2), tag_size: point(200.0, 16.0) }
  var state = State(Options { spacing: 1.0 })
  _ = step(edit state, 0s, [dodger, lesser, narrow, wide])

  // The narrow tag would land on it after 0.6s, and the wide one on its right after 1.1s.
  falling = [
    Target { ..narrow, velocity: point(0.0, 100.0) },
    Target { ..wide, velocity: point(0.0, 1000.0) },
  ]

  tags = step(edit state, 0s, [dodger, lesser] + falling[..])
  expect tags[0].side != :above and tags[0].side.x >= 0.0
  expect tags[1].side == :above and tags[1].status == :showing
}
