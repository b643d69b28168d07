// Holds random crowds to the rules in NOTES.md, and checks what should make no difference to them.

import nametags { State, Options, Target, Tag, Rect, point }
import random
import ../support/helpers { rect, step }
import ../support/referee { check_space }
import ../support/runs { Scene, play_scene }
import ../support/scenes {
  pick, random_options, random_target, disturb, brisk_options, random_view,
}

test "the rules hold whatever the targets and the clock do" (seed: u32) { referee_crowd(seed) }

test "leaving a target out of a frame doesn't let its tag swap sides any sooner" {
  referee_crowd(2759171654)
}

fn referee_crowd(seed: u32) {
  var rng = random.new(seed)
  scene = Scene {
    options: random_options(edit rng),
    targets: List.filled_by(12, id => random_target(edit rng, id)),
    start: pick(edit rng, [0s, -1s, 24h * 365_000]),
    view: if seed % 3 == 0 { rect(-90.0, -90.0, 90.0, 90.0) } else { none },
    surprise: :missing_targets,
    frames: 60,
    frame_times: [0s, 1us, 16ms, 16ms, 16ms, 50ms, 50ms, 100ms, 700ms],
  }

  play_scene(edit rng, scene)
}

test "the most important tag never moves or dims" (seed: u32) {
  var rng = random.new(seed), state = State(random_options(edit rng))
  var targets = List.filled_by(12, id => random_target(edit rng, id))
  var first: Tag? = none
  for frame in 0..40 {
    for edit target in targets[1..] { disturb(edit rng, edit target, 50ms) }
    targets[0].priority = 4
    tag = step(edit state, 50ms * frame, targets)[0]
    first = first else tag
    expect tag == first and tag.opacity == 1.0
  }
}

test "the order of the list makes no difference to what's drawn" (seed: u32) {
  var rng = random.new(seed), state = State(random_options(edit rng)), other_state = copy state
  var targets = List.filled_by(12, id => random_target(edit rng, id))
  for frame in 0..30 {
    for edit target in targets { disturb(edit rng, edit target, 50ms) }
    var shuffled = copy targets
    rng.shuffle(edit shuffled)
    tags = step(edit state, 50ms * frame, targets)
    for tag in step(edit other_state, 50ms * frame, shuffled) {
      expect tag.rect == tags[tag.id].rect and tag.opacity == tags[tag.id].opacity
    }
  }
}

test "a target that's far from the rest makes no difference to them" (seed: u32) {
  var rng = random.new(seed), state = State(brisk_options(edit rng)), other_state = copy state
  var targets = List.filled_by(16, id => random_target(edit rng, id))
  view = random_view(edit rng)
  for frame in 0..40 {
    for edit target in targets {
      if frame < 10 {
        disturb(edit rng, edit target, 100ms)
      } else {
        target.velocity = point(0.0, 0.0)
      }
    }

    far_off = Target { ..random_target(edit rng, 16), position: point(1e9, 1e9) }
    now = 100ms * frame
    tags = step(edit state, now, targets, view)
    others = step(edit other_state, now, targets + [far_off], view)
    expect tags.map(tag => (tag.rect, tag.opacity))
      == others[..16].map(tag => (tag.rect, tag.opacity))
  }
}

test "the largest and smallest numbers that are allowed give finite answers" (seed: u32) {
  view: Rect? = each(none, Rect { left: 0.0, top: -1e15, right: F64.infinity(), bottom: 1.0 })
  var rng = random.new(seed)
  lengths = [0.0, 5e-324, 1e-160, 1.0, 1e15]
  numbers = [-1e15, -1.0, 0.0, 5e-324, 1e15]
  times = [0s, 1us, 1s, Duration.from_seconds(Int.max_value())]
  var now = pick(edit rng, [0s, -times[3]])
  var state = State(Options {
    look_ahead: pick(edit rng, times),
    max_speed: pick(edit rng, lengths),
    fade_time: pick(edit rng, times),
    gap: pick(edit rng, lengths),
    spacing: pick(edit rng, lengths),
  })

  for _ in 0..10 {
    now += pick(edit rng, times)
    targets = List.filled_by(5, id => Target {
      id,
      position: point(pick(edit rng, numbers), pick(edit rng, numbers)),
      velocity: point(pick(edit rng, numbers), pick(edit rng, numbers)),
      tag_size: point(pick(edit rng, lengths), pick(edit rng, lengths)),
      radius: pick(edit rng, lengths),
    })

    tags = step(edit state, now, targets, view)
    check_space(targets, tags)
    for tag in tags {
      corners = [point(tag.rect.left, tag.rect.top), point(tag.rect.right, tag.rect.bottom)]
      expect (corners[..] + [tag.leader.from, tag.leader.to]).all(end => end.length().is_finite())
    }
  }
}

test "a tag that isn't wanted makes no more difference than one that's left out" (seed: u32) {
  var rng = random.new(seed)
  var state =
    State(Options { ..random_options(edit rng), go_back_after: pick(edit rng, [none, some(0s)]) })
  var targets = List.filled_by(16, id => random_target(edit rng, id))
  view = random_view(edit rng)
  for frame in 0..30 {
    for edit target in targets {
      disturb(edit rng, edit target, 50ms)
      if rng.chance(0.1) { target.is_wanted = not target.is_wanted }
    }

    alone = state.next_frame(50ms * frame, targets.filter(target => target.is_wanted), view).tags
    tags = step(edit state, 50ms * frame, targets, view)
    for tag in alone {
      expect (tag.rect, tag.side, tag.opacity)
        == (tags[tag.id].rect, tags[tag.id].side, tags[tag.id].opacity)
    }
  }
}
