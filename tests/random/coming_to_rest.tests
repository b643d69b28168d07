// Random scenes in which the targets come to keep their places relative to each other, so that the
// tags have to come to rest. These go only by what's drawn.

import nametags { State, Options, Target, Rect, Side, point }
import random
import ../support/helpers { rect, flown, drifted, step, poses }
import ../support/referee { overlap }
import ../support/runs { play_until_rest }
import ../support/scenes {
  pick, random_point, random_target, disturb, brisk_options, random_view, row, random_obstacle,
  marked_crowd, random_wait,
}

test "once the targets stop, the tags settle, and only those with no room are hidden" (seed: u32) {
  var rng = random.new(seed), state = State()
  var targets = List.filled_by(24, id => random_target(edit rng, id))
  for frame in 0..10 {
    for edit target in targets { disturb(edit rng, edit target, 100ms) }
    _ = step(edit state, 100ms * frame, targets)
  }

  still = targets.map(target => Target { ..target, velocity: point(0.0, 0.0), is_wanted: true })
  for frame in 0..40 { _ = step(edit state, 1s + 250ms * frame, still) }
  tags = step(edit state, 11s, still)
  expect step(edit state, 20s, still) == tags

  for tag in tags {
    if tag.opacity == 1.0 { continue }
    expect tag.opacity == 0.0
    target = still[tag.id]
    rivals =
      tags.filter(other => other.opacity == 1.0 and still[other.id].priority >= target.priority)
    for side in Side.all {
      expect rivals.any(rival => overlap(rival.rect, space_needed(target, side)))
    }
  }
}

// Returns the space that a tag needs in order to appear on that side, with the default options.
fn space_needed(target: Target, side: Side) -> Rect {
  (width, height) = (target.tag_size.x, target.tag_size.y)
  x = target.position.x + side.x * (width / 2.0 + target.radius + 10.0)
  y = target.position.y + side.y * (height / 2.0 + target.radius + 10.0)
  (reach_x, reach_y) = (width / 2.0 + 4.0, height / 2.0 + 4.0)
  Rect { left: x - reach_x, top: y - reach_y, right: x + reach_x, bottom: y + reach_y }
}

test "tags come to rest whenever their targets keep their places relative to each other" (
  seed: u32,
) {
  var rng = random.new(seed)
  for _ in 0..5 { play_row(edit rng) }
}

// Everything moves for two seconds, and then the camera stands, or pans unevenly.
fn play_row(edit rng: random.Rng) {
  var state = State(brisk_options(edit rng)), targets = row(edit rng, 10)
  view = pick<Rect?>(edit rng, [none, rect(0.0, 0.0, 1280.0, 720.0).grown_by(1e6)])
  for frame in 0..20 {
    _ = step(edit state, 100ms * frame, targets, view)
    targets = flown(targets, 100ms)
  }

  spread = pick(edit rng, [0.0, 100.0])
  _ = play_until_rest(start: 2s, frame_time: 200ms, quiet: 2s, deadline: 60s, play: now => {
    pan = random_point(edit rng, spread)
    for edit target in targets { target.velocity = pan }
    tags = step(edit state, now, targets, view)
    targets = flown(targets, 200ms)
    poses(tags)
  })
}

test "tags come to rest among obstacles and marked targets" (seed: u32) {
  var rng = random.new(seed)
  for _ in 0..3 { play_clutter(edit rng) }
}

test "tags that go back come to rest, among obstacles and marked targets" (seed: u32) {
  var rng = random.new(seed)
  for _ in 0..3 {
    wait = random_wait(edit rng)
    play_clutter(edit rng, wait)
  }
}

// Everything moves for a second, and then the camera stands, or pans unevenly.
fn play_clutter(edit rng: random.Rng, go_back_after: Duration? = none) {
  var state = State(Options { ..brisk_options(edit rng), go_back_after })
  var targets = marked_crowd(edit rng)
  var obstacles = List.filled_by(rng.below(4), _ => random_obstacle(edit rng))
  spread = pick(edit rng, [0.0, 100.0])
  view: Rect? = if spread == 0.0 { random_view(edit rng) } else { none }
  error = pick(edit rng, [0.0, 1e-12])
  for frame in 0..10 {
    _ = step(edit state, 100ms * frame, with_error(edit rng, targets, error), view, obstacles)
    (targets, obstacles) = (flown(targets, 100ms), drifted(obstacles, 100ms))
  }

  _ = play_until_rest(start: 1s, frame_time: 100ms, quiet: 2s, deadline: 120s, play: now => {
    pan = random_point(edit rng, spread)
    for edit target in targets { target.velocity = pan }
    for edit obstacle in obstacles { obstacle.velocity = pan }
    tags = step(edit state, now, with_error(edit rng, targets, error), view, obstacles)
    (targets, obstacles) = (flown(targets, 100ms), drifted(obstacles, 100ms))
    poses(tags)
  })
}

// Velocities that are smoothed, or worked out from positions, are never quite right.
fn with_error(edit rng: random.Rng, targets: [Target], error: F64) -> List<Target> {
  targets.map(target => Target {
    ..target,
    velocity: target.velocity + random_point(edit rng, error),
  })
}
