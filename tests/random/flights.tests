// Random scenes whose targets fly straight, so that what's foreseen comes true.

import nametags { State, Options, Target, Tag }
import random
import ../support/helpers { flown, step }
import ../support/paths { offset_on }
import ../support/referee { overlap, Referee }
import ../support/scenes {
  pick, random_point, random_target, window, brisk_options, random_view, formation, tiles, row,
}

test "the rules hold for targets that cross each other's paths" (seed: u32) {
  var rng = random.new(seed), referee = Referee(brisk_options(edit rng))
  view = random_view(edit rng)
  targets = List.filled_by(12, id => random_target(edit rng, id))

  // They start far apart, and are closest together halfway through.
  for frame in -30..30 {
    _ = referee.play(100ms * frame, flown(targets, 100ms * frame), view)
  }
}

test "the rules hold for targets in formation, whose tags just touch" (seed: u32) {
  var rng = random.new(seed)
  var referee = Referee(Options { ..brisk_options(edit rng), gap: 0.0, spacing: 0.0 })
  view = random_view(edit rng)
  targets = formation(edit rng, 10)
  for frame in 0..20 {
    _ = referee.play(100ms * frame, flown(targets, 100ms * frame), view)
  }
}

test "the rules hold on a map of tiles, under a camera that starts and stops" (seed: u32) {
  var rng = random.new(seed), referee = Referee(brisk_options(edit rng))
  var targets = tiles(edit rng, 10)
  for frame in 0..40 {
    if frame % 10 == 0 {
      velocity = random_point(edit rng, pick(edit rng, [0.0, 1.0, 50.0]))
      for edit target in targets { target.velocity = velocity }
    }

    // The first frame has no view, so that tags have to slide into it.
    _ = referee.play(100ms * frame, targets, if frame > 0 { window } else { none })
    targets = flown(targets, 100ms)
  }
}

test "the rules hold for a row of targets that comes to stand, pan or creep" (seed: u32) {
  var rng = random.new(seed), referee = Referee(brisk_options(edit rng))
  view = random_view(edit rng)
  pan = random_point(edit rng, pick(edit rng, [0.0, 50.0]))
  creep = pick(edit rng, [0.0, 1.0])
  var targets = row(edit rng, 8)
  for frame in 0..50 {
    if frame == 20 {
      for edit target in targets { target.velocity = pan + random_point(edit rng, creep) }
    }

    _ = referee.play(100ms * frame, targets, view)
    targets = flown(targets, 100ms)
  }
}

test "the rules hold for still targets whose tags keep changing size a little" (seed: u32) {
  var rng = random.new(seed), referee = Referee(brisk_options(edit rng))
  var targets = tiles(edit rng, 10)
  for frame in 0..40 {
    for edit target in targets { target.tag_size += random_point(edit rng, 0.9) }
    _ = referee.play(100ms * frame, targets, if frame > 0 { window } else { none })
  }
}

// Tags slide a little more slowly than is foreseen, so one can graze another by this much.
const graze = 0.1

// Says whether a tag showed all through these frames, and gave no cause to doubt where it would be.
// A slide can pause and go on, so it has to keep to one place, or else never stop short of its
// side.
fn is_steady(frames: [List<Tag>], target: Target, options: Options) -> Bool {
  tags = frames.map(all => all[target.id])
  end = offset_on(tags[0].side, target, options)
  stops = tags.chunks_by(tag => (tag.offset.x, tag.offset.y)).filter(run => run.size > 1)
  tags.all(tag => tag.status == :showing and tag.side == tags[0].side)
    and stops.all(run => run.size == tags.size or (run[0].offset - end).length() < 1e-9)
}

// This goes only by what's drawn, so it doesn't share the referee's idea of what's foreseen.
test "a tag has dodged or faded before a more important one that it saw coming arrives" (
  seed: u32,
) {
  var rng = random.new(seed)
  fade_time = pick(edit rng, [0s, 50ms, 200ms, 1s])
  look_ahead = fade_time + pick(edit rng, [0s, 100ms, 1s])
  var state = State(Options { ..brisk_options(edit rng), fade_time, look_ahead })
  view = random_view(edit rng)
  targets = List.filled_by(12, id => random_target(edit rng, id))
  frames = List.filled_by(100, frame => {
    now = 50ms * (frame - 60)
    step(edit state, now, flown(targets, now), view)
  })

  warning = fade_time / 50ms + 1
  for frame in warning..frames.size {
    for tag in frames[frame] {
      for other in frames[frame] {
        if targets[other.id].priority > targets[tag.id].priority
            and overlap(other.rect, tag.rect.grown_by(-graze))
            and is_steady(frames[frame - warning..=frame], targets[other.id], state.options) {
          expect tag.opacity == 0.0
        }
      }
    }
  }
}
