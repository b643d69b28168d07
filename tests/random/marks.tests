// Random scenes with marked targets.

import nametags { State, Options, Target, Obstacle, point }
import random
import ../support/helpers { named, buoy, panel, given, flown, drifted, step }
import ../support/referee { Referee }
import ../support/runs { Scene, play_scene }
import ../support/scenes {
  pick, random_point, random_options, brisk_options, random_view, random_obstacle, marked_crowd,
  toggle_marks,
}

test "the rules hold whatever marked targets do" (seed: u32) { referee_marks(seed) }

test "the rules hold if a way off or into view would take centuries, and end in a touch" {
  referee_marks(each(3238315482, 1609198693))
}

fn referee_marks(seed: u32) {
  var rng = random.new(seed)
  scene = Scene {
    options: random_options(edit rng),
    targets: marked_crowd(edit rng),
    obstacles: List.filled_by(rng.below(3), _ => random_obstacle(edit rng)),
    view: random_view(edit rng),
    surprise: :changing_marks,
  }

  play_scene(edit rng, scene)
}

test "the rules hold as marks come and go, among targets that stand, pan or creep" (seed: u32) {
  var rng = random.new(seed), referee = Referee(brisk_options(edit rng))
  pan = random_point(edit rng, pick(edit rng, [0.0, 50.0]))
  creep = pick(edit rng, [0.0, 10.0])
  var targets = marked_crowd(edit rng)
  for edit target in targets { target.velocity = pan + random_point(edit rng, creep) }
  view = random_view(edit rng)
  for frame in 0..30 {
    toggle_marks(edit rng, edit targets)
    _ = referee.play(100ms * frame, flown(targets, 100ms * frame), view)
  }
}

// The rest go only by what's drawn.
test "no tag fades because it, or another, slid off a marked target" (seed: u32) {
  var rng = random.new(seed)
  for _ in 0..3 { play_marking(edit rng) }
}

// Nothing but the marks gives a tag a reason to move here, so nothing may fade at all. Hidden tags
// are made the least important, so that they appear wherever there's room and displace nothing.
fn play_marking(edit rng: random.Rng) {
  look_ahead = pick(edit rng, [100ms, 300ms, 1s])
  var state = State(Options { ..brisk_options(edit rng), look_ahead })
  velocity = random_point(edit rng, pick(edit rng, [0.0, 100.0]))
  var targets =
    marked_crowd(edit rng).map(target => Target { ..target, velocity, is_marked: false })
  obstacles = List.filled_by(rng.below(4), _ => Obstacle { ..random_obstacle(edit rng), velocity })
  var before = step(edit state, 0s, targets, none, obstacles)
  for index, tag in before {
    if tag.opacity == 0.0 { targets[index].priority = -1 }
  }

  for frame in 1..100 {
    toggle_marks(edit rng, edit targets)
    now = 50ms * frame
    tags = step(edit state, now, flown(targets, now), none, drifted(obstacles, now))
    for index, tag in tags {
      if before[index].status == :showing { expect tag.status == :showing }
    }

    before = tags
  }
}

test "no tag fades in front of a row that's sliding off marks, whatever their priorities" (
  seed: u32,
) {
  var rng = random.new(seed)
  count = 2 + rng.below(4)
  pan = random_point(edit rng, pick(edit rng, [0.0, 100.0]))
  var state = State(Options {
    max_speed: 10.0,
    min_swap_time: pick(edit rng, [0s, 400ms, 1h]),
    go_back_after: pick(edit rng, [none, some(1h)]),
  })

  // Panels leave the row only its top sides. The post has each tag appear on its upper right, over
  // a mark, and then set off in the wake of the one on its left.
  panels = [panel(0.0, 195.0, 900.0, 400.0), panel(0.0, 0.0, 110.0, 400.0)]
  post = panel(0.0, 0.0, 205.0, 400.0)
  priorities = List.filled_by(count, _ => 1 + rng.below(3))
  (arrival, is_tag) = (1500ms + 100ms * rng.below(5), rng.chance(0.7))
  for frame in 0..100 {
    now = 100ms * frame
    is_blocked = arrival <= now < 5s
    targets = List.filled_by(
      count,
      id => named(id, 200.0 + 64.0 * F64(id), 200.0, if frame == 0 { -id } else { priorities[id] }),
    )
      + [Target { ..named(count, 150.0, 200.0), is_wanted: is_blocked and is_tag }]
      + List.filled_by(count, id => buoy(-1 - id, 232.0 + 64.0 * F64(id), 175.0, now >= 1s))

    obstacles = given(frame == 0, post)
      + given(is_blocked and not is_tag, panel(0.0, 0.0, 180.0, 400.0))
      + panels[..]
    tags = step(
      edit state,
      now,
      flown(targets.map(target => Target { ..target, velocity: pan }), now),
      none,
      drifted(obstacles.map(obstacle => Obstacle { ..obstacle, velocity: pan }), now),
    )

    expect tags.all(tag => tag.status is :showing | :unwanted)
    if frame == 99 {
      expect tags[..count].all(tag => tag.offset == point(0.0, -20.0))
    }
  }
}
