// Random scenes with marked targets.

import nametags { State, Options, Target, Obstacle, Rect, Point, Side }
import random
import ./helpers { flown, drifted, step }
import ./referee { Referee }
import ./scenes {
  pick, random_point, random_options, random_target, disturb, brisk_options, random_view, formation,
  row, random_obstacle,
}

// Returns a crowd, a row of wide tags, or a formation in which tags just touch tags and targets.
pub fn marked_crowd(edit rng: random.Rng) -> List<Target> {
  var targets = match rng.below(3) {
    0 => List.filled_by(12, id => random_target(edit rng, id))
    1 => row(edit rng, 10)
    else => formation(edit rng, 10)
  }

  radius = pick(edit rng, [0.0, 10.0, 30.0])
  for edit target in targets {
    target.is_marked = rng.chance(0.8)
    target.radius = pick(edit rng, [0.0, radius])
    target.is_wanted = rng.chance(0.8)
  }

  targets
}

test "the rules hold whatever marked targets do" (seed: u32) { play_scene(seed) }

test "the rules hold if a way off or into view would take centuries, and end in a touch" {
  play_scene(each(3238315482, 1609198693))
}

fn play_scene(seed: u32) {
  var rng = random.new(seed), referee = Referee(random_options(edit rng)), now = 0s
  var targets = marked_crowd(edit rng)
  obstacles = List.filled_by(rng.below(3), _ => random_obstacle(edit rng))
  view = random_view(edit rng)
  for _ in 0..40 {
    elapsed = pick(edit rng, [0s, 16ms, 16ms, 50ms, 100ms, 700ms])
    now += elapsed
    for edit target in targets { disturb(edit rng, edit target, elapsed) }
    toggle_marks(edit rng, edit targets)
    _ = referee.play(now, targets, view, drifted(obstacles, now))
  }
}

test "the rules hold as marks come and go, among targets that stand, pan or creep" (seed: u32) {
  var rng = random.new(seed), referee = Referee(brisk_options(edit rng))
  pan = random_point(edit rng, pick(edit rng, [0.0, 50.0]))
  creep = pick(edit rng, [0.0, 10.0])
  var targets = marked_crowd(edit rng)
  for edit target in targets { target.velocity = pan + random_point(edit rng, creep) }
  view = random_view(edit rng)
  for frame in 0..30 {
    toggle_marks(edit rng, edit targets)
    _ = referee.play(100ms * frame, flown(targets, 100ms * frame), view)
  }
}

pub fn toggle_marks(edit rng: random.Rng, edit targets: List<Target>) {
  for edit target in targets {
    if rng.chance(0.05) { target.is_marked = not target.is_marked }
  }
}

// The rest go only by what's drawn.
test "tags come to rest among obstacles and marked targets" (seed: u32) {
  var rng = random.new(seed)
  for _ in 0..3 { play_until_rest(edit rng) }
}

pub fn play_until_rest(edit rng: random.Rng, go_back_after: Duration? = none) {
  var state = State(Options { ..brisk_options(edit rng), go_back_after })
  var targets = marked_crowd(edit rng), now = 0s
  var obstacles = List.filled_by(rng.below(4), _ => random_obstacle(edit rng))
  spread = pick(edit rng, [0.0, 100.0])
  view: Rect? = if spread == 0.0 { random_view(edit rng) } else { none }

  // Velocities that are smoothed, or worked out from positions, are never quite right.
  error = pick(edit rng, [0.0, 1e-12])

  // Everything moves for a second. Then the camera stands, or pans unevenly, until the tags have
  // kept still for longer than any wait.
  var places = List<(Point, Side, F64)>(), changed_at = 1s
  while now - changed_at <= 2s {
    expect now < 120s
    if now >= 1s {
      pan = random_point(edit rng, spread)
      for edit target in targets { target.velocity = pan }
      for edit obstacle in obstacles { obstacle.velocity = pan }
    }

    given = targets.map(target => Target {
      ..target,
      velocity: target.velocity + random_point(edit rng, error),
    })

    tags = step(edit state, now, given, view, obstacles)
    next = tags.map(tag => (tag.offset, tag.side, tag.opacity))
    if next != places { changed_at = max(now, 1s) }
    places = next
    targets = flown(targets, 100ms)
    obstacles = drifted(obstacles, 100ms)
    now += 100ms
  }
}

test "no tag fades because it, or another, slid off a marked target" (seed: u32) {
  var rng = random.new(seed)
  for _ in 0..3 { play_marking(edit rng) }
}

// Nothing but the marks gives a tag a reason to move here, so nothing may fade at all. Hidden tags
// are made the least important, so that they appear wherever there's room and displace nothing.
fn play_marking(edit rng: random.Rng) {
  look_ahead = pick(edit rng, [100ms, 300ms, 1s])
  var state = State(Options { ..brisk_options(edit rng), look_ahead })
  velocity = random_point(edit rng, pick(edit rng, [0.0, 100.0]))
  var targets =
    marked_crowd(edit rng).map(target => Target { ..target, velocity, is_marked: false })
  obstacles = List.filled_by(rng.below(4), _ => Obstacle { ..random_obstacle(edit rng), velocity })
  var before = step(edit state, 0s, targets, none, obstacles)
  for index, tag in before {
    if tag.opacity == 0.0 { targets[index].priority = -1 }
  }

  for frame in 1..100 {
    toggle_marks(edit rng, edit targets)
    now = 50ms * frame
    tags = step(edit state, now, flown(targets, now), none, drifted(obstacles, now))
    for index, tag in tags {
      if before[index].status == :showing { expect tag.status == :showing }
    }

    before = tags
  }
}
