// The parts that random scenes are drawn from.
//
// Some tests keep a seed that once found a bug. Changing what's drawn here or in runs.tests, or the
// order of the draws, would have them play other scenes, and pass without testing it.

import nametags { Options, Target, Obstacle, Rect, Point, Side, point }
import random

pub fn pick<T: Copy>(edit rng: random.Rng, choices: [T]) -> T { choices[rng.below(choices.size)] }

pub fn random_point(edit rng: random.Rng, spread: F64) -> Point {
  point(rng.float() - 0.5, rng.float() - 0.5).scale(spread)
}

pub fn random_options(edit rng: random.Rng) -> Options {
  Options {
    look_ahead: pick(edit rng, [0s, 100ms, 1s, 1s, 24h]),
    max_speed: pick(edit rng, [0.0, 1e-9, 40.0, 180.0, 180.0, 1e15]),
    min_swap_time: pick(edit rng, [0s, 100ms, 400ms]),
    fade_time: pick(edit rng, [0s, 50ms, 200ms, 3s]),
    min_hidden_time: pick(edit rng, [0s, 100ms, 1s]),
    gap: pick(edit rng, [0.0, 10.0]),
    spacing: pick(edit rng, [0.0, 4.0]),
    preferred_side: pick(edit rng, Side.all),
  }
}

pub fn random_target(edit rng: random.Rng, id: Int) -> Target {
  Target {
    id,
    position: random_point(edit rng, 200.0),
    velocity: random_point(edit rng, 150.0),
    tag_size: point(1.0 + rng.float() * 90.0, 1.0 + rng.float() * 30.0),
    priority: rng.below(4),
    radius: pick(edit rng, [0.0, 6.0]),
  }
}

// Moves a target on, and now and then changes it with no warning.
pub fn disturb(edit rng: random.Rng, edit target: Target, elapsed: Duration) {
  other = random_target(edit rng, target.id)
  target.position += target.velocity.scale(elapsed.float_seconds())
  if rng.chance(0.02) or target.position.length() > 200.0 { target.position = other.position }
  if rng.chance(0.05) { target.velocity = other.velocity }
  if rng.chance(0.02) { target.tag_size = other.tag_size }
  if rng.chance(0.02) { target.priority = other.priority }
  if rng.chance(0.1) { target.is_wanted = rng.chance(0.9) }
}

pub const window = Rect { left: -150.0, top: -60.0, right: 150.0, bottom: 60.0 }

pub fn is_in_window(rect: Rect) -> Bool {
  min(rect.left - window.left, window.right - rect.right) >= 0.0
    and min(rect.top - window.top, window.bottom - rect.bottom) >= 0.0
}

// Any options under which a slide ends while a test can watch.
pub fn brisk_options(edit rng: random.Rng) -> Options {
  Options { ..random_options(edit rng), max_speed: pick(edit rng, [40.0, 60.0, 180.0, 1e15]) }
}

// Returns no view, one that favors some sides over others, or one that doesn't.
pub fn random_view(edit rng: random.Rng) -> Rect? {
  pick<Rect?>(edit rng, [none, window, window, window.grown_by(F64.infinity())])
}

// Returns targets in rows and columns that move as one, so that many of their tags just touch. The
// numbers have fractions, so rounding decides whether they overlap.
pub fn formation(edit rng: random.Rng, count: Size) -> List<Target> {
  corner = random_point(edit rng, 100.0)
  cell = point(20.0 + rng.float(), 10.0 + rng.float())
  velocity = random_point(edit rng, pick(edit rng, [0.0, 150.0]))
  List.filled_by(count, id => Target {
    id,
    position: corner + point(F64(rng.below(6)) * cell.x, F64(rng.below(6)) * cell.y),
    velocity,
    tag_size: cell.scale(2.0),
    priority: rng.below(4),
  })
}

// Returns still targets on a grid in the window, so that many slides run along another tag's edge.
// None of the grid's lines is an edge of the window.
pub fn tiles(edit rng: random.Rng, count: Size) -> List<Target> {
  corner = point(window.left + rng.float(), window.top + rng.float())
  List.filled_by(count, id => Target {
    id,
    position: corner + point(F64(rng.below(15) * 20), F64(rng.below(12) * 10)),
    tag_size: point(pick(edit rng, [40.0, 80.0]), 20.0),
    priority: rng.below(4),
  })
}

// Returns targets that move along a row. Their tags are wide, so a slide often ends at another tag
// that's beyond the look-ahead.
pub fn row(edit rng: random.Rng, count: Size) -> List<Target> {
  List.filled_by(count, id => Target {
    id,
    position: point(rng.float() * 150.0 * F64(count), rng.float() * 10.0),
    velocity: point((rng.float() - 0.5) * 150.0, 0.0),
    tag_size: point(20.0 + rng.float() * 280.0, 20.0),
    priority: rng.below(4),
  })
}

// Returns a panel, an axis or a point. Some stand still.
pub fn random_obstacle(edit rng: random.Rng) -> Obstacle {
  size = point(pick(edit rng, [0.0, 20.0, 150.0]), pick(edit rng, [0.0, 20.0, 150.0]))
  Obstacle {
    rect: Rect.around(random_point(edit rng, 300.0), size.scale(rng.float())),
    velocity: random_point(edit rng, pick(edit rng, [0.0, 150.0])),
  }
}

// Returns a crowd, a row of wide tags, or a formation in which tags just touch tags and targets.
pub fn marked_crowd(edit rng: random.Rng) -> List<Target> {
  var targets = match rng.below(3) {
    0 => List.filled_by(12, id => random_target(edit rng, id))
    1 => row(edit rng, 10)
    else => formation(edit rng, 10)
  }

  radius = pick(edit rng, [0.0, 10.0, 30.0])
  for edit target in targets {
    target.is_marked = rng.chance(0.8)
    target.radius = pick(edit rng, [0.0, radius])
    target.is_wanted = rng.chance(0.8)
  }

  targets
}

pub fn toggle_marks(edit rng: random.Rng, edit targets: List<Target>) {
  for edit target in targets {
    if rng.chance(0.05) { target.is_marked = not target.is_marked }
  }
}

pub fn random_wait(edit rng: random.Rng) -> Duration { pick(edit rng, [0s, 100ms, 500ms, 1s]) }
