// Checks what the caller passes in, so that the rest of the package never meets a NaN.

import vectors { vec2 }
import ../nametags { Options, Target, Obstacle, Problem }
import ./geometry { Point, Rect }

// Much past this an F64 can't hold a fraction of a pixel. Under it, no product can overflow.
pub const largest_number = 1e15

pub fn check_options(options: Options) fails Problem {
  if options.look_ahead < 0s { fail :bad_option("look_ahead") }
  if not is_length(options.max_speed) { fail :bad_option("max_speed") }
  if options.min_swap_time < 0s { fail :bad_option("min_swap_time") }
  if options.fade_time < 0s { fail :bad_option("fade_time") }
  if options.min_hidden_time < 0s { fail :bad_option("min_hidden_time") }
  if not is_length(options.gap) { fail :bad_option("gap") }
  if not is_length(options.spacing) { fail :bad_option("spacing") }
  if options.go_back_after is some(wait) and wait < 0s { fail :bad_option("go_back_after") }
}

pub spec fn are_valid(targets: [Target]) -> Bool {
  every i, target in targets {
    bad_field(target) is none and every j in 0..i { targets[j].id != target.id }
  }
}

pub fn check_targets(targets: [Target]) fails Problem {
  claim succeeds == are_valid(targets)

  var ids = Set<Int>()
  ids.reserve(targets.size)
  for at, target in targets {
    invariant are_valid(targets[..at])
    invariant every id: Int { ids.has(id) == targets[..at].any(seen => seen.id == id) }

    if bad_field(target) is some(field) { fail :bad_target(target.id, field) }
    if ids.has(target.id) { fail :duplicate_id(target.id) }
    ids.add(target.id)
  }
}

// A view may be infinite in any direction.
pub fn check_view(view: Rect) fails Problem {
  if not (view.left <= view.right and view.top <= view.bottom) { fail :bad_view }
}

pub fn check_obstacles(obstacles: [Obstacle]) fails Problem {
  if obstacles.find_where(obstacle => not is_valid_obstacle(obstacle)) is some(index) {
    fail :bad_obstacle(index)
  }
}

pub fn is_valid_obstacle(obstacle: Obstacle) -> Bool {
  rect = obstacle.rect
  rect.left <= rect.right
    and rect.top <= rect.bottom
    and is_in_range(vec2(rect.left, rect.top))
    and is_in_range(vec2(rect.right, rect.bottom))
    and is_in_range(obstacle.velocity)
}

fn bad_field(target: Target) -> Text? {
  if not is_in_range(target.position) { return "position" }
  if not is_in_range(target.velocity) { return "velocity" }
  if not is_length(target.tag_size.x) or not is_length(target.tag_size.y) { return "tag_size" }
  if not is_length(target.radius) { return "radius" }
  none
}

fn is_in_range(point: Point) -> Bool {
  point.x.abs() <= largest_number and point.y.abs() <= largest_number
}

fn is_length(number: F64) -> Bool { 0.0 <= number <= largest_number }
