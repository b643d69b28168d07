// Random scenes with obstacles.

import nametags { State, Options, Target, Obstacle, Rect, point }
import random
import ../support/helpers { flown, drifted, step }
import ../support/paths { offset_on }
import ../support/referee { runs_through, Referee, check_space }
import ../support/runs { Scene, play_scene }
import ../support/scenes {
  pick, random_point, random_options, random_target, disturb, window, brisk_options, random_view,
  tiles, random_obstacle,
}

test "the rules hold whatever the obstacles do" (seed: u32) {
  var rng = random.new(seed)
  scene = Scene {
    options: random_options(edit rng),
    targets: List.filled_by(8, id => random_target(edit rng, id)),
    obstacles: List.filled_by(5, _ => random_obstacle(edit rng)),
    view: random_view(edit rng),
    surprise: :changing_obstacles,
    frames: 50,
  }

  play_scene(edit rng, scene)
}

test "the rules hold among obstacles that tags just touch, under a camera that starts and stops" (
  seed: u32,
) {
  var rng = random.new(seed), referee = Referee(brisk_options(edit rng))
  grid = tiles(edit rng, 12)
  var targets = copy grid[..7]
  var obstacles = grid[7..].map(tile => {
    size = point(pick(edit rng, [0.0, 40.0, 120.0]), pick(edit rng, [0.0, 20.0]))
    Obstacle { rect: Rect.around(tile.position, size) }
  })

  for frame in 0..40 {
    if frame % 10 == 0 {
      velocity = random_point(edit rng, pick(edit rng, [0.0, 1.0, 50.0]))
      for edit target in targets { target.velocity = velocity }
      for edit obstacle in obstacles { obstacle.velocity = velocity }
    }

    _ = referee.play(100ms * frame, targets, if frame > 0 { window } else { none }, obstacles)
    targets = flown(targets, 100ms)
    obstacles = drifted(obstacles, 100ms)
  }
}

test "the order of the obstacles makes no difference to what's drawn" (seed: u32) {
  var rng = random.new(seed), state = State(random_options(edit rng)), other_state = copy state
  var targets = List.filled_by(8, id => random_target(edit rng, id))
  var obstacles = List.filled_by(10, _ => random_obstacle(edit rng))
  view = random_view(edit rng)
  for frame in 0..30 {
    for edit target in targets { disturb(edit rng, edit target, 50ms) }
    obstacles = drifted(obstacles, 50ms)
    tags = step(edit state, 50ms * frame, targets, view, obstacles)
    var shuffled = copy obstacles
    rng.shuffle(edit shuffled)
    for index, tag in step(edit other_state, 50ms * frame, targets, view, shuffled) {
      expect tag.rect == tags[index].rect and tag.opacity == tags[index].opacity
    }
  }
}

test "tags treat an obstacle just as they do a more important tag in its place" (seed: u32) {
  play_beside_wall(seed)
}

test "they do so too when rounding leaves a slide a hair short of its side" {
  play_beside_wall(2759433042)
}

fn play_beside_wall(seed: u32) {
  var rng = random.new(seed), state = State(brisk_options(edit rng)), other_state = copy state
  var targets = List.filled_by(10, id => random_target(edit rng, id))
  view = random_view(edit rng)

  // Its other sides are so far off that the view never favors them.
  var wall = Target { ..random_target(edit rng, 10), radius: 1e5, priority: 4 }
  wall.position -= offset_on(state.options.preferred_side, wall, state.options)
  wall.velocity = pick(edit rng, [wall.velocity.scale(0.5), point(0.0, 0.0)])
  for frame in 0..40 {
    for edit target in targets { disturb(edit rng, edit target, 50ms) }
    now = 50ms * frame
    tags = step(edit state, now, targets + flown([wall], now), view)
    obstacle = Obstacle { rect: tags[10].rect, velocity: wall.velocity }
    for index, tag in step(edit other_state, now, targets, view, [obstacle]) {
      expect tag.opacity == tags[index].opacity
      if tag.opacity > 0.0 {
        expect tag.side == tags[index].side and tag.offset == tags[index].offset
      }
    }
  }
}

// This goes only by what's drawn. Tags slide a little more slowly than is foreseen, so one can
// graze an obstacle.
test "a tag has dodged or faded before an obstacle that it saw coming arrives" (seed: u32) {
  var rng = random.new(seed)
  fade_time = pick(edit rng, [0s, 50ms, 200ms, 1s])
  look_ahead = fade_time + pick(edit rng, [100ms, 1s])
  var state = State(Options { ..brisk_options(edit rng), fade_time, look_ahead })
  view = random_view(edit rng)
  targets = [random_target(edit rng, 0)]
  start = List.filled_by(12, _ => random_obstacle(edit rng))
  for frame in -60..40 {
    now = 50ms * frame
    obstacles = drifted(start, now)
    tag = step(edit state, now, flown(targets, now), view, obstacles)[0]
    if obstacles.any(obstacle => runs_through(obstacle, tag.rect.grown_by(-0.1))) {
      expect tag.opacity == 0.0
    }
  }
}

test "obstacles with the largest and smallest numbers that are allowed are kept clear" (seed: u32) {
  var rng = random.new(seed), state = State(random_options(edit rng))
  numbers = [-1e15, -1.0, 0.0, 5e-324, 1e15]
  for frame in 0..10 {
    targets = List.filled_by(5, id => random_target(edit rng, id))
    obstacles = List.filled_by(2, _ => {
      xs = List.filled_by(2, _ => pick(edit rng, numbers)).sorted_by(x => x)
      ys = List.filled_by(2, _ => pick(edit rng, numbers)).sorted_by(y => y)
      Obstacle {
        rect: Rect { left: xs[0], top: ys[0], right: xs[1], bottom: ys[1] },
        velocity: point(pick(edit rng, numbers), pick(edit rng, numbers)),
      }
    })

    check_space(targets, step(edit state, 100ms * frame, targets, none, obstacles), obstacles)
  }
}
