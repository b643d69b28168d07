// The loops that random tests share. As in scenes.tests, kept seeds depend on the order of draws.

import nametags { Options, Target, Obstacle, Rect, Problem }
import random
import ./helpers { drifted }
import ./referee { Referee }
import ./scenes { pick, disturb, random_obstacle, toggle_marks }

// What else happens now and then, besides the targets changing.
pub type Surprise = missing_targets | changing_marks | changing_obstacles

// A scene whose targets keep changing without warning, and whose frames are uneven.
pub data Scene {
  options: Options,
  targets: List<Target>,
  obstacles: List<Obstacle> = [],
  start: Duration = 0s,
  view: Rect?,
  surprise: Surprise,
  frames: Int = 40,
  frame_times: List<Duration> = [0s, 16ms, 16ms, 50ms, 100ms, 700ms],
}

// Plays a scene, and has the referee watch each frame.
pub fn play_scene(edit rng: random.Rng, scene: Scene) {
  var referee = Referee(scene.options), now = scene.start
  var targets = copy scene.targets, obstacles = copy scene.obstacles
  for _ in 0..scene.frames {
    elapsed = pick(edit rng, scene.frame_times)
    now += elapsed
    for edit target in targets { disturb(edit rng, edit target, elapsed) }

    // The obstacles are kept as they'd be at time 0.
    (present_targets, present_obstacles) = match scene.surprise {
      :missing_targets => (targets.filter(_ => rng.chance(0.98)), obstacles)
      :changing_marks => {
        toggle_marks(edit rng, edit targets)
        (targets, obstacles)
      }
      :changing_obstacles => {
        if rng.chance(0.2) {
          index = rng.below(obstacles.size)
          obstacles[index] = drifted([random_obstacle(edit rng)], -now)[0]
        }

        (targets, obstacles.filter(_ => rng.chance(0.98)))
      }
    }

    _ = referee.play(now, present_targets, scene.view, drifted(present_obstacles, now))
  }
}

// Plays frames from the time `start`, until what `play` returns has stayed the same for `quiet`.
// That should be longer than any wait. Expects it before the deadline, and returns all that was
// played.
pub fn play_until_rest<Look: Owned + Equal + Copy>(
  start: Duration,
  frame_time: Duration,
  quiet: Duration,
  deadline: Duration,
  play: fn(Duration) -> Look fails Problem,
) -> List<Look> {
  var looks = List<Look>(), now = start, changed_at = start
  while now - changed_at <= quiet {
    expect now < deadline
    look = play(now)
    if looks.last() != some(look) { changed_at = now }
    looks.push(look)
    now += frame_time
  }

  looks
}
