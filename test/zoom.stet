// Checks that a camera that zooms or turns smoothly, with its movement in the velocities, doesn't
// make frames much slower than the same positions do with velocities of zero. It only compares
// times, so the machine's speed doesn't matter.

import nametags { State, Options, Target, Obstacle, Rect, Point, point }
import random

// The most that the frames may take, as a multiple of the time with velocities of zero.
const allowance = 20

// In a second, distances from `center` grow by a factor of e^`zoom`, and turn by `turn` radians.
data Camera { zoom: F64, turn: F64 = 0.0, center: Point = point(0.0, 0.0) }

fn Camera.place(self, start: Point, now: Duration) -> Point {
  time = now.float_seconds()
  heading = point((@turn * time).cos(), (@turn * time).sin())
  @center + (start - @center).rotate(heading).scale((@zoom * time).exp())
}

fn Camera.velocity_at(self, place: Point) -> Point { (place - @center).rotate(point(@zoom, @turn)) }

// The targets are scattered over a map that's centered on (0, 0). A busy one has marks, a view
// and obstacles, half of which move with the camera. Its tags all appear on other sides, and then
// go back at once.
data Shot { count: Size, map: Point, frames: Int, camera: Camera, is_busy: Bool = false }

fn all_shots() -> List<Shot> {
  camera = Camera { zoom: -0.7 }
  large = Shot { count: 10_000, map: point(15_000.0, 15_000.0), frames: 10, camera }
  var shots: List<Shot> = [
    Shot { count: 1000, map: point(1920.0, 1080.0), frames: 50, camera },
    large,
    Shot { ..large, count: 30_000, map: point(26_000.0, 26_000.0) },
  ]

  cameras = [
    camera,
    Camera { zoom: -0.45 },
    Camera { zoom: -1.0, center: point(9000.0, -3000.0) },
    Camera { zoom: -4.0 },
    Camera { zoom: 2.0 },
    Camera { zoom: 0.0, turn: 2.0 },
    Camera { zoom: -1.5, turn: -0.5 },
  ]

  for other in cameras {
    for is_busy in [false, true] {
      shots.push(Shot { ..large, frames: 3, camera: other, is_busy })
    }
  }

  shots
}

fn Shot.spot(self, edit rng: random.Rng) -> Point {
  point(rng.float() - 0.5, rng.float() - 0.5).times(@map)
}

fn Shot.targets(self, now: Duration, has_velocities: Bool) -> List<Target> {
  var rng = random.new(1)
  List.filled_by(@count, id => {
    position = @camera.place(@spot(edit rng), now)
    velocity = if has_velocities { @camera.velocity_at(position) } else { point(0.0, 0.0) }
    priority = rng.below(10)
    Target { id, position, velocity, tag_size: point(60.0, 16.0), priority, is_marked: @is_busy }
  })
}

fn Shot.obstacles(self, now: Duration, has_velocities: Bool) -> List<Obstacle> {
  var rng = random.new(2)
  List.filled_by(if @is_busy { @count / 10 } else { 0 }, index => {
    camera = if index % 2 == 0 { @camera } else { Camera { zoom: 0.0 } }
    center = camera.place(@spot(edit rng), now)
    velocity = if has_velocities { camera.velocity_at(center) } else { point(0.0, 0.0) }
    Obstacle { rect: Rect.around(center, point(rng.float(), rng.float()).scale(100.0)), velocity }
  })
}

fn post_above(target: Target) -> Obstacle {
  Obstacle { rect: Rect.at(target.position + point(0.0, -18.0)) }
}

// Returns how long the frames after the first take. In the first, everything stands still.
fn Shot.time(self, has_velocities: Bool) -> Duration {
  var state = State(Options { go_back_after: if @is_busy { 0s } else { none } }), spent = 0s
  view: Rect? = if @is_busy { Rect.around(point(0.0, 0.0), @map.scale(0.5)) } else { none }
  for frame in 0..=@frames {
    (now, is_moving) = (20ms * frame, has_velocities and frame > 0)
    (targets, obstacles) = (@targets(now, is_moving), @obstacles(now, is_moving))
    posts = if @is_busy and frame == 0 { targets.map(post_above) } else { [] }
    all_obstacles = obstacles + posts
    start = Clock.monotonic()
    state = state.next_frame(now, targets, view, all_obstacles).state
    if frame > 0 { spent += Clock.monotonic() - start }
  }

  spent
}

fn main() -> u8 {
  for shot in all_shots() {
    // Each is the best of a few tries, since other programs can only slow one down.
    var plain = 1h, time = 1h
    for _ in 0..3 {
      plain = min(plain, shot.time(has_velocities: false))
      time = min(time, shot.time(has_velocities: true))
      if time <= plain * allowance { break }
    }

    if time <= plain * allowance { continue }

    // The shots that are left could take hours.
    Console.print("{shot} took {time}, and with velocities of zero it took {plain}")
    return 1
  }

  0
}
