// Checks that a smooth zoom, with the camera's movement in the velocities, doesn't make frames much
// slower than the same positions do with velocities of zero. It only compares times, so the
// machine's speed doesn't matter.

import nametags { State, Target, Point, point }
import random

// The most that the frames may take, as a multiple of the time with velocities of zero.
const allowance = 20

// The targets are scattered over a map that's centered on (0, 0).
data Shot { count: Size, map: Point, frames: Int }

const shots = [
  Shot { count: 1000, map: point(1920.0, 1080.0), frames: 50 },
  Shot { count: 10_000, map: point(15_000.0, 15_000.0), frames: 10 },
  Shot { count: 30_000, map: point(26_000.0, 26_000.0), frames: 10 },
]

fn Shot.scatter(self) -> List<Target> {
  var rng = random.new(1)
  List.filled_by(@count, id => Target {
    id,
    position: point((rng.float() - 0.5) * @map.x, (rng.float() - 0.5) * @map.y),
    tag_size: point(60.0, 16.0),
    priority: rng.below(10),
  })
}

// Returns how long the frames after the first take.
fn Shot.time(self, has_velocities: Bool) -> Duration {
  first = @scatter()
  var state = State().next_frame(0s, first).state, spent = 0s
  for frame in 1..=@frames {
    now = 20ms * frame
    targets = first.map(target => {
      position = target.position.scale((-0.7 * now.float_seconds()).exp())
      Target {
        ..target,
        position,
        velocity: position.scale(if has_velocities { -0.7 } else { 0.0 }),
      }
    })

    start = Clock.monotonic()
    state = state.next_frame(now, targets).state
    spent += Clock.monotonic() - start
  }

  spent
}

fn main() -> u8 {
  for shot in shots {
    // Each is the best of a few tries, since other programs can only slow one down.
    var plain = 1h, time = 1h
    for _ in 0..3 {
      plain = min(plain, shot.time(has_velocities: false))
      time = min(time, shot.time(has_velocities: true))
      if time <= plain * allowance { break }
    }

    if time <= plain * allowance { continue }

    // The larger shots could take hours.
    Console.print("{shot} took {time}, and with velocities of zero it took {plain}")
    return 1
  }

  0
}
