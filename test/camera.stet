// Checks that moving the camera doesn't make a frame much slower than laying out the same crowd
// from scratch. It only compares times, so the machine's speed doesn't matter.

import nametags { State, Target, Rect, Point, point }
import random

const count = 10_000
const map = Rect { left: 0.0, top: 0.0, right: 19_200.0, bottom: 10_800.0 }

// The most that a frame may take, as a multiple of the time from scratch.
const allowance = 8

data Shot { pan: Point, zoom: F64, view: Rect? }

fn all_shots() -> List<Shot> {
  var shots = List<Shot>()
  for pan in [point(0.0, 0.0), point(2000.0, 1000.0), point(0.0, -50_000.0)] {
    for zoom in [1.0, 0.03, 0.0] {
      shots.push(Shot { pan, zoom, view: none })
      shots.push(Shot { pan, zoom, view: map })
    }
  }

  shots
}

// Half of the targets stand still on the map, and one is very fast.
fn speed_of(id: Int) -> F64 {
  if id == 0 { 1e5 } else if id % 2 == 0 { 100.0 } else { 0.0 }
}

fn scatter() -> List<Target> {
  var rng = random.new(1)
  List.filled_by(count, id => Target {
    id,
    position: point(rng.float() * map.right, rng.float() * map.bottom),
    velocity: point(rng.float() - 0.5, rng.float() - 0.5).scale(speed_of(id)),
    tag_size: point(40.0 + rng.float() * 50.0, 16.0),
    priority: rng.below(100),
  })
}

fn time_frame(state: State, targets: [Target], view: Rect?) -> Duration {
  start = Clock.monotonic()
  frame = state.next_frame(16ms, targets, view)
  if frame.tags.size != count { panic("each target has a tag") }
  Clock.monotonic() - start
}

fn main() -> u8 {
  targets = scatter()
  state = State().next_frame(0s, targets).state
  var code: u8 = 0
  for shot in all_shots() {
    zoomed = targets.map(target => Target { ..target, position: target.position.scale(shot.zoom) })
    panned = zoomed.map(target => Target { ..target, velocity: target.velocity + shot.pan })

    // Each is the best of a few tries, since other programs can only slow one down.
    var from_scratch = 1h, time = 1h
    for _ in 0..3 {
      from_scratch = min(from_scratch, time_frame(State(), zoomed, none))
      time = min(time, time_frame(state, panned, shot.view))
    }

    if time <= from_scratch * allowance { continue }
    Console.print("{shot} took {time}, and from scratch it took {from_scratch}")
    code = 1
  }

  code
}
