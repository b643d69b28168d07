// Checks that 10,000 marks and 1,000 obstacles only make a frame take a few times as long. It only
// compares times, so the machine's speed doesn't matter.

import nametags { State, Target, Obstacle, Rect, Point, point }
import random

const map = point(19_200.0, 10_800.0)

// The most that a frame may take, as a multiple of the time without them. In a sudden one, every
// tag may have to dodge at once.
table Start | allowance: Int {
  steady    | 8
  sudden    | 16
}

type Shape = panels | grid_lines | menus

// The camera's pan moves the targets, and not the obstacles.
data Scene { shape: Shape, zoom: F64, pan: Point }

const calm = Scene { shape: :panels, zoom: 1.0, pan: point(0.0, 0.0) }

fn all_scenes() -> List<Scene> {
  var scenes = List<Scene>()
  for shape in Shape.all {
    for zoom in [1.0, 0.1, 0.0] {
      for pan in [point(0.0, 0.0), point(2000.0, 1000.0)] {
        scenes.push(Scene { shape, zoom, pan })
      }
    }
  }

  scenes
}

fn Scene.spot(self, edit rng: random.Rng) -> Point {
  point(rng.float() * map.x, rng.float() * map.y).scale(@zoom)
}

fn Scene.targets(self) -> List<Target> {
  var rng = random.new(1)
  List.filled_by(10_000, id => Target {
    id,
    position: @spot(edit rng),
    velocity: @pan + point(rng.float() - 0.5, rng.float() - 0.5).scale(F64(id % 2) * 100.0),
    tag_size: point(40.0 + rng.float() * 50.0, 16.0),
    priority: rng.below(100),
    radius: 20.0,
  })
}

fn Scene.obstacles(self) -> List<Obstacle> {
  var rng = random.new(2)
  List.filled_by(1000, index => {
    size = match @shape {
      :panels => point(200.0 * rng.float(), 200.0 * rng.float()).scale(@zoom)
      :grid_lines => if index % 2 == 0 { point(1e6, 0.0) } else { point(0.0, 1e6) }
      :menus => map.scale(@zoom * rng.float())
    }

    Obstacle { rect: Rect.around(@spot(edit rng), size) }
  })
}

// Returns the best of a few tries, since other programs can only slow one down.
fn time_frame(start: Start, targets: [Target], obstacles: [Obstacle]) -> Duration {
  state = match start {
    :steady => State().next_frame(0s, targets, none, obstacles).state
    :sudden => State().next_frame(0s, calm.targets()).state
  }

  var best = 1h
  for _ in 0..3 {
    began = Clock.monotonic()
    frame = state.next_frame(16ms, targets, none, obstacles)
    best = min(best, Clock.monotonic() - began)
    if frame.tags.size != targets.size { panic("each target has a tag") }
  }

  best
}

fn main() -> u8 {
  var code: u8 = 0
  for scene in all_scenes() {
    targets = scene.targets()
    marked = targets.map(target => Target { ..target, is_marked: true })
    for start in Start.all {
      plain = time_frame(start, targets, [])
      time = time_frame(start, marked, scene.obstacles())
      if time <= plain * start.allowance { continue }
      Console.print("A {start} {scene} took {time}, and without them it took {plain}")
      code = 1
    }
  }

  code
}
