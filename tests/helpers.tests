import nametags { State, Target, Obstacle, Tag, Rect, point }

// A target with a tag of 60 by 16.
pub fn target(id: Int, x: F64, y: F64, priority: Int = 0) -> Target {
  Target { id, position: point(x, y), tag_size: point(60.0, 16.0), priority }
}

// A target whose tag covers every place that the tag of a target near (0, 0) could take.
pub fn giant(id: Int, priority: Int) -> Target {
  Target { id, position: point(0.0, 500.0), tag_size: point(1000.0, 1000.0), priority }
}

// It's at `start` at time 0, and moves along the x axis.
pub fn moving(start: Target, speed: F64, now: Duration) -> Target {
  velocity = point(speed, 0.0)
  Target { ..start, position: start.position + velocity.scale(now.float_seconds()), velocity }
}

// Lays out a frame, and moves the state on.
pub fn step(
  edit state: State,
  now: Duration,
  targets: [Target],
  view: Rect? = none,
  obstacles: [Obstacle] = [],
) -> List<Tag> {
  frame = state.next_frame(now, targets, view, obstacles)
  state = frame.state
  frame.tags
}

pub fn opacities(tags: [Tag]) -> List<F64> { tags.map(tag => tag.opacity) }
