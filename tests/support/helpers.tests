// What any test's scene is made of, and how to play one frame of it. Whatever deals in a whole run
// of frames belongs in films.tests, and whatever is drawn at random in scenes.tests.

import nametags { State, Options, Target, Obstacle, Tag, Rect, Point, Side, point }

pub const screen = rect(0.0, 0.0, 800.0, 450.0)
pub const patient = Options { go_back_after: 2s }
pub const ship = named(1, 200.0, 200.0, priority: 1)

pub fn rect(left: F64, top: F64, right: F64, bottom: F64) -> Rect {
  Rect { left, top, right, bottom }
}

// A still target whose tag is 20 high.
pub fn named(id: Int, x: F64, y: F64, priority: Int = 0, width: F64 = 60.0) -> Target {
  Target { id, position: point(x, y), tag_size: point(width, 20.0), priority }
}

// A still target with a slimmer tag, of 60 by 16.
pub fn target(id: Int, x: F64, y: F64, priority: Int = 0) -> Target {
  Target { ..named(id, x, y, priority), tag_size: point(60.0, 16.0) }
}

// A target whose tag covers every place that the tag of a target near (0, 0) could take.
pub fn giant(id: Int, priority: Int) -> Target {
  Target { id, position: point(0.0, 500.0), tag_size: point(1000.0, 1000.0), priority }
}

// A still target that has no tag of its own.
pub fn buoy(id: Int, x: F64, y: F64, is_marked: Bool = true, radius: F64 = 0.0) -> Target {
  Target { ..named(id, x, y), radius, is_wanted: false, is_marked }
}

pub fn panel(left: F64, top: F64, right: F64, bottom: F64) -> Obstacle {
  Obstacle { rect: rect(left, top, right, bottom) }
}

pub fn given<T: Copy>(is_given: Bool, item: T) -> List<T> {
  if is_given { [item] } else { [] }
}

// Returns the targets as they are after flying straight for this long.
pub fn flown(targets: [Target], time: Duration) -> List<Target> {
  targets.map(target => {
    Target { ..target, position: target.position + target.velocity.scale(time.float_seconds()) }
  })
}

// Returns the obstacles as they are after moving straight for this long.
pub fn drifted(obstacles: [Obstacle], time: Duration) -> List<Obstacle> {
  obstacles.map(obstacle => {
    Obstacle {
      ..obstacle,
      rect: obstacle.rect.moved_by(obstacle.velocity.scale(time.float_seconds())),
    }
  })
}

// Lays out a frame, and moves the state on.
pub fn step(
  edit state: State,
  now: Duration,
  targets: [Target],
  view: Rect? = none,
  obstacles: [Obstacle] = [],
) -> List<Tag> {
  frame = state.next_frame(now, targets, view, obstacles)
  state = frame.state
  frame.tags
}

pub fn opacities(tags: [Tag]) -> List<F64> { tags.map(tag => tag.opacity) }

// Returns what stays the same about tags that are at rest, even while the camera pans.
pub fn poses(tags: [Tag]) -> List<(Point, Side, F64)> {
  tags.map(tag => (tag.offset, tag.side, tag.opacity))
}
