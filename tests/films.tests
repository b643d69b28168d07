// Helpers for scenes that are built by hand.

import nametags { State, Options, Target, Obstacle, Tag, Rect, Side, point }
import ./helpers { step }

// A still target whose tag is 20 high.
pub fn named(id: Int, x: F64, y: F64, priority: Int = 0, width: F64 = 60.0) -> Target {
  Target { id, position: point(x, y), tag_size: point(width, 20.0), priority }
}

// A still target that has no tag of its own.
pub fn buoy(id: Int, x: F64, y: F64, is_marked: Bool) -> Target {
  Target { ..named(id, x, y), is_wanted: false, is_marked }
}

pub fn panel(left: F64, top: F64, right: F64, bottom: F64) -> Obstacle {
  Obstacle { rect: Rect { left, top, right, bottom } }
}

pub fn given<T: Copy>(is_given: Bool, item: T) -> List<T> {
  if is_given { [item] } else { [] }
}

// Plays frames 20 ms apart from 0 to 10 s, so frame 50 is at 1 s.
pub fn film(
  targets_at: fn(Duration) -> List<Target>,
  obstacles_at: fn(Duration) -> List<Obstacle>,
  options: Options = Options {},
  view: Rect? = none,
  view_from: Duration = 0s,
) -> List<List<Tag>> {
  var state = State(options)
  List.filled_by(501, frame => {
    now = 20ms * frame
    step(
      edit state,
      now,
      targets_at(now),
      if now >= view_from { view } else { none },
      obstacles_at(now),
    )
  })
}

pub fn never_dims(frames: [List<Tag>], index: Int = 0) -> Bool {
  frames.all(tags => tags[index].opacity == 1.0)
}

// Says whether a tag is on this side, or heading for it, in all of these frames.
pub fn heads(frames: [List<Tag>], side: Side, index: Int = 0) -> Bool {
  frames.all(tags => tags[index].side == side)
}
