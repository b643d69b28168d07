// Helpers for scenes that are built by hand.

import nametags { State, Options, Target, Obstacle, Tag, Rect, Side }
import ./helpers { step }

// Plays frames 20 ms apart from 0 to 10 s, so frame 50 is at 1 s.
pub fn film(
  targets_at: fn(Duration) -> List<Target>,
  obstacles_at: fn(Duration) -> List<Obstacle>,
  options: Options = Options {},
  view: Rect? = none,
  view_from: Duration = 0s,
) -> List<List<Tag>> {
  var state = State(options)
  List.filled_by(501, frame => {
    now = 20ms * frame
    step(
      edit state,
      now,
      targets_at(now),
      if now >= view_from { view } else { none },
      obstacles_at(now),
    )
  })
}

pub fn never_dims(frames: [List<Tag>], index: Int = 0) -> Bool {
  frames.all(tags => tags[index].opacity == 1.0)
}

// Says whether a tag is on this side, or heading for it, in all of these frames.
pub fn heads(frames: [List<Tag>], side: Side, index: Int = 0) -> Bool {
  frames.all(tags => tags[index].side == side)
}
