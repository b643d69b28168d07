// Plays a scene that's built by hand, and asks questions about the run of frames that comes out.
// What the scene is made of belongs in helpers.tests.
//
// A film has each frame's tags, in the order of its targets. A question is about the first target's
// tag, unless it's given another index.

import nametags { State, Options, Target, Obstacle, Tag, Rect, Side, point }
import ./helpers { step, poses }

pub fn no_obstacles(_now: Duration) -> List<Obstacle> { [] }

pub fn no_view(_now: Duration) -> Rect? { none }

// Plays frames 20 ms apart, so frame 50 is at 1 s. The last is at `until`.
pub fn film(
  targets_at: fn(Duration) -> List<Target>,
  obstacles_at: fn(Duration) -> List<Obstacle> = no_obstacles,
  options: Options = Options {},
  view_at: fn(Duration) -> Rect? = no_view,
  until: Duration = 10s,
) -> List<List<Tag>> {
  var state = State(options)
  List.filled_by(until / 20ms + 1, frame => {
    now = 20ms * frame
    step(edit state, now, targets_at(now), view_at(now), obstacles_at(now))
  })
}

// Returns a view that's only given from the time `start`. Until then, it doesn't affect which side
// a tag appears on.
pub fn view_from(start: Duration, view: Rect, now: Duration) -> Rect? {
  if now >= start { view } else { none }
}

pub fn never_dims(frames: [List<Tag>], index: Int = 0) -> Bool {
  frames.all(tags => tags[index].opacity == 1.0)
}

// Says whether a tag is on this side, or heading for it, in all of these frames.
pub fn heads(frames: [List<Tag>], side: Side, index: Int = 0) -> Bool {
  frames.all(tags => tags[index].side == side)
}

// Says whether the ship's tag is at rest on this side in all of these frames.
pub fn rests(frames: [List<Tag>], side: Side) -> Bool {
  heads(frames, side) and frames.all(tags => tags[0].offset == point(40.0 * side.x, 20.0 * side.y))
}

// Says whether every tag has the same offset, side and opacity in all of these frames.
pub fn keep_still(frames: [List<Tag>]) -> Bool {
  frames.all(tags => poses(tags) == poses(frames[0]))
}

// Expects a tag never to dim, and to keep its place and side from `time` on. Returns that place.
// The frames have to begin at 0.
pub fn resting_place(frames: [List<Tag>], time: Duration, index: Int = 0) -> Rect {
  last = frames[frames.size - 1][index]
  expect never_dims(frames, index)
  for tags in frames[time / 20ms..] {
    expect tags[index].rect == last.rect and tags[index].side == last.side
  }

  last.rect
}
