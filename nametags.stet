// Keeps name tags beside moving targets from frame to frame.
//
// Lengths are in any one unit, and the defaults suit pixels. As on a screen, y grows downward.

pub module

import vectors { vec2 }
import ./layout/geometry
import ./layout/input
import ./layout/orbit { Orbit }

pub type Point = geometry.Point
pub type Rect = geometry.Rect
pub type Side = orbit.Side

pub fn point(x: F64, y: F64) -> Point { vec2(x, y) }

pub data Options {
  // The distance between a target's edge and its tag.
  gap: F64 = 10.0,
  // Where a tag appears if it has the choice.
  preferred_side: Side = :above,
}

// Something that needs a tag, as it is in one frame.
pub data Target {
  // This has to be the same in every frame, and differ from every other target's.
  id: Int,
  position: Point,
  // The tag's width and height.
  tag_size: Point,
  // The size of the target itself, which its own tag keeps clear of.
  radius: F64 = 0.0,
}

// A line from a target's edge to the nearest point of its tag.
pub data Leader { from: Point, to: Point }

// What to draw for one target.
pub data Tag {
  id: Int,
  rect: Rect,
  leader: Leader,
  // The center of `rect`, relative to the target's position.
  offset: Point,
  side: Side,
}

pub data Frame {
  // One for each target, in the order that the targets were given.
  tags: List<Tag>,
  // The state for the next frame.
  state: State,
}

pub type Problem = bad_option(Text) | bad_target(Int, Text) | duplicate_id(Int)

pub Problem is Shown {
  fn text(self) -> Text {
    match self {
      :bad_option(name) => "the option {name} is out of range"
      :bad_target(id, field) => "the {field} of target {id} is out of range"
      :duplicate_id(id) => "two targets have the id {id}"
    }
  }
}

// What one frame passes on to the next.
pub type State { pub readonly options: Options }

pub fn State.new(options: Options = Options {}) -> State fails Problem {
  input.check_options(options)
  State { options }
}

// Lays out one frame.
pub fn State.next_frame(self, targets: [Target]) -> Frame fails Problem {
  input.check_targets(targets)
  Frame { tags: targets.map(target => tag_for(target, @options)), state: self }
}

fn tag_for(target: Target, options: Options) -> Tag {
  side = options.preferred_side
  offset = Orbit(target.tag_size, target.radius + options.gap).offset(side)
  rect = Rect.around(target.position + offset, target.tag_size)
  Tag { id: target.id, rect, leader: leader_to(rect, target), offset, side }
}

fn leader_to(rect: Rect, target: Target) -> Leader {
  to = rect.nearest_to(target.position)
  line = to - target.position
  if line.length() <= target.radius { return Leader { from: to, to } }
  Leader { from: target.position + line.scale(target.radius / line.length()), to }
}
