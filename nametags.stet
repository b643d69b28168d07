// Keeps name tags beside moving targets from frame to frame.
//
// Lengths are in any one unit, and the defaults suit pixels. As on a screen, y grows downward.

pub module

import vectors { vec2 }
import ./layout/arrange {
  arrange, follows_rules, shares_space_rightly, keep_their_places, keep_off_obstacles, is_yielding,
}
import ./layout/geometry
import ./layout/input
import ./layout/orbit
import ./layout/room { need_to_show, way_of, way_ahead, is_in_way, blocks, shuts_side, blocks_side }
import ./layout/track { Track, Tick, is_left_out }

pub type Point = geometry.Point
pub type Rect = geometry.Rect
pub type Side = orbit.Side

pub fn point(x: F64, y: F64) -> Point { vec2(x, y) }

pub data Options {
  // How far ahead collisions are foreseen. A tag only appears if it has room for this long.
  look_ahead: Duration = 1s,
  // The fastest that a visible tag may move relative to its target, in units a second.
  max_speed: F64 = 180.0,
  // The least time between one change of a visible tag's side and the next.
  min_swap_time: Duration = 400ms,
  // How long a tag takes to fade all the way in or out.
  fade_time: Duration = 200ms,
  // How long a tag stays hidden before it may return.
  min_hidden_time: Duration = 1s,
  // The distance between a target's edge and its tag.
  gap: F64 = 10.0,
  // The distance that a tag wants from other tags, and from obstacles, when it takes a new place.
  spacing: F64 = 4.0,
  // Where a tag appears if it has the choice.
  preferred_side: Side = :above,
  // How long a tag waits on another side before it goes back to the preferred one. With none, it
  // never does.
  go_back_after: Duration? = none,
}

// Something that needs a tag, as it is in one frame.
pub data Target {
  // This has to be the same in every frame, and differ from every other target's.
  id: Int,
  position: Point,
  // In units a second.
  velocity: Point = vec2(0.0, 0.0),
  // The tag's width and height.
  tag_size: Point,
  // When one of two tags must yield, the one with the lower number does.
  priority: Int = 0,
  // The size of the target itself, which its own tag keeps clear of.
  radius: F64 = 0.0,
  // Make this false to fade the tag out. If you leave the target out, its tag goes at once.
  is_wanted: Bool = true,
  // Make this true to have other tags keep off the target, where they have a choice.
  is_marked: Bool = false,
}

// Something that no tag may cover, such as a panel, as it is in one frame.
pub data Obstacle {
  // One with no width or height, like an axis, blocks any tag that it runs through.
  rect: Rect,
  // In units a second.
  velocity: Point = vec2(0.0, 0.0),
}

// A line from a target's edge to the nearest point of its tag.
pub data Leader { from: Point, to: Point }

// Why a tag is coming or going. It fades in while it's `showing`, and fades out otherwise.
pub type Status =
  | showing
  | yielding_to(Int)           // This is the index, in the same frame, of a tag that's in its way.
  | yielding_to_obstacle(Int)  // This is the index of an obstacle that's in its way.
  | waiting                    // It hasn't yet been hidden for `min_hidden_time`.
  | unwanted

// What to draw for one target.
pub data Tag {
  id: Int,
  rect: Rect,
  leader: Leader,
  // From 0, which is hidden, to 1, which is fully visible.
  opacity: F64,
  // The center of `rect`, relative to the target's position.
  offset: Point,
  // The side that the tag is on, or is heading for. It may be sliding there, or holding partway
  // while its way is blocked. With a `max_speed` of 0, it never gets there.
  side: Side,
  status: Status,
}

pub data Frame {
  // One for each target, in the order that the targets were given.
  tags: List<Tag>,
  // The state for the next frame.
  state: State,
}

pub type Problem =
  | bad_option(Text)
  | bad_target(Int, Text)
  | duplicate_id(Int)
  | bad_view
  | bad_obstacle(Int)  // This is its index.
  | time_went_back

pub Problem is Shown {
  fn text(self) -> Text {
    match self {
      :bad_option(name) => "the option {name} is out of range"
      :bad_target(id, field) => "the {field} of target {id} is out of range"
      :duplicate_id(id) => "two targets have the id {id}"
      :bad_view => "the view's edges are out of order, or aren't numbers"
      :bad_obstacle(index) => "obstacle {index} is inside out, or has a number that's out of range"
      :time_went_back => "the time is earlier than the last frame's"
    }
  }
}

// What one frame passes on to the next. It's a plain value, so you can keep one to rewind to.
pub type State {
  pub readonly options: Options,
  // The time of the last frame, if there has been one.
  pub readonly time: Duration?,
  tracks: Map<Int, Track>,
}

pub fn State.new(options: Options = Options {}) -> State fails Problem {
  input.check_options(options)
  State { options, time: none, tracks: Map() }
}

// Lays out the frame at `now`, which counts from any start that you like. If you give a `view`,
// tags look for a clear way into it, and never fade by trying. One may displace a
// lesser tag to get there. Every tag treats an obstacle as it does a more important tag.
pub fn State.next_frame(
  self,
  now: Duration,
  targets: [Target],
  view: Rect? = none,
  obstacles: [Obstacle] = [],
) -> Frame fails Problem {
  // Good input is never refused. proved.stet puts the other claims in a caller's terms.
  claim succeeds
    == (not (@time is some(previous) and now < previous)
      and input.are_valid(targets)
      and not (view is some(rect) and not (rect.left <= rect.right and rect.top <= rect.bottom))
      and obstacles.all(input.is_valid_obstacle))

  claim if succeeds {
    result.state.time == some(now) and identical(result.state.options, @options)
  }

  claim if succeeds { shares_space_rightly(result.tags, targets) }
  claim if succeeds { keep_their_places(result.tags, targets, obstacles) }
  claim if succeeds { keep_off_obstacles(result.tags, obstacles) }
  claim if succeeds {
    every index, target in targets {
      follows_rules(
        result.tags[index],
        target,
        @track_of(target.id),
        result.state.track_of(target.id),
        Tick(@time, now, @options),
        @options,
      )
    }
  }

  claim if succeeds {
    every index, target in targets {
      before = @track_of(target.id)
      if before.is_visible() and result.tags[index].status is :yielding_to(rival) {
        is_in_way(
          way_of(targets[rival], result.state.track_of(targets[rival].id)),
          way_ahead(target, result.state.track_of(target.id)),
          need_to_show(before.has_place(), @options),
          @options,
        )
      }
    }
  }

  claim if succeeds {
    every index, target in targets {
      before = @track_of(target.id)
      if before.is_visible() and result.tags[index].status is :yielding_to_obstacle(rival) {
        blocks(
          obstacles[rival],
          way_ahead(target, result.state.track_of(target.id)),
          need_to_show(before.has_place(), @options),
          @options,
        )
      }
    }
  }

  claim if succeeds {
    every index, target in targets {
      if not @track_of(target.id).is_visible() and is_yielding(result.tags[index].status) {
        every side: Side {
          blocks_side(obstacles, target, side, @options) or any rival, other in targets {
            result.tags[rival].status is :showing
              and shuts_side(other, result.state.track_of(other.id), target, side, @options)
          }
        }
      }
    }
  }

  claim if succeeds {
    every id: Int {
      targets.any(target => target.id == id)
        or is_left_out(@tracks.get(id), result.state.tracks.get(id), now, @options)
    }
  }

  if @time is some(previous) and now < previous { fail :time_went_back }
  input.check_targets(targets)
  if view is some(rect) { input.check_view(rect) }
  input.check_obstacles(obstacles)

  var tracks = targets.map(target => @track_of(target.id))
  tags = arrange(targets, edit tracks, Tick(@time, now, @options), view, obstacles, @options)
  Frame { tags, state: @after_frame(now, targets, tracks) }
}

internal fn State.track_of(self, id: Int) -> Track {
  @tracks.get(id) else Track(@options.preferred_side)
}

fn State.after_frame(self, now: Duration, targets: [Target], present: [Track]) -> State {
  proved require present.size == targets.size and input.are_valid(targets)

  claim result.time == some(now) and identical(result.options, @options)
  claim every index, target in targets { identical(result.track_of(target.id), present[index]) }
  claim every id: Int {
    targets.any(target => target.id == id)
      or is_left_out(@tracks.get(id), result.tracks.get(id), now, @options)
  }

  var tracks = Map<Int, Track>()
  for index, target in targets {
    invariant every done in 0..index {
      identical(tracks.get(targets[done].id), some(present[done]))
    }

    invariant every id, _ in tracks { targets.any(other => other.id == id) }

    tracks[target.id] = present[index]
  }

  // A target that has gone is remembered until its waits are over, in case it comes straight back.
  for id, track in @tracks {
    invariant every index, target in targets {
      identical(tracks.get(target.id), some(present[index]))
    }

    invariant every other: Int {
      targets.any(target => target.id == other)
        or if _rest.has(other) {
          not tracks.has(other)
        } else {
          is_left_out(@tracks.get(other), tracks.get(other), now, @options)
        }
    }

    if tracks.has(id) { continue }
    var absent = track
    absent.hide(now)
    if absent.is_waiting(now, @options) or not absent.may_swap(now, @options) {
      tracks[id] = absent
    }
  }

  State { options: @options, time: now, tracks }
}
