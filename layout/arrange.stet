// Lays out a frame's tags one at a time, from the most important to the least.

import ../nametags { Options, Target, Tag, Status, Leader }
import ./geometry { Rect }
import ./orbit { Orbit }
import ./planner { Planner }
import ./rect_index { RectIndex }
import ./track { Track, Tick }

// Takes each target's track from the last frame to this one, and returns its tag.
pub fn arrange(
  targets: [Target],
  edit tracks: List<Track>,
  tick: Tick,
  view: Rect?,
  options: Options,
) -> List<Tag> {
  for index, target in targets { tracks[index].slide(Orbit(target, options), tick) }

  var taken = RectIndex(targets.map(target => target.position))
  var planner = Planner(targets, tracks, taken, view, options)
  var tags: List<Tag?> = List.filled(targets.size, none)
  for index in by_importance(targets, tracks) {
    target = targets[index]
    edit track = tracks[index]
    status = find_room(index, target, edit track, edit planner, edit taken, tick.now, options)
    if status is :showing { track.fade_in(tick) } else { track.fade_out(tick) }
    tags[index] = tag_for(target, track, status)
  }

  tags.map(tag => tag else panic("every target has a turn"))
}

// Steers a tag, and takes the space for it if it's to be shown.
fn find_room(
  index: Int,
  target: Target,
  edit track: Track,
  edit planner: Planner,
  edit taken: RectIndex,
  now: Duration,
  options: Options,
) -> Status {
  planner.release(index)
  if not target.is_wanted { return :unwanted }
  if track.is_waiting(now, options) { return :waiting }

  (plan, foreseen) = planner.plan(target, track, now)
  if foreseen is some(rival) { return :yielding_to(rival) }
  track.steer(plan.route, Orbit(target, options), now)

  // The planner's sums are rounded, so the rectangles that will be drawn have the last word.
  rect = rect_for(target, track)
  if taken.overlapping(rect).first() is some(rival) { return :yielding_to(rival) }

  taken.put(index, rect)
  planner.reserve(index, plan.course)
  :showing
}

// Returns the targets' indexes, most important first. Among equal priorities, the tag that has held
// its space longest comes first, so that a newcomer can't push it out, and then the lowest id.
fn by_importance(targets: [Target], tracks: [Track]) -> List<Int> {
  var order = List.filled_by(targets.size, index => index)
  order.sort_by(index => {
    held_since = tracks[index].held_since
    (-i128(targets[index].priority), held_since is none, held_since else 0s, targets[index].id)
  })

  order
}

fn tag_for(target: Target, track: Track, status: Status) -> Tag {
  rect = rect_for(target, track)
  Tag {
    id: target.id,
    rect,
    leader: leader_to(rect, target),
    opacity: track.opacity,
    offset: track.offset,
    side: track.route.goal,
    status,
  }
}

fn rect_for(target: Target, track: Track) -> Rect {
  Rect.around(target.position + track.offset, target.tag_size)
}

fn leader_to(rect: Rect, target: Target) -> Leader {
  to = rect.nearest_to(target.position)
  line = to - target.position
  if line.length() <= target.radius { return Leader { from: to, to } }
  Leader { from: target.position + line.scale(target.radius / line.length()), to }
}
