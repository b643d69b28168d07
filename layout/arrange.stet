// Lays out a frame's tags one at a time, from the most important to the least.

import ../nametags { Options, Target, Tag, Status, Leader }
import ./geometry { Rect }
import ./orbit { Orbit }
import ./planner { Planner }
import ./rect_index { RectIndex }
import ./track { Track, Tick }

// Takes each target's track from the last frame to this one, and returns its tag.
pub fn arrange(
  targets: [Target],
  edit tracks: List<Track>,
  tick: Tick,
  options: Options,
) -> List<Tag> {
  var tags: List<Tag?> = List.filled(targets.size, none)
  var taken = RectIndex(targets.map(target => target.position))
  var planner = Planner(taken, options)
  for index in by_importance(targets, tracks) {
    target = targets[index]
    edit track = tracks[index]
    track.slide(Orbit(target, options), tick)
    (plan, foreseen) = planner.plan(target, track, tick.now)
    rect = Rect.around(target.position + track.offset, target.tag_size)

    status: Status = if not target.is_wanted {
      :unwanted
    } else if track.is_waiting(tick.now, options) {
      :waiting
    } else if (foreseen else taken.overlapping(rect).first()) is some(rival) {
      // The planner's sums are rounded, so the rectangles that will be drawn have the last word.
      :yielding_to(rival)
    } else {
      :showing
    }

    if status is :showing {
      track.steer(plan.route, tick.now)
      track.fade_in(tick)
      taken.put(index, rect)
      planner.reserve(index, plan.course)
    } else {
      track.fade_out(tick)
    }

    tags[index] = Tag {
      id: target.id,
      rect,
      leader: leader_to(rect, target),
      opacity: track.opacity,
      offset: track.offset,
      side: track.route.goal,
      status,
    }
  }

  tags.map(tag => tag else panic("every target has a turn"))
}

// Returns the targets' indexes, most important first. Among equal priorities, the tag that has held
// its space longest comes first, so that a newcomer can't push it out, and then the lowest id.
fn by_importance(targets: [Target], tracks: [Track]) -> List<Int> {
  var order = List.filled_by(targets.size, index => index)
  order.sort_by(index => {
    held_since = tracks[index].held_since
    (-i128(targets[index].priority), held_since is none, held_since else 0s, targets[index].id)
  })

  order
}

fn leader_to(rect: Rect, target: Target) -> Leader {
  to = rect.nearest_to(target.position)
  line = to - target.position
  if line.length() <= target.radius { return Leader { from: to, to } }
  Leader { from: target.position + line.scale(target.radius / line.length()), to }
}
