// Lays out a frame's tags one at a time, from the most important to the least.

import ../nametags { Options, Target, Obstacle, Tag, Status, Leader }
import ./fade { faded, opacity_at }
import ./geometry { Rect, core_of, is_drawn_in }
import ./orbit { Orbit, Side }
import ./planner { Planner, Rival, is_vacant }
import ./rect_index { RectIndex }
import ./room {
  need_to_show, way_of, way_ahead, course_of, is_in_way, found_in_way, shuts_side, blocks,
  blocks_side,
}
import ./track { Track, Tick, is_paced, swaps_calmly }
import ./way { Way }

// Takes each target's track from the last frame to this one, and returns its tag.
pub fn arrange(
  targets: [Target],
  edit tracks: List<Track>,
  tick: Tick,
  view: Rect?,
  obstacles: [Obstacle],
  options: Options,
) -> List<Tag> {
  proved require tracks.size == targets.size

  claim tracks.size == targets.size and shares_space_rightly(result, targets)
  claim keep_their_places(result, targets, obstacles) and keep_off_obstacles(result, obstacles)
  claim every index, tag in result {
    follows_rules(tag, targets[index], (old tracks)[index], tracks[index], tick, options)
  }

  claim yields_for_cause(result, targets, old tracks, tracks, options)
  claim every index, tag in result {
    is_blocked_for_cause(
      tag,
      targets[index],
      (old tracks)[index],
      tracks[index],
      obstacles,
      options,
    )
  }

  claim every index, tag in result {
    if not (old tracks)[index].is_visible() and is_yielding(tag.status) {
      every side: Side {
        blocks_side(obstacles, targets[index], side, options) or any rival, other in result {
          other.status is :showing
            and shuts_side(targets[rival], tracks[rival], targets[index], side, options)
        }
      }
    }
  }

  for index, target in targets { tracks[index].slide(Orbit(target, options), tick) }

  order = by_importance(targets, tracks)
  var taken = RectIndex(targets.map(target => target.position))
  var planner = Planner(targets, tracks, order, tick.now, view, obstacles, options)
  var tags: List<Tag?> = List.filled(targets.size, none)
  spec slid = tracks
  for turn, index in order {
    invariant identical(planner.options, options) and planner.courses.size == targets.size
    invariant identical(planner.obstacles.all, obstacles)

    // The tags that have had their turns follow the rules, and none of the rest outranks them.
    invariant every later in turn..order.size { tags[order[later]] is none }
    invariant every i, placed in tags {
      if placed is some(tag) {
        follows_rules(tag, targets[i], (old tracks)[i], tracks[i], tick, options)
          and every later in turn..order.size {
            targets[i].priority >= targets[order[later]].priority
          }
      } else {
        identical(tracks[i], slid[i])
      }
    }

    // Space is held by just the tags that are showing.
    invariant every i, placed in tags {
      if placed is some(tag) and tag.status is :showing {
        identical(taken.rects[i], some(tag.rect))
          and identical(planner.courses[i], some(course_of(way_of(targets[i], tracks[i]), options)))
      } else {
        taken.rects[i] is none and not planner.is_reserved[i]
      }
    }

    invariant every i, first in tags {
      every j, second in tags {
        if i != j and first is some(a) and second is some(b) { not clash(a, b) }
      }
    }

    invariant every i, placed in tags {
      if placed is some(tag) and tag.status is :yielding_to(rival) {
        0 <= rival < tags.size
          and tags[rival] is some(other)
          and other.status is :showing
          and targets[rival].priority >= targets[i].priority
      }
    }

    // A tag has all of its place, unless some of that is taken.
    invariant every i, placed in tags {
      if placed is some(tag) { is_whole_or_crowded(tag, i, targets[i], taken, obstacles) }
    }

    invariant every i, placed in tags {
      if placed is some(tag) {
        keeps_off(tag, obstacles)
          and is_blocked_for_cause(tag, targets[i], (old tracks)[i], tracks[i], obstacles, options)
      }
    }

    // A visible tag that yields has its rival in its way, and a hidden one has every side shut.
    invariant every i, placed in tags {
      if (old tracks)[i].is_visible()
          and placed is some(tag)
          and tag.status is :yielding_to(rival) {
        is_in_way(
          way_of(targets[rival], tracks[rival]),
          way_ahead(targets[i], tracks[i]),
          need_to_show((old tracks)[i].has_place(), options),
          options,
        )
      }
    }

    invariant every i, placed in tags {
      if not (old tracks)[i].is_visible() and placed is some(tag) and is_yielding(tag.status) {
        every side: Side {
          blocks_side(obstacles, targets[i], side, options) or any rival in 0..targets.size {
            taken.rects[rival] is not none
              and shuts_side(targets[rival], tracks[rival], targets[i], side, options)
          }
        }
      }
    }

    target = targets[index]
    planner.release(index)

    // Whatever the planner finds in the way is a tag that's showing, on the way that it has chosen.
    prove every rival: Int {
      every way: Way {
        every has_place: Bool {
          need = need_to_show(has_place, options)
          if planner.obstructs(:tag(rival), way, need, taken) {
            0 <= rival < tags.size
              and tags[rival] is some(other)
              and other.status is :showing
              and is_in_way(way_of(targets[rival], tracks[rival]), way, need, options)
          }
        }
      }
    } by {
      if taken.rects.get(rival) is some(some(drawn)) {
        theirs = way_of(targets[rival], tracks[rival])
        found_in_way(theirs, drawn, way, need_to_show(has_place, options), options)
      }
    }

    prove every rival: Int {
      every side: Side {
        place = Way.resting_on(side, target, options)
        if planner.obstructs(:tag(rival), place, need_to_show(false, options), taken) {
          0 <= rival < targets.size
            and taken.rects[rival] is not none
            and shuts_side(targets[rival], tracks[rival], target, side, options)
        }
      }
    }

    prove if planner.is_shut_out(target, taken) {
      every side: Side {
        blocks_side(obstacles, target, side, options) or any rival in 0..targets.size {
          taken.rects[rival] is not none
            and shuts_side(targets[rival], tracks[rival], target, side, options)
        }
      }
    }

    spec earlier = tracks
    edit track = tracks[index]
    status = find_room(index, target, edit track, edit planner, edit taken, tick.now, options)
    prove if (old tracks)[index].is_visible() and status is :yielding_to(rival) {
      0 <= rival < targets.size
        and rival != index
        and is_in_way(
          way_of(targets[rival], earlier[rival]),
          way_ahead(target, track),
          need_to_show((old tracks)[index].has_place(), options),
          options,
        )
    }

    track.fade(status is :showing, tick, options)
    rect = taken.rects[index] else rect_for(target, track)
    tags[index] = tag_for(target, track, rect, status, options)
  }

  tags.map(tag => tag else panic("every target has a turn"))
}

// Says whether the tags that are showing keep apart, and the others yield to no lower priority.
pub spec fn shares_space_rightly(tags: [Tag], targets: [Target]) -> Bool {
  tags.size == targets.size and every index, tag in tags {
    (every place, other in tags { place == index or not clash(tag, other) })
      and if tag.status is :yielding_to(rival) {
        0 <= rival < tags.size
          and tags[rival].status is :showing
          and targets[rival].priority >= targets[index].priority
      }
  }
}

// Says whether each tag's rectangle is exactly its place, except that it may lose its rim where the
// place overlaps an obstacle, or another tag that's showing.
pub spec fn keep_their_places(tags: [Tag], targets: [Target], obstacles: [Obstacle]) -> Bool {
  tags.size == targets.size and every index, tag in tags {
    place = Rect.around(targets[index].position + tag.offset, targets[index].tag_size)
    identical(tag.rect, place)
      or (identical(tag.rect, core_of(place)) and is_on_obstacle(place, obstacles))
      or (identical(tag.rect, core_of(place)) and any rival, other in tags {
        rival != index and other.status is :showing and other.rect.overlaps(place)
      })
  }
}

spec fn is_whole_or_crowded(
  tag: Tag,
  index: Int,
  target: Target,
  taken: RectIndex,
  obstacles: [Obstacle],
) -> Bool {
  place = Rect.around(target.position + tag.offset, target.tag_size)
  identical(tag.rect, place)
    or (identical(tag.rect, core_of(place)) and is_on_obstacle(place, obstacles))
    or (identical(tag.rect, core_of(place)) and any rival, held in taken.rects {
      rival != index and held is some(other) and other.overlaps(place)
    })
}

spec fn is_on_obstacle(rect: Rect, obstacles: [Obstacle]) -> Bool {
  any obstacle in obstacles { obstacle.rect.overlaps(rect) }
}

// Says whether the tags that are showing overlap no obstacle, and the others name none that isn't
// there.
pub spec fn keep_off_obstacles(tags: [Tag], obstacles: [Obstacle]) -> Bool {
  every tag in tags { keeps_off(tag, obstacles) }
}

spec fn keeps_off(tag: Tag, obstacles: [Obstacle]) -> Bool {
  not (tag.status is :showing and is_on_obstacle(tag.rect, obstacles))
    and if tag.status is :yielding_to_obstacle(rival) { 0 <= rival < obstacles.size }
}

// Says whether a visible tag that yields to an obstacle has that one in its way.
spec fn is_blocked_for_cause(
  tag: Tag,
  target: Target,
  before: Track,
  after: Track,
  obstacles: [Obstacle],
  options: Options,
) -> Bool {
  if before.is_visible() and tag.status is :yielding_to_obstacle(rival) {
    obstacles.get(rival) is some(obstacle)
      and blocks(
        obstacle,
        way_ahead(target, after),
        need_to_show(before.has_place(), options),
        options,
      )
  }
}

pub spec fn is_yielding(status: Status) -> Bool { rival_in(status) is not none }

spec fn rival_in(status: Status) -> Rival? {
  match status {
    :yielding_to(index) => :tag(index)
    :yielding_to_obstacle(index) => :obstacle(index)
    :showing | :waiting | :unwanted => none
  }
}

// Says whether a visible tag that yields has its rival in its way.
pub spec fn yields_for_cause(
  tags: [Tag],
  targets: [Target],
  before: [Track],
  after: [Track],
  options: Options,
) -> Bool {
  tags.size == targets.size == before.size == after.size and every index, tag in tags {
    if before[index].is_visible() and tag.status is :yielding_to(rival) {
      0 <= rival < tags.size
        and is_in_way(
          way_of(targets[rival], after[rival]),
          way_ahead(targets[index], after[index]),
          need_to_show(before[index].has_place(), options),
          options,
        )
    }
  }
}

spec fn clash(a: Tag, b: Tag) -> Bool {
  a.status is :showing and b.status is :showing and a.rect.overlaps(b.rect)
}

// Says whether a tag shows its track truly, and whether that has kept to the limits.
pub spec fn follows_rules(
  tag: Tag,
  target: Target,
  before: Track,
  after: Track,
  tick: Tick,
  options: Options,
) -> Bool {
  tag.id == target.id
    and is_drawn_in(rect_for(target, after), tag.rect)
    and identical(tag.offset, after.offset)
    and identical(tag.opacity, opacity_at(after.level, options))
    and tag.side == after.route.goal
    and (tag.status is :showing) == (after.held_since is not none)
    and is_paced(before, after, tick, options)
    and swaps_calmly(before, after, tick.now, options)
    and after.level == faded(before.level, tick.max_fade, tag.status is :showing, options)
    and (tag.status is :unwanted) == not target.is_wanted
    and (tag.status is :waiting) == (target.is_wanted and before.is_waiting(tick.now, options))
}

// Steers a tag, and takes the space for it if it's to be shown.
fn find_room(
  index: Int,
  target: Target,
  edit track: Track,
  edit planner: Planner,
  edit taken: RectIndex,
  now: Duration,
  options: Options,
) -> Status {
  proved require identical(planner.options, options)

  claim identical(planner.options, options)
  claim identical(planner.obstacles.all, old planner.obstacles.all)
  claim track.level == old track.level and track.hidden_at == old track.hidden_at
  claim if track.is_visible() { identical(track.offset, old track.offset) }
  claim swaps_calmly(old track, track, now, options)
  claim (result is :unwanted) == not target.is_wanted
  claim (result is :waiting) == (target.is_wanted and track.is_waiting(now, options))
  claim if rival_in(result) is some(rival) { (old planner).is_there(rival, old taken) }
  claim if track.is_visible() and rival_in(result) is some(rival) {
    (old planner).obstructs(
      rival,
      way_ahead(target, track),
      need_to_show(track.has_place(), options),
      old taken,
    )
  }

  claim if not track.is_visible() and is_yielding(result) {
    (old planner).is_shut_out(target, old taken)
  }

  claim track.held_since == old track.held_since
  claim planner.courses.size == old planner.courses.size
  claim every other, held in old planner.courses {
    identical(
      planner.courses[other],
      if other == index and result is :showing {
        some(course_of(way_of(target, track), options))
      } else {
        held
      },
    )
  }

  claim taken.rects.size == old taken.rects.size
    and planner.is_reserved.size == old planner.is_reserved.size
  claim every other, held in old taken.rects {
    (other == index and result is :showing) or identical(taken.rects[other], held)
  }

  claim every other, was in old planner.is_reserved {
    planner.is_reserved[other] == (was or (other == index and result is :showing))
  }

  claim if result is :showing {
    taken.rects.get(index) is some(some(rect))
      and is_drawn_in(rect_for(target, track), rect)
      and is_vacant(rect, old taken, planner.obstacles.all)
  }

  claim if result is :showing {
    place = rect_for(target, track)
    identical(taken.rects[index], some(place))
      or (identical(taken.rects[index], some(core_of(place)))
        and not is_vacant(place, old taken, planner.obstacles.all))
  }

  if not target.is_wanted { return :unwanted }
  if track.is_waiting(now, options) { return :waiting }

  (plan, foreseen) = planner.plan(target, track, taken, now)
  if foreseen is some(rival) { return yielding_to(rival) }
  track.steer(plan.way.route, Orbit(target, options), now)

  // The planner's sums are rounded, so the rectangles that will be drawn have the last word. A
  // tag that only touches something is drawn without its rim, which keeps the two apart.
  var rect = rect_for(target, track)
  if planner.rival_over(rect, taken) is not none {
    rect = core_of(rect)
    if planner.rival_over(rect, taken) is some(rival) { return yielding_to(rival) }
  }

  taken.put(index, rect)
  planner.reserve(index, plan)
  :showing
}

fn yielding_to(rival: Rival) -> Status {
  match rival {
    :tag(index) => :yielding_to(index)
    :obstacle(index) => :yielding_to_obstacle(index)
  }
}

// Returns the targets' indexes, most important first. Among equal priorities, the tag that has held
// its space longest comes first, so that a newcomer can't push it out, and then the lowest id.
fn by_importance(targets: [Target], tracks: [Track]) -> List<Int> {
  claim every index in result { 0 <= index < targets.size }
  claim every later in 0..result.size {
    every earlier in 0..later {
      result[earlier] != result[later]
        and targets[result[earlier]].priority >= targets[result[later]].priority
    }
  }

  var order = List.filled_by(targets.size, index => index)
  order.sort_by(index => {
    held_since = tracks[index].held_since
    (-i128(targets[index].priority), held_since is none, held_since else 0s, targets[index].id)
  })

  order
}

fn tag_for(target: Target, track: Track, rect: Rect, status: Status, options: Options) -> Tag {
  Tag {
    id: target.id,
    rect,
    leader: leader_to(rect, target),
    opacity: opacity_at(track.level, options),
    offset: track.offset,
    side: track.route.goal,
    status,
  }
}

fn rect_for(target: Target, track: Track) -> Rect {
  Rect.around(target.position + track.offset, target.tag_size)
}

fn leader_to(rect: Rect, target: Target) -> Leader {
  to = rect.nearest_to(target.position)
  line = to - target.position
  if line.length() <= target.radius { return Leader { from: to, to } }
  Leader { from: target.position + line.scale(target.radius / line.length()), to }
}
