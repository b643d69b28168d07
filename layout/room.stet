// What it means for a tag or an obstacle to be in a tag's way. Only claims use this.

import ../nametags { Options, Target, Obstacle }
import ./course { Course }
import ./geometry { Rect, is_drawn_in }
import ./orbit { Route, Side }
import ./track { Track }
import ./way { Way }

// The room that a tag needs: this far from others, for this many seconds.
pub spec data Need { margin: F64, time: F64 }

// A tag that has a place only needs the time to fade. Any other needs room for the look-ahead.
pub spec fn need_to_show(has_place: Bool, options: Options) -> Need {
  look_ahead = options.look_ahead.float_seconds()
  if not has_place { return Need { margin: options.spacing, time: look_ahead } }
  Need { margin: 0.0, time: min(look_ahead, options.fade_time.float_seconds()) }
}

pub spec fn way_of(target: Target, track: Track) -> Way {
  Way { target, start: track.offset, route: track.route }
}

// Returns the way that a tag would go if it didn't pause.
pub spec fn way_ahead(target: Target, track: Track) -> Way {
  Way { target, start: track.offset, route: Route { ..track.route, is_paused: false } }
}

pub spec fn course_of(way: Way, options: Options) -> Course {
  opaque
  Course.along(way.route, way.start, way.target, options)
}

pub spec fn runs_into(way: Way, theirs: Course, need: Need, options: Options) -> Bool {
  opaque
  course_of(way, options).first_contact(theirs, need.margin) is some(time) and time <= need.time
}

// Says whether the other tag overlaps this one now, or is foreseen to take the room that it needs.
pub spec fn is_in_way(other: Way, way: Way, need: Need, options: Options) -> Bool {
  opaque
  other.rect().overlaps(way.rect()) or runs_into(way, course_of(other, options), need, options)
}

// A tag is in the way of whatever it's drawn over, or that runs into its course.
pub proof fn found_in_way(other: Way, drawn: Rect, way: Way, need: Need, options: Options) {
  claim if is_drawn_in(other.rect(), drawn)
      and (drawn.overlaps(way.rect()) or runs_into(way, course_of(other, options), need, options)) {
    is_in_way(other, way, need, options)
  }
}

// Says whether the other target has at least this one's priority, and its tag keeps this one's from
// appearing on that side.
pub spec fn shuts_side(
  other: Target,
  theirs: Track,
  target: Target,
  side: Side,
  options: Options,
) -> Bool {
  opaque
  place = Way.resting_on(side, target, options)
  other.priority >= target.priority
    and is_in_way(way_of(other, theirs), place, need_to_show(false, options), options)
}

// Says whether the obstacle overlaps the tag now, or is foreseen to take the room that it needs.
pub spec fn blocks(obstacle: Obstacle, way: Way, need: Need, options: Options) -> Bool {
  opaque
  obstacle.rect.overlaps(way.rect())
    or (course_of(way, options).first_impact(obstacle, need.margin) is some(time)
      and time <= need.time)
}

// Says whether an obstacle keeps the target's tag from appearing on that side.
pub spec fn blocks_side(
  obstacles: [Obstacle],
  target: Target,
  side: Side,
  options: Options,
) -> Bool {
  opaque
  any obstacle in obstacles {
    blocks(obstacle, Way.resting_on(side, target, options), need_to_show(false, options), options)
  }
}
