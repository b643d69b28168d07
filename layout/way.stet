// The whole of a tag's slide, which may last far longer than the look-ahead. Times here are in
// seconds from now.

import ../nametags { Options, Target }
import ./course { Course }
import ./geometry { Point, Rect }
import ./orbit { Orbit, Route, Side }

const for_ever = F64.max_value()

pub data Way { target: Target, start: Point, route: Route }

pub fn Way.resting_on(side: Side, target: Target, options: Options) -> Way {
  Way { target, start: Orbit(target, options).offset(side), route: Route.resting_at(side) }
}

pub fn Way.paused(self) -> Way {
  Way { ..self, route: Route { ..@route, is_paused: true, is_way_in: true } }
}

// Returns where the tag is drawn now.
pub fn Way.rect(self) -> Rect { Rect.around(@target.position + @start, @target.tag_size) }

pub fn Way.length(self, options: Options) -> F64 {
  Orbit(@target, options).length_of(@start, @route)
}

// Returns how long the way has to be clear for: until the tag arrives, and a look-ahead after.
pub fn Way.time_needed(self, options: Options) -> F64 {
  slide_time = if options.max_speed > 0.0 { @length(options) / options.max_speed } else { 0.0 }
  min(slide_time + options.look_ahead.float_seconds(), for_ever)
}

// Returns all the space that the tag could cover before the horizon, on this route or any other.
pub fn Way.range(self, horizon: F64, options: Options) -> Rect {
  later = @target.position + @target.velocity.scale(horizon)
  size = Orbit(@target, options).bounding_size(@start) + @target.tag_size
  Rect.around(@target.position, size).union(Rect.around(later, size))
}

// Returns the range, with enough to spare that rounding can't put the tag outside it.
pub fn Way.safe_range(self, horizon: F64, options: Options) -> Rect {
  range = @range(horizon, options)
  range.grown_by(rounding_within(range))
}

// Returns when the two tags first overlap, if they do before the horizon. Where both targets stand
// still, there's no horizon, since all that's to come is known.
pub fn Way.first_contact(self, other: Way, horizon: F64, options: Options) -> F64? {
  (mine, theirs) = (@safe_range(horizon, options), other.safe_range(horizon, options))
  if not mine.overlaps(theirs) or @stays_clear_of(other, options) { return none }

  // Still tags that might just touch count as meeting, since their rectangles don't rule it out.
  are_still = @is_still() and other.is_still()
  (until, margin) = if are_still {
    (for_ever, rounding_within(mine.union(theirs)))
  } else {
    (horizon, 0.0)
  }

  @course(until, options).first_contact(other.course(until, options), margin)
}

// Says whether both targets stand still, and their tags never pass over the same ground. A course's
// sums round differently in each frame, but this goes by the rectangles that will be drawn, so it
// stays true for the rest of the slide.
pub fn Way.stays_clear_of(self, other: Way, options: Options) -> Bool {
  if not (@is_still() and other.is_still()) { return false }
  theirs = other.ground(options)
  not @ground(options).any(mine => theirs.any(area => area.overlaps(mine)))
}

// Returns rectangles that cover all that the tag passes over, if its target stands still.
fn Way.ground(self, options: Options) -> List<Rect> {
  var here = @rect()
  if @route.is_paused { return [here] }

  orbit = Orbit(@target, options)
  var areas = List<Rect>(), rest = @route
  loop {
    there = Rect.around(@target.position + orbit.offset(rest.next), @target.tag_size)
    areas.push(here.union(there))
    here = there
    rest = rest.onward() else return areas
  }
}

// Returns a length that's well over any error in a few sums of this area's coordinates.
fn rounding_within(area: Rect) -> F64 {
  1e-12 * max(max(-area.left, area.right), max(-area.top, area.bottom))
}

fn Way.is_still(self) -> Bool { @target.velocity == Point.zero() }

fn Way.course(self, horizon: F64, options: Options) -> Course {
  Course.until(horizon, @route, @start, @target, options)
}
