// Where a tag is expected to be in the near future, and when two tags will touch. Times here are
// in seconds from now.

import vectors { vec2 }
import ../nametags { Options, Target, Obstacle }
import ./geometry { Point, Rect, touch_depth }
import ./orbit { Orbit, Route }

// Courses run on past the look-ahead. Otherwise a collision that had just come into sight could be
// "avoided" by any slide that put it off for an instant.
pub fn horizon_of(options: Options) -> F64 { 2.0 * options.look_ahead.float_seconds() }

// Between `from` and `until`, the tag's center is at `origin + velocity * time`.
pub data Leg { from: F64, until: F64, origin: Point, velocity: Point }

pub fn Leg.at(self, time: F64) -> Point { @origin + @velocity.scale(time) }

pub type Course { size: Point, legs: List<Leg>, bounds: Rect }

pub fn Course.new(size: Point, take legs: List<Leg>) -> Course {
  var bounds = Rect.empty()
  for leg in legs {
    bounds = bounds.union(Rect.around(leg.at(leg.from), size))
    bounds = bounds.union(Rect.around(leg.at(leg.until), size))
  }

  Course { size, legs, bounds }
}

// Returns the course of a tag that slides along a route from `start` while its target flies
// straight.
pub fn Course.along(route: Route, start: Point, target: Target, options: Options) -> Course {
  Course.until(horizon_of(options), route, start, target, options)
}

// The slide begins at the time `from`, and the course says nothing of what comes before.
pub fn Course.until(
  horizon: F64,
  route: Route,
  start: Point,
  target: Target,
  options: Options,
  from: F64 = 0.0,
) -> Course {
  orbit = Orbit(target, options)
  var legs = List<Leg>(), offset = start, time = from, remaining: Route? = route
  while remaining is some(rest) and not route.is_paused and options.max_speed > 0.0 {
    corner = orbit.offset(rest.next)
    length = (corner - offset).length()
    if length > 0.0 {
      slide = (corner - offset).scale(options.max_speed / length)
      until = min(time + length / options.max_speed, horizon)
      origin = target.position + offset - slide.scale(time)
      legs.push(Leg { from: time, until, origin, velocity: target.velocity + slide })
      if until == horizon { return Course(target.tag_size, legs) }
      time = until
    }

    offset = corner
    remaining = rest.onward()
  }

  origin = target.position + offset
  legs.push(Leg { from: time, until: horizon, origin, velocity: target.velocity })
  Course(target.tag_size, legs)
}

// Returns when the two tags first come closer than `margin`, if they do. It solves for that time
// and doesn't sample, so fast tags can't pass through each other unnoticed. A touch doesn't count.
pub fn Course.first_contact(self, other: Course, margin: F64 = 0.0) -> F64? {
  claim if result is some(time) { not time.is_nan() }

  if not @bounds.grown_by(margin).overlaps(other.bounds) { return none }
  reach = (@size + other.size).scale(0.5) + vec2(margin, margin)
  zone = Rect { left: -reach.x, top: -reach.y, right: reach.x, bottom: reach.y }
  depth = min(touch_depth(@size), touch_depth(other.size))

  // The legs are in order of time, so the first contact that's found is the earliest.
  for mine in @legs {
    for theirs in other.legs {
      time = mine.first_within(zone, theirs) else continue
      if mine.first_within(zone.grown_by(-depth), theirs) is not none { return time }
    }
  }

  none
}

// Returns when the tag first comes closer than `margin` to an obstacle, if it does. This goes by
// the obstacle's edges, since the center and size of a vast one are too coarse to give them back.
pub fn Course.first_impact(self, obstacle: Obstacle, margin: F64 = 0.0) -> F64? {
  claim if result is some(time) { not time.is_nan() }

  zone = obstacle.rect.padded_by(@size.scale(0.5) + vec2(margin, margin))
  theirs = Leg {
    from: 0.0,
    until: F64.infinity(),
    origin: Point.zero(),
    velocity: obstacle.velocity,
  }

  for mine in @legs {
    time = mine.first_within(zone, theirs) else continue
    if mine.first_within(zone.grown_by(-touch_depth(@size)), theirs) is not none { return time }
  }

  none
}

// Returns when the center is first inside a zone that moves with the other's, during both legs.
fn Leg.first_within(self, zone: Rect, other: Leg) -> F64? {
  claim if result is some(time) { not time.is_nan() }

  from = max(@from, other.from)
  until = min(@until, other.until)
  if from > until { return none }

  apart = @origin - other.origin
  velocity = @velocity - other.velocity
  (enter_x, leave_x) = try times_within(zone.left, zone.right, apart.x, velocity.x)
  (enter_y, leave_y) = try times_within(zone.top, zone.bottom, apart.y, velocity.y)
  enter = max(enter_x, enter_y)
  leave = min(leave_x, leave_y)
  if enter < leave and enter < until and from < leave { max(enter, from) } else { none }
}

// Returns the times between which `start + speed * time` is over `least` and under `most`.
fn times_within(least: F64, most: F64, start: F64, speed: F64) -> (F64, F64)? {
  if speed == 0.0 {
    return if least < start < most { (-F64.infinity(), F64.infinity()) } else { none }
  }

  low = (least - start) / speed
  high = (most - start) / speed
  if speed > 0.0 { (low, high) } else { (high, low) }
}
