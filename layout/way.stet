// The whole of a tag's slide, which may last far longer than the look-ahead. Times here are in
// seconds from now.

import ../nametags { Options, Target }
import ./course { Course }
import ./geometry { Point, Rect, touch_depth }
import ./motion_index { Mover }
import ./orbit { Orbit, Route, Side }

const for_ever = F64.max_value()

pub data Way { target: Target, start: Point, route: Route }

pub fn Way.resting_on(side: Side, target: Target, options: Options) -> Way {
  Way { target, start: Orbit(target, options).offset(side), route: Route.resting_at(side) }
}

pub fn Way.paused(self) -> Way {
  Way { ..self, route: Route { ..@route, is_paused: true, is_cautious: true } }
}

// Returns where the tag is drawn now.
pub fn Way.rect(self) -> Rect { Rect.around(@target.position + @start, @target.tag_size) }

// Says whether the tag is on top of its own target, as it can be after it has grown.
pub fn Way.covers_own_target(self) -> Bool {
  reach = @target.tag_size.scale(0.5)
  @start.x.abs() < reach.x + @target.radius and @start.y.abs() < reach.y + @target.radius
}

// Returns the routes to a side that go at most halfway round from where the tag is.
pub fn Way.routes_to(self, side: Side, options: Options) -> List<Route> {
  to_next = Orbit(@target, options).offset(@route.next) - @start
  is_at_next = to_next.length() <= touch_depth(@target.tag_size)

  // The alternatives count from the next side, so one may go further if the tag isn't there yet.
  @route.alternatives().filter(route => {
    route.goal == side and (is_at_next or route.next.steps_from(side) < Side.all.size / 2)
  })
}

pub fn Way.length(self, options: Options) -> F64 {
  Orbit(@target, options).length_of(@start, @route)
}

pub fn Way.slide_time(self, options: Options) -> F64 {
  if options.max_speed > 0.0 { min(@length(options) / options.max_speed, for_ever) } else { 0.0 }
}

// Returns the space around its target that the tag covers on its way, with a margin.
pub fn Way.sweep(self, options: Options, margin: F64 = 0.0) -> Mover {
  var rect = @rect()
  if not @route.is_paused {
    corners = Orbit(@target, options).bounds_of(@route).moved_by(@target.position)
    rect = rect.union(corners.padded_by(@target.tag_size.scale(0.5)))
  }

  Mover { rect: rect.grown_by(margin), velocity: @target.velocity }
}

// Returns all the space around its target that the tag could cover, on this route or any other.
pub fn Way.reach(self, options: Options) -> Mover {
  size = Orbit(@target, options).bounding_size(@start) + @target.tag_size
  Mover { rect: Rect.around(@target.position, size), velocity: @target.velocity }
}

// Returns where the tag could reach before the horizon, as seen by someone who moves at `drift`.
fn Way.range(self, horizon: F64, drift: Point, options: Options) -> Rect {
  rect = @reach(options).rect
  rect.union(rect.moved_by((@target.velocity - drift).scale(horizon)))
}

// Returns when the two tags first overlap, if they do before the horizon. Where both targets stand
// still, there's no horizon, since all that's to come is known.
pub fn Way.first_contact(self, other: Way, horizon: F64, options: Options) -> F64? {
  drift = @target.velocity
  if not @range(horizon, drift, options).overlaps(other.range(horizon, drift, options)) {
    return none
  }

  // Under a camera that pans, two tags could otherwise set off across each other's ways and turn
  // back, over and over.
  until = if @is_still() and other.is_still() {
    for_ever
  } else if @route.is_errand and @keeps_pace_with(other, options) {
    max(horizon, other.slide_time(options))
  } else {
    horizon
  }

  @course(until, options).first_contact(other.course(until, options))
}

// Says whether the two targets move as one while the other tag slides, but for a hair. Velocities
// that are smoothed, or worked out from positions, are never quite the same.
fn Way.keeps_pace_with(self, other: Way, options: Options) -> Bool {
  parting = (@target.velocity - other.target.velocity).max_abs_component()
  parting * other.slide_time(options) <= touch_depth(@target.tag_size)
}

pub fn Way.is_still(self) -> Bool { @target.velocity == Point.zero() }

pub fn Way.course(self, horizon: F64, options: Options) -> Course {
  Course.until(horizon, @route, @start, @target, options)
}
