// Looks ahead for each tag in turn, and decides where it should head and whether it has room.

import ../nametags { Options, Target }
import ./course { Course, horizon_of }
import ./geometry { Point, Rect }
import ./orbit { Orbit, Route }
import ./rect_index { RectIndex }
import ./track { Track }

// The courses of the tags that hold space, by their targets' indexes.
pub type Planner { options: Options, courses: List<Course?>, nearby: RectIndex }

// One thing that a tag could do, and what would come of it.
pub data Plan {
  route: Route,
  course: Course,
  // The first more important tag that it would run into.
  contact: Contact?,
}

pub data Contact { time: F64, rival: Int }

fn Plan.clear_time(self) -> F64 { @contact?.time else F64.infinity() }

pub fn Planner.new(take empty: RectIndex, options: Options) -> Planner {
  Planner { options, courses: List.filled(empty.rects.size, none), nearby: empty }
}

// Returns the best plan for a tag, and the tag that it has to yield to, if there is one.
pub fn Planner.plan(self, target: Target, track: Track, now: Duration) -> (Plan, Int?) {
  orbit = Orbit(target, @options)
  neighbors = @nearby.overlapping(@range_of(target, orbit, track.offset))

  // It takes more room to gain a place than to keep one, so that tags don't flicker.
  margin = if track.has_place() { 0.0 } else { @options.spacing }
  var plan = @try_route(target, track.offset, track.route, neighbors, margin)
  if @foresees_contact(plan) and track.is_visible() and track.may_swap(now, @options) {
    best = track.route.alternatives()
      .map(route => @try_route(target, track.offset, route, neighbors, margin))
      .min_by(other => (-other.clear_time(), orbit.length_of(track.offset, other.route)))

    if best is some(other) and @is_worth_swapping(track, plan, other) { plan = other }
  }

  rival = if @must_yield(track, plan) { plan.contact?.rival } else { none }
  (plan, rival)
}

// Records that a tag holds space, which every tag that's planned later has to avoid.
pub fn Planner.reserve(edit self, index: Int, take course: Course) {
  @nearby.put(index, course.bounds)
  @courses[index] = course
}

// A tag that has a place keeps it until there's only just time to fade. Any other needs a clear
// way.
fn Planner.must_yield(self, track: Track, plan: Plan) -> Bool {
  if not @foresees_contact(plan) { return false }
  not track.has_place() or plan.clear_time() <= @options.fade_time.float_seconds()
}

fn Planner.foresees_contact(self, plan: Plan) -> Bool {
  plan.clear_time() <= @options.look_ahead.float_seconds()
}

// A swap that only puts a collision off a little would be a twitch, and would use up the swap that
// might have avoided it.
fn Planner.is_worth_swapping(self, track: Track, current: Plan, other: Plan) -> Bool {
  gain = other.clear_time() - current.clear_time()
  gain > @options.min_swap_time.float_seconds() and not @must_yield(track, other)
}

// Returns all the space that a tag could want before the horizon, whichever route it takes.
fn Planner.range_of(self, target: Target, orbit: Orbit, offset: Point) -> Rect {
  later = target.position + target.velocity.scale(horizon_of(@options))
  size = orbit.bounding_size(offset) + target.tag_size
  Rect.around(target.position, size).union(Rect.around(later, size)).grown_by(@options.spacing)
}

fn Planner.try_route(
  self,
  target: Target,
  offset: Point,
  route: Route,
  neighbors: [Int],
  margin: F64,
) -> Plan {
  course = Course.along(route, offset, target, @options)
  var contact: Contact? = none
  for rival in neighbors {
    theirs = @courses[rival] else continue
    time = course.first_contact(theirs, margin) else continue
    if contact is some(earlier) and earlier.time <= time { continue }
    contact = Contact { time, rival }
  }

  Plan { route, course, contact }
}
