// Looks ahead for each tag in turn, and decides where it should head and whether it has room.
//
// A lesser tag can't make a tag move or fade. But one that has to choose a side anyway takes the
// one that does the least harm to lesser tags.

import ../nametags { Options, Target }
import ./course { Course, horizon_of }
import ./geometry { Point, Rect }
import ./orbit { Orbit, Route, Side }
import ./rect_index { RectIndex }
import ./track { Track }

pub type Planner {
  options: Options,
  view: Rect?,
  priorities: List<Int>,
  // The courses of the tags that hold space, by their targets' indexes.
  courses: List<Course?>,
  // True for a tag that has had its turn and holds space. Any other course is a lesser tag's.
  pub readonly is_reserved: List<Bool>,
  nearby: RectIndex,
}

// One thing that a tag could do, and what would come of it.
pub data Plan {
  route: Route,
  course: Course,
  // The first more important tag that it would run into.
  contact: Contact?,
}

pub data Contact { time: F64, rival: Int }

fn Plan.clear_time(self) -> F64 { @contact?.time else F64.infinity() }

pub fn Planner.new(
  targets: [Target],
  tracks: [Track],
  take empty: RectIndex,
  view: Rect?,
  options: Options,
) -> Planner {
  claim result.is_reserved.size == targets.size and not result.is_reserved.has(true)

  var nearby = empty, courses: List<Course?> = List.filled(targets.size, none)
  for index, track in tracks {
    if not track.has_place() { continue }
    course = Course.along(track.route, track.offset, targets[index], options)
    nearby.put(index, course.bounds)
    courses[index] = course
  }

  priorities = targets.map(target => target.priority)
  Planner {
    options,
    view,
    priorities,
    courses,
    is_reserved: List.filled(targets.size, false),
    nearby,
  }
}

// Forgets a tag's course, as its turn begins.
pub fn Planner.release(edit self, index: Int) { @courses[index] = none }

// Records that a tag holds space, which every tag that's planned later has to avoid.
pub fn Planner.reserve(edit self, index: Int, take course: Course) {
  @nearby.put(index, course.bounds)
  @courses[index] = course
  @is_reserved[index] = true
}

// Returns the best plan for a tag, and the tag that it has to yield to, if there is one.
pub fn Planner.plan(self, target: Target, track: Track, now: Duration) -> (Plan, Int?) {
  claim if result.1 is some(rival) { @is_reserved.get(rival) == some(true) }

  neighbors = @nearby.overlapping(@range_of(target, track.offset))
  plan = if track.is_visible() {
    @plan_slide(target, track, neighbors, now)
  } else {
    @plan_appearance(target, neighbors)
  }

  rival = if @must_yield(track, plan) { plan.contact?.rival } else { none }
  (plan, rival)
}

spec fn Planner.has_reserved_rival(self, plan: Plan) -> Bool {
  if plan.contact is some(contact) { @is_reserved.get(contact.rival) == some(true) } else { true }
}

// A visible tag keeps to its route until it sees a collision or the edge of the view coming.
fn Planner.plan_slide(self, target: Target, track: Track, neighbors: [Int], now: Duration) -> Plan {
  claim @has_reserved_rival(result)

  // It takes more room to gain a place than to keep one, so that tags don't flicker.
  margin = if track.has_place() { 0.0 } else { @options.spacing }
  current = @try_route(target, track.offset, track.route, neighbors, margin)
  is_content = not @foresees_contact(current) and @clipping(target, current.route) == 0
  if is_content or not track.may_swap(now, @options) { return current }

  orbit = Orbit(target, @options)
  var others = track.route.alternatives()
    .map(route => @try_route(target, track.offset, route, neighbors, margin))

  others.retain(other => @is_worth_swapping(target, track, current, other))
  best = others.find_min_by(other => {
    (@drawbacks(target, other, neighbors), orbit.length_of(track.offset, other.route))
  })

  others.swap_remove(best else return current)
}

// A hidden tag can appear on any side.
fn Planner.plan_appearance(self, target: Target, neighbors: [Int]) -> Plan {
  claim @has_reserved_rival(result)

  orbit = Orbit(target, @options)
  var plans = Side.all.map(side => {
    @try_route(target, orbit.offset(side), Route.resting_at(side), neighbors, @options.spacing)
  })

  best = plans.find_min_by(plan => {
    (@drawbacks(target, plan, neighbors), plan.route.goal.steps_from(@options.preferred_side))
  })

  plans.swap_remove(best else panic("there's a plan for each side"))
}

// Returns a key that sorts better plans first. What matters most is to avoid more important tags
// for the look-ahead, then to stay in view, then to spare lesser ones, by priority and then by
// number, and then to stay clear for longer still.
fn Planner.drawbacks(
  self,
  target: Target,
  plan: Plan,
  neighbors: [Int],
) -> (Bool, Int, Int, Int, F64) {
  if @foresees_contact(plan) { return (true, 0, 0, 0, -plan.clear_time()) }

  var top_priority = Int.min_value(), troubled = 0
  for neighbor in neighbors {
    if not @troubles(plan.course, neighbor) { continue }
    top_priority = max(top_priority, @priorities[neighbor])
    troubled += 1
  }

  (false, @clipping(target, plan.route), top_priority, troubled, -plan.clear_time())
}

// Counts the times, of now and the end of the look-ahead, when a tag at the end of this route would
// stick out of the view.
fn Planner.clipping(self, target: Target, route: Route) -> Int {
  view = @view else return 0
  center = target.position + Orbit(target, @options).offset(route.goal)
  [0.0, @options.look_ahead.float_seconds()].count(time => {
    not view.contains(Rect.around(center + target.velocity.scale(time), target.tag_size))
  })
}

fn Planner.troubles(self, course: Course, neighbor: Int) -> Bool {
  theirs = @courses[neighbor] else return false
  time = course.first_contact(theirs, @options.spacing) else return false
  time <= @options.look_ahead.float_seconds()
}

// A tag that has a place keeps it until there's only just time to fade. Any other needs a clear
// way.
fn Planner.must_yield(self, track: Track, plan: Plan) -> Bool {
  if not @foresees_contact(plan) { return false }
  not track.has_place() or plan.clear_time() <= @options.fade_time.float_seconds()
}

fn Planner.foresees_contact(self, plan: Plan) -> Bool {
  plan.clear_time() <= @options.look_ahead.float_seconds()
}

fn Planner.is_worth_swapping(
  self,
  target: Target,
  track: Track,
  current: Plan,
  other: Plan,
) -> Bool {
  if not @foresees_contact(current) {
    is_more_in_view = @clipping(target, other.route) < @clipping(target, current.route)
    return is_more_in_view and not @foresees_contact(other)
  }

  // A swap that only puts a collision off a little would be a twitch, and would use up the swap
  // that might have avoided it.
  gain = other.clear_time() - current.clear_time()
  gain > @options.min_swap_time.float_seconds() and not @must_yield(track, other)
}

// Returns all the space that a tag could want before the horizon, whichever route it takes.
fn Planner.range_of(self, target: Target, offset: Point) -> Rect {
  later = target.position + target.velocity.scale(horizon_of(@options))
  size = Orbit(target, @options).bounding_size(offset) + target.tag_size
  Rect.around(target.position, size).union(Rect.around(later, size)).grown_by(@options.spacing)
}

fn Planner.try_route(
  self,
  target: Target,
  offset: Point,
  route: Route,
  neighbors: [Int],
  margin: F64,
) -> Plan {
  claim @has_reserved_rival(result)

  course = Course.along(route, offset, target, @options)
  var contact: Contact? = none
  for rival in neighbors {
    if not @is_reserved[rival] { continue }
    theirs = @courses[rival] else panic("a tag that's reserved has a course")
    time = course.first_contact(theirs, margin) else continue
    if contact is some(earlier) and earlier.time <= time { continue }
    contact = Contact { time, rival }
  }

  Plan { route, course, contact }
}
