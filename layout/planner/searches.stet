// Finds what a tag would run into, and when. Times here are in seconds from now.

part of planner

// Returns the plan to go this way, whose contact is what it would come within `margin` of. It's
// inline so that what's sought, which most callers fix, costs nothing to look up.
inline fn Planner.try_way(self, way: Way, margin: F64 = 0.0, sought: Sought = :first) -> Plan {
  claim @is_true(result, margin) and identical(result.way, way) and not result.clear_time().is_nan()

  course = Course.along(way.route, way.start, way.target, @options)
  (sweep, horizon) = (way.sweep(@options, margin), horizon_of(@options))
  var contact: Contact? = none

  // The indexes only say which is first, and the proofs go by the time that's worked out here.
  first_tag = @reserved.find_meeting(sweep, horizon, sought, rival => {
    course.first_contact(try @courses[rival], margin)
  })

  if first_tag is some((rival, _))
      and @is_reserved[rival]
      and @courses[rival] is some(theirs)
      and course.first_contact(theirs, margin) is some(time) {
    contact = Contact { time, rival: :tag(rival) }
    if time <= sought.deadline() { return Plan { way, course, contact } }
  }

  if @obstacles.all.is_empty() { return Plan { way, course, contact } }
  first_obstacle = @obstacles.paths.find_meeting(
    sweep,
    contact?.time else horizon,
    sought,
    index => course.first_impact(@obstacles.all[index], margin),
  )

  if first_obstacle is some((index, _))
      and course.first_impact(@obstacles.all[index], margin) is some(time)
      and time < (contact?.time else F64.infinity()) {
    contact = Contact { time, rival: :obstacle(index) }
  }

  Plan { way, course, contact }
}

// Says whether a plan has its way's course, and whether its contact is really on that course.
spec fn Planner.is_true(self, plan: Plan, margin: F64) -> Bool {
  identical(plan.course, course_of(plan.way, @options))
    and if plan.contact is some(contact) {
      match contact.rival {
        :tag(index) => @is_reserved.get(index) == some(true)
          and @courses.get(index) is some(some(theirs))
          and identical(plan.course.first_contact(theirs, margin), some(contact.time))
        :obstacle(index) => @obstacles.all.get(index) is some(obstacle)
          and identical(plan.course.first_impact(obstacle, margin), some(contact.time))
      }
    }
}

fn Planner.is_blocked(self, plan: Plan) -> Bool {
  if @foresees_contact(plan) { return true }

  // Most ways needn't be clear for longer than the look-ahead, which the plan has already covered.
  horizon = @time_needed(plan.way)
  if horizon <= @options.look_ahead.float_seconds() and not plan.way.is_still() { return false }
  @blocked_at(plan.way, horizon, :any_at_all) is not none
}

// Returns how long a way has to be clear for. A cautious one needs a look-ahead after its slide.
// A dodge doesn't, or it would displace lesser tags for collisions that may never come.
fn Planner.time_needed(self, way: Way) -> F64 {
  slide_time = way.slide_time(@options)
  look_ahead = @options.look_ahead.float_seconds()
  if way.route.is_cautious or @is_near_edge(way) {
    slide_time + look_ahead
  } else {
    max(slide_time, look_ahead)
  }
}

// Returns when a tag would run into an obstacle or a more important tag, however long its slide.
fn Planner.blocked_at(self, way: Way, horizon: F64, sought: Sought = :first) -> F64? {
  @find_hit_on(way, horizon, @reserved, sought, @options)
}

// Says whether a tag would run into an obstacle or any other tag that has a place, if they all slid
// at this share of the limit.
fn Planner.meets_anything(self, way: Way, horizon: F64, speed_share: F64 = 1.0) -> Bool {
  options = Options { ..@options, max_speed: @options.max_speed * speed_share }
  @find_hit_on(way, horizon, @placed, :any_at_all, options) is not none
}

// Returns when a tag that goes this whole way would run into an obstacle, or another of `tags`.
fn Planner.find_hit_on(
  self,
  way: Way,
  horizon: F64,
  tags: MotionIndex,
  sought: Sought,
  options: Options,
) -> F64? {
  // Most ways are near no obstacle, so the course is only worked out once one is.
  var course: Course? = none
  @find_hit(
    way.sweep(options),
    horizon,
    tags,
    sought,
    impact_with: obstacle => {
      if course is none { course = way.course(horizon, options) }
      (try course).first_impact(obstacle)
    },
    contact_with: (_, theirs) => {
      if theirs.target.id != way.target.id {
        way.first_contact(theirs, horizon, options)
      } else {
        none
      }
    },
  )
}

// Returns when something that keeps within `sweep` would hit an obstacle, or one of `tags`. The two
// functions give the time for each that's near, and a tag comes with its index.
fn Planner.find_hit(
  self,
  sweep: Mover,
  until: F64,
  tags: MotionIndex,
  sought: Sought,
  impact_with: fn(Obstacle) -> F64?,
  contact_with: fn(Int, Way) -> F64?,
) -> F64? {
  impact = @obstacles.find_impact(sweep, until, sought, impact_with)
  if impact is some(time) and time <= sought.deadline() { return time }

  (_, time) = tags.find_meeting(sweep, impact else until, sought, index => {
    contact_with(index, try @ways[index])
  }) else return impact

  min(time, impact else time)
}
