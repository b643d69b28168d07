// Finds what a tag would run into, and when. Times here are in seconds from now.

part of planner

// If something is met by the time `hopeless`, the plan's contact needn't be the first.
fn Planner.try_way(self, way: Way, margin: F64, hopeless: F64 = 0.0) -> Plan {
  claim @is_true(result, margin) and identical(result.way, way) and not result.clear_time().is_nan()

  course = Course.along(way.route, way.start, way.target, @options)
  (sweep, horizon) = (way.sweep(@options, margin), horizon_of(@options))
  var contact: Contact? = none

  // The indexes only say which is first, and the proofs go by the time that's worked out here.
  first_tag = @reserved.first_meeting(sweep, horizon, hopeless, rival => {
    course.first_contact(try @courses[rival], margin)
  })

  if first_tag is some((rival, _))
      and @is_reserved[rival]
      and @courses[rival] is some(theirs)
      and course.first_contact(theirs, margin) is some(time) {
    contact = Contact { time, rival: :tag(rival) }
    if time <= hopeless { return Plan { way, course, contact } }
  }

  if @obstacles.all.is_empty() { return Plan { way, course, contact } }
  first_obstacle = @obstacles.paths.first_meeting(
    sweep,
    contact?.time else horizon,
    hopeless,
    index => course.first_impact(@obstacles.all[index], margin),
  )

  if first_obstacle is some((index, _))
      and course.first_impact(@obstacles.all[index], margin) is some(time)
      and time < (contact?.time else F64.infinity()) {
    contact = Contact { time, rival: :obstacle(index) }
  }

  Plan { way, course, contact }
}

// Says whether a plan has its way's course, and whether its contact is really on that course.
spec fn Planner.is_true(self, plan: Plan, margin: F64) -> Bool {
  identical(plan.course, course_of(plan.way, @options))
    and if plan.contact is some(contact) {
      match contact.rival {
        :tag(index) => @is_reserved.get(index) == some(true)
          and @courses.get(index) is some(some(theirs))
          and identical(plan.course.first_contact(theirs, margin), some(contact.time))
        :obstacle(index) => @obstacles.all.get(index) is some(obstacle)
          and identical(plan.course.first_impact(obstacle, margin), some(contact.time))
      }
    }
}

fn Planner.is_blocked(self, plan: Plan) -> Bool {
  if @foresees_contact(plan) { return true }

  // Most ways needn't be clear for longer than the look-ahead, which the plan has already covered.
  horizon = @time_needed(plan.way)
  if horizon <= @options.look_ahead.float_seconds() and not plan.way.is_still() { return false }
  @blocked_at(plan.way, horizon) is not none
}

// Returns when a tag would first run into a more important one, however long its slide.
fn Planner.blocked_at(self, way: Way, horizon: F64) -> F64? {
  impact = @meets_obstacle_at(way, horizon)
  (_, time) = @reserved.first_meeting(way.sweep(@options), horizon, 0.0, rival => {
    way.first_contact(try @ways[rival], horizon, @options)
  }) else return impact

  min(time, impact else time)
}

fn Planner.meets_obstacle_at(self, way: Way, horizon: F64) -> F64? {
  if @obstacles.all.is_empty() { return none }
  @obstacles.first_impact(way.course(horizon, @options), way.sweep(@options), horizon, 0.0)
}

// Returns how long a way has to be clear for. A way into view needs a look-ahead after its slide.
// A dodge doesn't, or it would displace lesser tags for collisions that may never come.
fn Planner.time_needed(self, way: Way) -> F64 {
  slide_time = way.slide_time(@options)
  look_ahead = @options.look_ahead.float_seconds()
  if way.route.is_cautious or @is_near_edge(way) {
    slide_time + look_ahead
  } else {
    max(slide_time, look_ahead)
  }
}

// Tags slide a little more slowly than is foreseen, so a way that only touches a passer's corner
// may not be clear after all. Says whether it meets anything at the true speed.
fn Planner.is_grazed(self, way: Way, horizon: F64) -> Bool {
  options = Options { ..@options, max_speed: @options.max_speed * cruising_share }
  sweep = way.sweep(options)
  @obstacles.first_impact(way.course(horizon, options), sweep, horizon, 0.0) is not none
    or @placed.any_meeting(sweep, horizon, other => {
      @ways[other] is some(theirs) and way.first_contact(theirs, horizon, options) is not none
    })
}
