// Picks the best of a tag's plans.

part of planner

// What counts against a plan that's clear for the look-ahead. The less the better, and each field
// matters more than the next.
data Drawbacks {
  view_cost: Int,
  // The priorities of the lesser tags that it runs into, highest first.
  displaced: List<Int>,
  crowding: Crowding,
  marks_covered: Int,
  // This is greater the sooner that it's hit, beyond the look-ahead.
  urgency: F64,
}

Drawbacks is Ordered

// The tags and obstacles that a plan comes within `spacing` of, during the look-ahead. An obstacle
// has the highest priority that there is.
data Crowding { top_priority: Int, count: Int }

Crowding is Ordered

// Returns the index of the best plan. One that's clear for the look-ahead beats any that isn't.
fn Planner.find_best(self, plans: [Plan]) -> Int? {
  if plans.is_empty() { return none }
  var clear = List.filled_by(plans.size, index => index)
  clear.retain(index => not @foresees_contact(plans[index]))
  if not clear.is_empty() {
    return clear.min_by(index => (@drawbacks(plans[index]), plans[index].way.length(@options)))
  }

  // Of plans that only put a collision off, and by as much, the best still spares lesser tags.
  plans.find_min_by(plan => (-plan.clear_time(), @displaced_by(plan), plan.way.length(@options)))
}

fn Planner.drawbacks(self, plan: Plan) -> Drawbacks {
  Drawbacks {
    view_cost: @view_cost(plan),
    displaced: @displaced_by(plan),
    crowding: @crowding(plan),
    marks_covered: @marks_covered(plan.way),
    urgency: -plan.clear_time(),
  }
}

// Returns the priorities of the lesser tags that a plan runs into, during its slide or the
// look-ahead, and before it's hit itself. The highest come first.
fn Planner.displaced_by(self, plan: Plan) -> List<Int> {
  until =
    min(max(plan.way.slide_time(@options), @options.look_ahead.float_seconds()), plan.clear_time())
  var priorities = List<Int>()
  for other in @placed.meeting(plan.way.sweep(@options), until) {
    theirs = @ways[other] else continue
    if @is_reserved[other] { continue }
    if plan.way.course(until, @options).first_contact(theirs.course(until, @options)) is none {
      continue
    }

    priorities.push(theirs.target.priority)
  }

  priorities.sort_with((a, b) => a > b)
  priorities
}

fn Planner.crowding(self, plan: Plan) -> Crowding {
  sweep = plan.way.sweep(@options, @options.spacing)
  look_ahead = @options.look_ahead.float_seconds()
  lesser = @placed.meeting(sweep, look_ahead).filter(other => not @is_reserved[other])
  var top_priority = Int.min_value(), count = 0
  for neighbor in @reserved.meeting(sweep, look_ahead) + lesser {
    theirs = @ways[neighbor] else continue
    course = theirs.course(horizon_of(@options), @options)
    time = plan.course.first_contact(course, @options.spacing) else continue
    if time > look_ahead { continue }
    top_priority = max(top_priority, theirs.target.priority)
    count += 1
  }

  for index in @obstacles.paths.meeting(sweep, look_ahead) {
    time = plan.course.first_impact(@obstacles.all[index], @options.spacing) else continue
    if time > look_ahead { continue }
    top_priority = Int.max_value()
    count += 1
  }

  Crowding { top_priority, count }
}

fn Planner.marks_covered(self, way: Way) -> Int { @marks.covered_by(way, @options) }
