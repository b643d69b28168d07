// Picks the best of a tag's plans.

part of planner

// Of plans that only put a collision off, and by as much, the best still spares lesser tags.
fn Planner.find_best(self, plans: [Plan]) -> Int? {
  plans.find_min_by(plan => {
    displaced: List<Int> = if @foresees_contact(plan) { @displaced_by(plan) } else { [] }
    (@drawbacks(plan), displaced, plan.way.length(@options))
  })
}

// Returns a key that sorts better plans first. What matters most is to avoid more important tags
// for the look-ahead, then to get to a side in view, then to spare lesser ones, then to keep its
// distance from everything, then to cover few marked targets, and then to stay clear for longer
// still.
fn Planner.drawbacks(self, plan: Plan) -> (Bool, Int, List<Int>, (Int, Int), Int, F64) {
  if @foresees_contact(plan) { return (true, 0, [], (0, 0), 0, -plan.clear_time()) }
  covered = @marks_covered(plan.way)
  (false, @view_cost(plan), @displaced_by(plan), @crowding(plan), covered, -plan.clear_time())
}

// Returns the priorities of the lesser tags that a plan runs into, during its slide or the
// look-ahead, and before it's hit itself. The highest come first.
fn Planner.displaced_by(self, plan: Plan) -> List<Int> {
  until =
    min(max(plan.way.slide_time(@options), @options.look_ahead.float_seconds()), plan.clear_time())
  var priorities = List<Int>()
  for other in @placed.meeting(plan.way.sweep(@options), until) {
    theirs = @ways[other] else continue
    if @is_reserved[other] { continue }
    if plan.way.course(until, @options).first_contact(theirs.course(until, @options), 0.0) is none {
      continue
    }

    priorities.push(theirs.target.priority)
  }

  priorities.sort_with((a, b) => a > b)
  priorities
}

// Returns the top priority of the tags and obstacles that a plan comes within `spacing` of during
// the look-ahead, and how many there are.
fn Planner.crowding(self, plan: Plan) -> (Int, Int) {
  sweep = plan.way.sweep(@options, @options.spacing)
  look_ahead = @options.look_ahead.float_seconds()
  lesser = @placed.meeting(sweep, look_ahead).filter(other => not @is_reserved[other])
  var top_priority = Int.min_value(), count = 0
  for neighbor in @reserved.meeting(sweep, look_ahead) + lesser {
    theirs = @ways[neighbor] else continue
    course = theirs.course(horizon_of(@options), @options)
    time = plan.course.first_contact(course, @options.spacing) else continue
    if time > look_ahead { continue }
    top_priority = max(top_priority, theirs.target.priority)
    count += 1
  }

  for index in @obstacles.paths.meeting(sweep, look_ahead) {
    time = plan.course.first_impact(@obstacles.all[index], @options.spacing) else continue
    if time > look_ahead { continue }
    top_priority = Int.max_value()
    count += 1
  }

  (top_priority, count)
}

fn Planner.marks_covered(self, way: Way) -> Int { @marks.covered_by(way, @options) }
