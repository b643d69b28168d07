// Judges ways by whether they end in view, and finds one that does.

part of planner

// A way that's blocked costs more than any that only sticks out of the view.
const blocked_cost = 3

// Returns the best of these routes that's clear, and whose view cost is less than `cost`.
fn Planner.plan_way_in(self, way: Way, cost: Int, routes: [Route], margin: F64) -> Plan? {
  claim if result is some(plan) {
    @is_true(plan, margin) and starts_like(plan, way) and not @foresees_contact(plan)
  }

  // The clipping is quick to find, and the view cost is never less.
  var plans = routes
    .filter(route => @clipping(Way { ..way, route }) < cost)
    .map(route => @try_way(Way { ..way, route: Route { ..route, is_cautious: true } }, margin))

  plans.retain(plan => not @foresees_contact(plan) and @view_cost(plan) < cost)
  plans.swap_remove(try @find_best(plans))
}

// Only the view is a reason to go more than halfway round.
fn Planner.detours(self, way: Way) -> List<Route> {
  if @is_near_edge(way) { way.route.detours() } else { [] }
}

// Says how badly a plan does at getting its tag to a side in view. At 0 it's clear and ends inside.
fn Planner.view_cost(self, plan: Plan) -> Int {
  if @is_blocked(plan) { blocked_cost } else { @clipping(plan.way) }
}

// Says whether the view favors some of a target's sides over others.
fn Planner.is_near_edge(self, way: Way) -> Bool {
  if @view is none { return false }
  clipping = @clipping(way)
  Side.all.any(side => @clipping(Way { ..way, route: Route.resting_at(side) }) != clipping)
}

// Counts the times, of now and the end of the look-ahead, when a tag at the end of this way would
// stick out of the view.
fn Planner.clipping(self, way: Way) -> Int {
  view = @view else return 0
  target = way.target
  center = target.position + Orbit(target, @options).offset(way.route.goal)
  [0.0, @options.look_ahead.float_seconds()].count(time => {
    not view.contains(Rect.around(center + target.velocity.scale(time), target.tag_size))
  })
}
