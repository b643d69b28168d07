// Plans errands, which are slides off a marked target or back to the preferred side.
//
// No errand is worth any harm. So a tag that's on one gives way even to lesser tags, and leaves
// every other tag its dodge.

part of planner

// What has come to be in an errand's way: a lesser tag that it would meet at this time, or a dodge
// that another tag needs.
type Conflict = lesser_tag(F64) | dodge

// Returns a tag's usual plan, unless it has to give way on its errand, or can set off on one. `way`
// is the one that it was on as its turn began.
fn Planner.with_errands(self, take usual: Plan, way: Way, track: Track, now: Duration) -> Plan {
  claim identical(result, usual)
    or (track.has_place()
      and @is_true(result, 0.0)
      and starts_like(result, way)
      and not @foresees_contact(result)
      and (track.may_swap(now, @options) or result.way.route.goal == way.route.goal))

  var plan = usual
  if track.has_place() and not @must_yield(track, plan) {
    may_swap = track.may_swap(now, @options)
    if @conflict_on(plan.way, way) is some(conflict) {
      if @plan_giving_way(conflict, plan.way, way, may_swap) is some(other) { plan = other }
    } else if may_swap and plan.way.route.goal == way.route.goal {
      // A tag that's changing sides anyway has counted the marks already.
      if @plan_way_off_marks(way) is some(other) { plan = other }
    }
  }

  if track.may_go_back(now, @options) and @plan_way_back(plan.way, way) is some(back) {
    return back
  }

  plan
}

// Returns a way to a side that covers fewer marked targets, if the tag has one.
fn Planner.plan_way_off_marks(self, way: Way) -> Plan? {
  claim if result is some(plan) {
    @is_true(plan, 0.0) and starts_like(plan, way) and not @foresees_contact(plan)
  }

  covered = @marks.covered_by(way, @options)
  if covered == 0 { none } else { @plan_best_errand(way, covering_under: covered) }
}

// Returns a way back to the preferred side, if one is clear of every tag that's showing. `usual` is
// the way that the tag would otherwise go.
fn Planner.plan_way_back(self, usual: Way, way: Way) -> Plan? {
  claim if result is some(plan) {
    @is_true(plan, 0.0) and starts_like(plan, way) and not @foresees_contact(plan)
  }

  side = @options.preferred_side
  if usual.route.goal == side or @options.max_speed == 0.0 { return none }

  // The tag would only leave such a side again, and so would never come to rest.
  home = Way.resting_on(side, way.target, @options)
  if @clipping(home) > @clipping(usual) { return none }
  if @marks.covered_by(home, @options) > @marks.covered_by(usual, @options) { return none }

  for route in way.routes_to(side, @options) {
    if @try_errand(way, Route { ..route, has_headed_back: true }) is some(plan) { return plan }
  }

  none
}

// Returns the errand that ends on the fewest marked targets, and then the shortest, of those that
// are open and no worse for the view.
fn Planner.plan_best_errand(self, way: Way, covering_under: Int? = none) -> Plan? {
  claim if result is some(plan) {
    @is_true(plan, 0.0) and starts_like(plan, way) and not @foresees_contact(plan)
  }

  clipping = @clipping(way)
  var choices = way.route.alternatives()
    .map(route => Way { ..way, route })
    .filter(other => @clipping(other) <= clipping)
    .map(other => (@marks.covered_by(other, @options), other))

  if covering_under is some(limit) { choices.retain(((covered, _)) => covered < limit) }
  choices.sort_by(((covered, other)) => (covered, other.length(@options)))
  for (_, other) in choices {
    if @try_errand(way, other.route) is some(plan) { return plan }
  }

  none
}

// Returns the plan to take this route as an errand, if it's open. It has to be clear of every tag
// that's showing, and take no dodge from any.
fn Planner.try_errand(self, way: Way, route: Route) -> Plan? {
  claim if result is some(plan) {
    @is_true(plan, 0.0) and starts_like(plan, way) and not @foresees_contact(plan)
  }

  other = Way { ..way, route: Route { ..route, is_cautious: true, is_errand: true } }
  plan = @try_way(other, 0.0)
  horizon = @time_needed(other)
  if @is_blocked(plan) or @meets_lesser_at(other, horizon) is not none { return none }
  if @is_grazed(other, horizon) or @takes_a_dodge(other) { none } else { plan }
}

// Tags slide a little more slowly than is foreseen, so a way that only touches a passer's corner
// may not be clear after all. Says whether it meets anything at the true speed.
fn Planner.is_grazed(self, way: Way, horizon: F64) -> Bool {
  options = Options { ..@options, max_speed: @options.max_speed * cruising_share }
  sweep = way.sweep(options)
  @obstacles.first_impact(way.course(horizon, options), sweep, horizon, 0.0) is not none
    or @placed.any_meeting(sweep, horizon, other => {
      @ways[other] is some(theirs) and way.first_contact(theirs, horizon, options) is not none
    })
}

// Returns what a tag that's on an errand has to give way to, if it would otherwise go the `usual`
// way. A lesser tag may have appeared there, or turned into it, and any tag may have come to need
// it for a dodge. Only the view is worth their harm.
fn Planner.conflict_on(self, usual: Way, way: Way) -> Conflict? {
  if not way.route.is_errand or @clipping(usual) < @clipping(way) { return none }
  if @meets_lesser_at(usual, @time_needed(usual)) is some(time) { return :lesser_tag(time) }
  if @takes_a_dodge(usual) { :dodge } else { none }
}

// Returns the plan to turn, or else to hold, if either is better than going the `usual` way.
fn Planner.plan_giving_way(
  self,
  conflict: Conflict,
  usual: Way,
  way: Way,
  may_swap: Bool,
) -> Plan? {
  claim if result is some(plan) {
    @is_true(plan, 0.0)
      and starts_like(plan, way)
      and not @foresees_contact(plan)
      and (may_swap or plan.way.route.goal == way.route.goal)
  }

  if may_swap and @plan_turn(way) is some(turn) { return turn }
  match conflict {
    :lesser_tag(time) => @plan_hold(way, clear_beyond: time)
    :dodge if @is_kinder_paused(usual) => @plan_hold(way, clear_beyond: F64.infinity())
    :dodge => none
  }
}

// Returns another way for a tag whose errand is blocked. Going back mustn't keep a tag out of the
// view, so one that would otherwise hold goes the long way round if that gets it in.
fn Planner.plan_turn(self, way: Way) -> Plan? {
  claim if result is some(plan) {
    @is_true(plan, 0.0) and starts_like(plan, way) and not @foresees_contact(plan)
  }

  if @plan_best_errand(way) is some(plan) { return plan }
  if not way.route.has_headed_back { return none }
  @plan_way_in(way, @clipping(way), @detours(way), 0.0)
}

// Returns the plan to hold a tag's offset, if that keeps it clear of lesser tags beyond this time,
// and puts it in no more important tag's way.
fn Planner.plan_hold(self, way: Way, clear_beyond: F64) -> Plan? {
  claim if result is some(plan) {
    @is_true(plan, 0.0) and identical(plan.way, way.paused()) and not @foresees_contact(plan)
  }

  horizon = @time_needed(way)
  plan = @try_way(way.paused(), 0.0)
  if way.covers_own_target() or @foresees_contact(plan) { return none }
  if @blocked_at(plan.way, horizon) is not none { return none }
  if @meets_lesser_at(plan.way, horizon) is some(sooner) and sooner <= clear_beyond { return none }
  plan
}

// Returns when a tag would first run into a lesser one that's showing, however long its slide.
fn Planner.meets_lesser_at(self, way: Way, horizon: F64) -> F64? {
  (_, time) = try @placed.first_meeting(way.sweep(@options), horizon, 0.0, other => {
    if not @is_reserved[other] { @meets_tag_at(way, other, horizon) } else { none }
  })

  time
}

// A tag that holds can count on one that's stopping to do so too. One that slides allows for
// either.
fn Planner.meets_tag_at(self, way: Way, other: Int, horizon: F64) -> F64? {
  theirs = try @ways[other]
  if not @stops.has(other) { return way.first_contact(theirs, horizon, @options) }
  ways: List<Way> = if way.route.is_paused { [theirs.paused()] } else { [theirs.paused(), theirs] }
  ways.filter_map(possible => way.first_contact(possible, horizon, @options)).min()
}

// Finds the tags that have to stop on their errands as the frame begins, or will once those ahead
// of them have. Tags may slide in a row, each in the wake of the next. The one in front can only
// stop if the rest do, and those may be more important, and so have their turns first.
fn Planner.find_stops(self) -> Set<Int> {
  // A tag's followers would run into it if it stopped.
  var blocked = List<Int>(), followers = Map<Int, List<Int>>()
  for index in 0..@ways.size {
    way = @ways[index] else continue
    if not way.route.is_errand or way.route.is_paused { continue }
    (sweep, horizon) = (way.sweep(@options), @time_needed(way))
    meets_tag = @placed.any_meeting(sweep, horizon, other => {
      other != index
        and @ways[other] is some(theirs)
        and way.first_contact(theirs, horizon, @options) is not none
    })

    if meets_tag or @meets_obstacle_at(way, horizon) is not none {
      blocked.push(index)
      continue
    }

    for other in @placed.meeting(sweep, horizon) {
      theirs = @ways[other] else continue
      if other == index or not theirs.route.is_errand { continue }
      if way.first_contact(theirs.paused(), horizon, @options) is not none {
        followers.get_or_insert(other, []).push(index)
      }
    }
  }

  // This takes far longer to find out, so it's only asked of a tag that has followers.
  blocked += followers.keys().filter(index => @ways[index] is some(way) and @is_kinder_paused(way))

  var stops = Set<Int>()
  while blocked.pop() is some(index) {
    if stops.has(index) { continue }
    stops.add(index)
    if followers.get(index) is some(behind) { blocked.extend(behind) }
  }

  stops
}
