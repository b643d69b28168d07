// Plans errands, which are slides off a marked target or back to the preferred side.
//
// No errand is worth any harm. So a tag that's on one gives way even to lesser tags, and leaves
// every other tag its dodge.

part of planner

// Finds the tags that have to stop on their ways off as the frame begins, or will once those ahead
// of them have. Tags may slide in a row, each in the wake of the next. The one in front can only
// stop if the rest do, and those may be more important, and so have their turns first.
fn Planner.find_stops(self) -> Set<Int> {
  // A tag's followers would run into it if it stopped.
  var blocked = List<Int>(), followers = Map<Int, List<Int>>()
  for index in 0..@ways.size {
    way = @ways[index] else continue
    if not way.route.is_way_off or way.route.is_paused { continue }
    (sweep, horizon) = (way.sweep(@options), @time_needed(way))
    meets_tag = @placed.any_meeting(sweep, horizon, other => {
      other != index
        and @ways[other] is some(theirs)
        and way.first_contact(theirs, horizon, @options) is not none
    })

    if meets_tag or @meets_obstacle_at(way, horizon) is not none {
      blocked.push(index)
      continue
    }

    for other in @placed.meeting(sweep, horizon) {
      theirs = @ways[other] else continue
      if other == index or not theirs.route.is_way_off { continue }
      if way.first_contact(theirs.paused(), horizon, @options) is not none {
        followers.get_or_insert(other, []).push(index)
      }
    }
  }

  // This takes far longer to find out, so it's only asked of a tag that has followers.
  blocked += followers.keys().filter(index => @ways[index] is some(way) and @is_kinder_paused(way))

  var stops = Set<Int>()
  while blocked.pop() is some(index) {
    if stops.has(index) { continue }
    stops.add(index)
    if followers.get(index) is some(behind) { blocked.extend(behind) }
  }

  stops
}

// Returns what a tag does in place of its usual plan, if marked targets call for something else,
// or its way off or back would now do harm.
fn Planner.plan_for_marks(self, usual: Plan, way: Way, track: Track, now: Duration) -> Plan? {
  claim if result is some(plan) {
    track.has_place()
      and @is_true(plan, 0.0)
      and starts_like(plan, way)
      and not @foresees_contact(plan)
      and (track.may_swap(now, @options) or plan.way.route.goal == way.route.goal)
  }

  if not track.has_place() or @must_yield(track, usual) { return none }
  may_swap = track.may_swap(now, @options)

  // A lesser tag may have appeared in the way, or turned into it, and any tag may have come to need
  // it for a dodge. Only the view is worth their harm.
  if way.route.is_way_off and @clipping(usual.way) >= @clipping(way) {
    meeting = @meets_lesser_at(usual.way, @time_needed(usual.way))
    if meeting is not none or @takes_a_dodge(usual.way) {
      if may_swap and @plan_turn(way) is some(turn) { return turn }
      if meeting is none and not @is_kinder_paused(usual.way) { return none }
      return @plan_hold(way, meeting else F64.infinity())
    }
  }

  // A tag that's changing sides anyway has counted the marks already.
  if not may_swap or usual.way.route.goal != way.route.goal { return none }
  covered = @marks.covered_by(way, @options)
  if covered == 0 { return none }
  @plan_way_off(way, covered)
}

// Returns another way for a tag whose way off is blocked. Going back mustn't keep a tag out of the
// view, so one that would otherwise hold goes the long way round if that gets it in.
fn Planner.plan_turn(self, way: Way) -> Plan? {
  claim if result is some(plan) {
    @is_true(plan, 0.0) and starts_like(plan, way) and not @foresees_contact(plan)
  }

  if @plan_way_off(way, Int.max_value()) is some(plan) { return plan }
  if not way.route.is_way_back { return none }
  @plan_way_in(way, @clipping(way), @detours(way), 0.0)
}

// Returns the best way to a side that covers fewer than `limit` marked targets, if any is clear of
// every tag that's showing, and no worse for the view.
fn Planner.plan_way_off(self, way: Way, limit: Int) -> Plan? {
  claim if result is some(plan) {
    @is_true(plan, 0.0) and starts_like(plan, way) and not @foresees_contact(plan)
  }

  clipping = @clipping(way)
  var choices = way.route.alternatives()
    .map(route => Way { ..way, route })
    .filter(other => @clipping(other) <= clipping)
    .map(other => (@marks.covered_by(other, @options), other))

  choices.retain(((covered, _)) => covered < limit)
  choices.sort_by(((covered, other)) => (covered, other.length(@options)))
  for (_, other) in choices {
    if @try_way_off(way, other.route) is some(plan) { return plan }
  }

  none
}

// Returns a way back to the preferred side, if one is clear of every tag that's showing. `usual` is
// the way that the tag would otherwise go.
fn Planner.plan_way_back(self, usual: Way, way: Way) -> Plan? {
  claim if result is some(plan) {
    @is_true(plan, 0.0) and starts_like(plan, way) and not @foresees_contact(plan)
  }

  side = @options.preferred_side
  if usual.route.goal == side or @options.max_speed == 0.0 { return none }

  // The tag would only leave such a side again, and so would never come to rest.
  home = Way.resting_on(side, way.target, @options)
  if @clipping(home) > @clipping(usual) { return none }
  if @marks.covered_by(home, @options) > @marks.covered_by(usual, @options) { return none }

  for route in way.routes_to(side, @options) {
    if @try_way_off(way, Route { ..route, is_way_back: true }) is some(plan) { return plan }
  }

  none
}

// Returns the plan to change to this route, if that's clear of every tag that's showing, and takes
// no dodge from any.
fn Planner.try_way_off(self, way: Way, route: Route) -> Plan? {
  claim if result is some(plan) {
    @is_true(plan, 0.0) and starts_like(plan, way) and not @foresees_contact(plan)
  }

  other = Way { ..way, route: Route { ..route, is_way_in: true, is_way_off: true } }
  plan = @try_way(other, 0.0)
  horizon = @time_needed(other)
  if @is_blocked(plan) or @meets_lesser_at(other, horizon) is not none { return none }
  if @is_grazed(other, horizon) or @takes_a_dodge(other) { none } else { plan }
}

// Tags slide a little more slowly than is foreseen, so a way that only touches a passer's corner
// may not be clear after all. Says whether it meets anything at the true speed.
fn Planner.is_grazed(self, way: Way, horizon: F64) -> Bool {
  options = Options { ..@options, max_speed: @options.max_speed * cruising_share }
  sweep = way.sweep(options)
  @obstacles.first_impact(way.course(horizon, options), sweep, horizon, 0.0) is not none
    or @placed.any_meeting(sweep, horizon, other => {
      @ways[other] is some(theirs) and way.first_contact(theirs, horizon, options) is not none
    })
}

// Returns the plan to hold a tag's offset, if that keeps it clear of lesser tags beyond `time`, and
// puts it in no more important tag's way.
fn Planner.plan_hold(self, way: Way, time: F64) -> Plan? {
  claim if result is some(plan) {
    @is_true(plan, 0.0) and identical(plan.way, way.paused()) and not @foresees_contact(plan)
  }

  horizon = @time_needed(way)
  plan = @try_way(way.paused(), 0.0)
  if way.covers_own_target() or @foresees_contact(plan) { return none }
  if @blocked_at(plan.way, horizon) is not none { return none }
  if @meets_lesser_at(plan.way, horizon) is some(sooner) and sooner <= time { return none }
  plan
}

// Returns when a tag would first run into a lesser one that's showing, however long its slide.
fn Planner.meets_lesser_at(self, way: Way, horizon: F64) -> F64? {
  (_, time) = try @placed.first_meeting(way.sweep(@options), horizon, 0.0, other => {
    if not @is_reserved[other] { @meets_tag_at(way, other, horizon) } else { none }
  })

  time
}

// A tag that holds can count on one that's stopping to do so too. One that slides allows for
// either.
fn Planner.meets_tag_at(self, way: Way, other: Int, horizon: F64) -> F64? {
  theirs = try @ways[other]
  if not @stops.has(other) { return way.first_contact(theirs, horizon, @options) }
  ways: List<Way> = if way.route.is_paused { [theirs.paused()] } else { [theirs.paused(), theirs] }
  ways.filter_map(possible => way.first_contact(possible, horizon, @options)).min()
}
