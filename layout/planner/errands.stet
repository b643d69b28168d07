// Plans errands, which are slides off a marked target or back to the preferred side.
//
// No errand is worth any harm. So a tag that's on one gives way even to lesser tags, and leaves
// every other tag its dodge.

part of planner

// What a frame needs in order to plan errands.
type Errands {
  dodges: Dodges,
  // The tags that are about to hold or turn on their errands.
  stops: Set<Int>,
}

// Says whether any tag may be on an errand in this frame, or set off on one.
fn is_errand_possible(targets: [Target], tracks: [Track], options: Options) -> Bool {
  options.go_back_after is not none
    or targets.any(target => target.is_marked)
    or tracks.any(track => track.route.is_errand)
}

// This has to be called before any tag has had its turn.
fn Errands.new(planner: Planner, tracks: [Track], order: [Int], now: Duration) -> Errands {
  dodges = Dodges(planner, tracks, order, now)
  stops = planner.find_stops(dodges)
  Errands { dodges, stops }
}

// What has come to be in an errand's way: a lesser tag that it would meet at this time, or a dodge
// that another tag needs.
type Conflict = lesser_tag(F64) | dodge

// Says whether a plan starts where this way does, and truly meets nothing within the look-ahead.
spec fn Planner.is_clear_from(self, way: Way, plan: Plan) -> Bool {
  @is_true(plan, margin: 0.0) and starts_like(plan, way) and not @foresees_contact(plan)
}

// Changes a tag's usual plan, if it has to give way on its errand, or can set off on one. `way` is
// the one that it was on as its turn began.
fn Errands.revise(self, planner: Planner, edit plan: Plan, way: Way, track: Track, now: Duration) {
  claim identical(plan, old plan)
    or (track.has_place()
      and planner.is_clear_from(way, plan)
      and (track.may_swap(now, planner.options) or plan.way.route.goal == way.route.goal))

  if track.has_place() and not planner.must_yield(track, plan) {
    may_swap = track.may_swap(now, planner.options)
    if @conflict_on(planner, plan.way, way) is some(conflict) {
      if @plan_giving_way(planner, conflict, plan.way, way, may_swap) is some(other) {
        plan = other
      }
    } else if may_swap and plan.way.route.goal == way.route.goal {
      // A tag that's changing sides anyway has counted the marks already.
      if @plan_way_off_marks(planner, way) is some(other) { plan = other }
    }
  }

  if track.may_go_back(now, planner.options)
      and @plan_way_back(planner, plan.way, way) is some(back) {
    plan = back
  }
}

// Returns a way to a side that covers fewer marked targets, if the tag has one.
fn Errands.plan_way_off_marks(self, planner: Planner, way: Way) -> Plan? {
  claim if result is some(plan) { planner.is_clear_from(way, plan) }

  covered = planner.marks_covered(way)
  if covered == 0 { none } else { @plan_best_errand(planner, way, covering_under: covered) }
}

// Returns a way back to the preferred side, if one is clear of every tag that's showing. `usual` is
// the way that the tag would otherwise go.
fn Errands.plan_way_back(self, planner: Planner, usual: Way, way: Way) -> Plan? {
  claim if result is some(plan) { planner.is_clear_from(way, plan) }

  side = planner.options.preferred_side
  if usual.route.goal == side or planner.options.max_speed == 0.0 { return none }

  // The tag would only leave such a side again, and so would never come to rest.
  home = Way.resting_on(side, way.target, planner.options)
  if planner.clipping(home) > planner.clipping(usual) { return none }
  if planner.marks_covered(home) > planner.marks_covered(usual) { return none }

  for route in way.routes_to(side, planner.options) {
    if @try_errand(planner, way, Route { ..route, has_headed_back: true }) is some(plan) {
      return plan
    }
  }

  none
}

// Returns the errand that ends on the fewest marked targets, and then the shortest, of those that
// are open and no worse for the view.
fn Errands.plan_best_errand(
  self,
  planner: Planner,
  way: Way,
  covering_under: Int? = none,
) -> Plan? {
  claim if result is some(plan) { planner.is_clear_from(way, plan) }

  clipping = planner.clipping(way)
  var choices = way.route.alternatives()
    .map(route => Way { ..way, route })
    .filter(other => planner.clipping(other) <= clipping)
    .map(other => (planner.marks_covered(other), other))

  if covering_under is some(limit) { choices.retain(((covered, _)) => covered < limit) }
  choices.sort_by(((covered, other)) => (covered, other.length(planner.options)))
  for (_, other) in choices {
    if @try_errand(planner, way, other.route) is some(plan) { return plan }
  }

  none
}

// Returns the plan to take this route as an errand, if it's open. It has to be clear of every tag
// that's showing, and take no dodge from any.
fn Errands.try_errand(self, planner: Planner, way: Way, route: Route) -> Plan? {
  claim if result is some(plan) { planner.is_clear_from(way, plan) }

  other = Way { ..way, route: Route { ..route, is_cautious: true, is_errand: true } }
  plan = planner.try_way(other)
  horizon = planner.time_needed(other)

  // Tags slide a little more slowly than is foreseen, so a way that only touches a passer's corner
  // may not be clear after all. It's tried at the true speed too.
  is_open = not planner.is_blocked(plan)
    and @meets_lesser_at(planner, other, horizon) is none
    and not planner.meets_anything(other, horizon, speed_share: cruising_share)
    and not @dodges.takes_a_dodge(planner, other)

  if is_open { plan } else { none }
}

// Returns what a tag that's on an errand has to give way to, if it would otherwise go the `usual`
// way. A lesser tag may have appeared there, or turned into it, and any tag may have come to need
// it for a dodge. Only the view is worth their harm.
fn Errands.conflict_on(self, planner: Planner, usual: Way, way: Way) -> Conflict? {
  if not way.route.is_errand or planner.clipping(usual) < planner.clipping(way) { return none }
  if @meets_lesser_at(planner, usual, planner.time_needed(usual)) is some(time) {
    return :lesser_tag(time)
  }

  if @dodges.takes_a_dodge(planner, usual) { :dodge } else { none }
}

// Returns the plan to turn, or else to hold, if either is better than going the `usual` way.
fn Errands.plan_giving_way(
  self,
  planner: Planner,
  conflict: Conflict,
  usual: Way,
  way: Way,
  may_swap: Bool,
) -> Plan? {
  claim if result is some(plan) {
    planner.is_clear_from(way, plan) and (may_swap or plan.way.route.goal == way.route.goal)
  }

  if may_swap and @plan_turn(planner, way) is some(turn) { return turn }
  match conflict {
    :lesser_tag(time) => @plan_hold(planner, way, clear_beyond: time)
    :dodge if @dodges.is_kinder_paused(planner, usual) =>
      @plan_hold(planner, way, clear_beyond: F64.infinity())
    :dodge => none
  }
}

// Returns another way for a tag whose errand is blocked. Going back mustn't keep a tag out of the
// view, so one that would otherwise hold goes the long way round if that gets it in.
fn Errands.plan_turn(self, planner: Planner, way: Way) -> Plan? {
  claim if result is some(plan) { planner.is_clear_from(way, plan) }

  if @plan_best_errand(planner, way) is some(plan) { return plan }
  if not way.route.has_headed_back { return none }
  planner.plan_way_in(way, planner.clipping(way), planner.detours(way), margin: 0.0)
}

// Returns the plan to hold a tag's offset, if that keeps it clear of lesser tags beyond this time,
// and puts it in no more important tag's way.
fn Errands.plan_hold(self, planner: Planner, way: Way, clear_beyond: F64) -> Plan? {
  claim if result is some(plan) {
    planner.is_clear_from(way, plan) and identical(plan.way, way.paused())
  }

  horizon = planner.time_needed(way)
  plan = planner.try_way(way.paused())
  if way.covers_own_target() or planner.foresees_contact(plan) { return none }
  if planner.blocked_at(plan.way, horizon, :any_at_all) is not none { return none }
  if @meets_lesser_at(planner, plan.way, horizon) is some(sooner) and sooner <= clear_beyond {
    return none
  }

  plan
}

// Returns when a tag would first run into a lesser one that's showing, however long its slide.
fn Errands.meets_lesser_at(self, planner: Planner, way: Way, horizon: F64) -> F64? {
  sweep = way.sweep(planner.options)
  (_, time) = try planner.placed.find_meeting(sweep, horizon, :first, other => {
    if not planner.is_reserved[other] { @meets_tag_at(planner, way, other, horizon) } else { none }
  })

  time
}

// A tag that holds can count on one that's stopping to do so too. One that slides allows for
// either.
fn Errands.meets_tag_at(self, planner: Planner, way: Way, other: Int, horizon: F64) -> F64? {
  theirs = try planner.ways[other]
  if not @stops.has(other) { return way.first_contact(theirs, horizon, planner.options) }
  ways: List<Way> = if way.route.is_paused { [theirs.paused()] } else { [theirs.paused(), theirs] }
  ways.filter_map(possible => way.first_contact(possible, horizon, planner.options)).min()
}

// Finds the tags that have to stop on their errands as the frame begins, or will once those ahead
// of them have. Tags may slide in a row, each in the wake of the next. The one in front can only
// stop if the rest do, and those may be more important, and so have their turns first.
fn Planner.find_stops(self, dodges: Dodges) -> Set<Int> {
  // A tag's followers would run into it if it stopped.
  var blocked = List<Int>(), followers = Map<Int, List<Int>>()
  for index in 0..@ways.size {
    way = @ways[index] else continue
    if not way.route.is_errand or way.route.is_paused { continue }
    horizon = @time_needed(way)
    if @meets_anything(way, horizon) {
      blocked.push(index)
      continue
    }

    for other in @placed.meeting(way.sweep(@options), horizon) {
      theirs = @ways[other] else continue
      if other == index or not theirs.route.is_errand { continue }
      if way.first_contact(theirs.paused(), horizon, @options) is not none {
        followers.get_or_insert(other, []).push(index)
      }
    }
  }

  // This takes far longer to find out, so it's only asked of a tag that has followers.
  blocked += followers.keys()
    .filter(index => @ways[index] is some(way) and dodges.is_kinder_paused(self, way))

  var stops = Set<Int>()
  while blocked.pop() is some(index) {
    if stops.has(index) { continue }
    stops.add(index)
    if followers.get(index) is some(behind) { blocked.extend(behind) }
  }

  stops
}
