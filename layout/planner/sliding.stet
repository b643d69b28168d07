// Decides whether a visible tag keeps to its route, dodges, heads into view or holds.
//
// The look-ahead says when to dodge. It can't say whether a slide leads anywhere, since a slide may
// last longer, so that's judged on the whole way. Otherwise a tag would swing between two others
// that are beyond its look-ahead.

part of planner

// Errands aside, a visible tag keeps to its route until it sees a collision or the
// edge of the view coming, or finds that its slide is blocked.
fn Planner.plan_slide(self, way: Way, track: Track, now: Duration) -> Plan {
  claim @is_true(result, need_to_show(track.has_place(), @options).margin)
    and starts_like(result, way)
  claim if @must_yield(track, result) { identical(result.way, way) }
  claim track.may_swap(now, @options) or result.way.route.goal == way.route.goal

  // It takes more room to gain a place than to keep one, so that tags don't flicker.
  margin = if track.has_place() { 0.0 } else { @options.spacing }
  current = @try_way(way, margin)
  cost = if way.length(@options) > 0.0 { @view_cost(current) } else { @clipping(way) }
  if cost == 0 and not @foresees_contact(current) { return current }

  swap = if not track.may_swap(now, @options) {
    none
  } else if @foresees_contact(current) {
    @plan_dodge(current, track, margin)
  } else {
    @plan_way_in(way, cost, way.route.alternatives(), margin)
      else @plan_way_in(way, cost, @detours(way), margin)
  }

  if not @is_better_paused(swap?.way else way) { return swap else current }

  // A tag that has grown may wait in the gap around its target, but not on top of the target.
  if way.covers_own_target() { return current }

  // A tag that's fading out may have no room to wait, and yet have room to go on.
  paused = @try_way(way.paused(), margin)
  if @must_yield(track, paused) { swap else current } else { paused }
}

// Returns the best way to avoid the collision that the current plan foresees, if any is worth
// taking.
fn Planner.plan_dodge(self, current: Plan, track: Track, margin: F64) -> Plan? {
  claim if result is some(plan) {
    @is_true(plan, margin) and starts_like(plan, current.way) and not @must_yield(track, plan)
  }

  var plans = current.way.route.alternatives()
    .map(route => @try_way(Way { ..current.way, route }, margin, :any_by(@last_moment(track))))

  // A swap that only puts a collision off a little would be a twitch, and would use up the swap
  // that might have avoided it.
  plans.retain(plan => {
    gain = plan.clear_time() - current.clear_time()
    gain > @options.min_swap_time.float_seconds() and not @must_yield(track, plan)
  })

  plans.swap_remove(try @find_best(plans))
}

// Says whether a tag would stay clear for longer if it didn't slide this way, but kept its offset.
fn Planner.is_better_paused(self, way: Way) -> Bool {
  // If there's only a hair left to go, the two times below differ by rounding alone.
  if way.length(@options) <= touch_depth(way.target.tag_size) { return false }
  horizon = @time_needed(way)
  time = @blocked_at(way, horizon) else return false
  time < (@blocked_at(way.paused(), horizon) else F64.infinity())
}
