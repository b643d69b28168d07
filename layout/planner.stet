// Looks ahead for each tag in turn, and decides where it should head and whether it has room.
//
// A tag never moves or fades to avoid a lesser one. But one that has to choose a side anyway takes
// the one that does the least harm to lesser tags. And neither getting off a marked target nor
// going back to the preferred side is worth any harm, so a tag that's doing either does give way to
// them, and leaves every other tag its dodge.
//
// An obstacle counts as a more important tag throughout.
//
// The look-ahead says when to dodge. It can't say whether a slide leads anywhere, since a slide may
// last longer, so that's judged on the whole way. Otherwise a tag would swing between two others
// that are beyond its look-ahead.

part dodges

import ../nametags { Options, Target, Obstacle }
import ./course { Course, horizon_of }
import ./geometry { Rect, core_of, touch_depth }
import ./marks { Marks }
import ./motion_index { MotionIndex, Mover }
import ./obstacles { Obstacles }
import ./orbit { Orbit, Route, Side }
import ./rect_index { RectIndex }
import ./room { Need, need_to_show, way_ahead, course_of, runs_into, blocks }
import ./track { Track, cruising_share }
import ./way { Way }

// A way that's blocked costs more than any that only sticks out of the view.
const blocked_cost = 3

pub type Planner {
  pub readonly options: Options,
  view: Rect?,
  pub readonly obstacles: Obstacles,
  marks: Marks,
  // True if a tag may be on a way off, or take one. A way back counts as one.
  minds_lesser: Bool,
  // The whole ways of the tags that hold space, by their targets' indexes.
  ways: List<Way?>,
  // True for one that has had its turn. Any other way is a lesser tag's.
  pub readonly is_reserved: List<Bool>,
  // The courses of the reserved tags.
  pub readonly courses: List<Course?>,
  // Where the reserved tags are going. They keep apart, so only a few are near any place.
  reserved: MotionIndex,
  // Where the tags that had a place were going, as the frame began. If `minds_lesser` is true, it's
  // kept up with the slides that they choose. Any number may be in one spot, so this is only
  // searched in full for a tag that has room.
  placed: MotionIndex,
  // Everywhere that they could dodge to, and when. These are empty unless `minds_lesser` is true.
  reaches: MotionIndex,
  standings: List<Standing>,
  // The tags that are about to hold or turn on their ways off.
  stops: Set<Int> = Set(),
}

// One thing that a tag could do, and what would come of it.
pub data Plan {
  way: Way,
  course: Course,
  // The first more important tag that it would run into.
  contact: Contact?,
}

pub data Contact { time: F64, rival: Rival }

// Something that a tag has to keep clear of, by its index.
pub type Rival = tag(Int) | obstacle(Int)

fn Plan.clear_time(self) -> F64 { @contact?.time else F64.infinity() }

pub fn Planner.new(
  targets: [Target],
  tracks: [Track],
  order: [Int],
  now: Duration,
  view: Rect?,
  obstacles: [Obstacle],
  options: Options,
) -> Planner {
  claim identical(result.options, options) and identical(result.obstacles.all, obstacles)
  claim result.courses.size == targets.size
  claim result.is_reserved.size == targets.size and not result.is_reserved.has(true)

  points =
    targets.map(target => Mover { rect: Rect.at(target.position), velocity: target.velocity })

  empty = MotionIndex(points, horizon_of(options))
  var placed = copy empty, ways: List<Way?> = List.filled(targets.size, none)
  minds_lesser = options.go_back_after is not none
    or targets.any(target => target.is_marked)
    or tracks.any(track => track.route.is_way_off)
  var reaches = if minds_lesser { copy empty } else { MotionIndex([], 0.0) }
  for index, track in tracks {
    // A tag that's no longer wanted is about to give up its place.
    if not track.has_place() or not targets[index].is_wanted { continue }
    way = Way { target: targets[index], start: track.offset, route: track.route }
    placed.put(index, way.sweep(options))
    if minds_lesser { reaches.put(index, way.reach(options)) }
    ways[index] = way
  }

  var standings =
    List.filled(if minds_lesser { targets.size } else { 0 }, Standing { turn: 0, swap_wait: 0.0 })
  for turn, index in order[..standings.size] {
    standings[index] = Standing { turn, swap_wait: tracks[index].swap_wait(now, options) }
  }

  var planner = Planner {
    options,
    view,
    obstacles: Obstacles(obstacles, horizon_of(options)),
    marks: Marks(targets),
    minds_lesser,
    ways,
    is_reserved: List.filled(targets.size, false),
    courses: List.filled(targets.size, none),
    reserved: empty,
    placed,
    reaches,
    standings,
  }

  if minds_lesser { planner.stops = planner.find_stops() }
  planner
}

// Finds the tags that have to stop on their ways off as the frame begins, or will once those ahead
// of them have. Tags may slide in a row, each in the wake of the next. The one in front can only
// stop if the rest do, and those may be more important, and so have their turns first.
fn Planner.find_stops(self) -> Set<Int> {
  // A tag's followers would run into it if it stopped.
  var blocked = List<Int>(), followers = Map<Int, List<Int>>()
  for index in 0..@ways.size {
    way = @ways[index] else continue
    if not way.route.is_way_off or way.route.is_paused { continue }
    (sweep, horizon) = (way.sweep(@options), @time_needed(way))
    meets_tag = @placed.any_meeting(sweep, horizon, other => {
      other != index
        and @ways[other] is some(theirs)
        and way.first_contact(theirs, horizon, @options) is not none
    })

    if meets_tag or @meets_obstacle_at(way, horizon) is not none {
      blocked.push(index)
      continue
    }

    for other in @placed.meeting(sweep, horizon) {
      theirs = @ways[other] else continue
      if other == index or not theirs.route.is_way_off { continue }
      if way.first_contact(theirs.paused(), horizon, @options) is not none {
        followers.get_or_insert(other, []).push(index)
      }
    }
  }

  // This takes far longer to find out, so it's only asked of a tag that has followers.
  blocked += followers.keys().filter(index => @ways[index] is some(way) and @is_kinder_paused(way))

  var stops = Set<Int>()
  while blocked.pop() is some(index) {
    if stops.has(index) { continue }
    stops.add(index)
    if followers.get(index) is some(behind) { blocked.extend(behind) }
  }

  stops
}

// Forgets a tag's way, as its turn begins.
pub fn Planner.release(edit self, index: Int) { @ways[index] = none }

// Records that a tag holds space, which every tag that's planned later has to avoid.
pub fn Planner.reserve(edit self, index: Int, take plan: Plan) {
  sweep = plan.way.sweep(@options)
  @reserved.put(index, sweep)
  if @minds_lesser and plan.way.length(@options) > 0.0 { @placed.put(index, sweep) }
  @ways[index] = plan.way
  @courses[index] = take plan.course
  @is_reserved[index] = true
}

// Returns the best plan for a tag, and what it has to yield to, if anything.
// `taken` has the rectangles of the tags that are reserved.
pub fn Planner.plan(
  self,
  target: Target,
  track: Track,
  taken: RectIndex,
  now: Duration,
) -> (Plan, Rival?) {
  claim if result.1 is some(rival) { @is_there(rival, taken) }

  claim identical(result.0.course, course_of(result.0.way, @options))
  claim identical(result.0.way.target, target)
  claim identical(
    result.0.way.start,
    if track.is_visible() {
      track.offset
    } else {
      Orbit(target, @options).offset(result.0.way.route.goal)
    },
  )
  claim if track.is_visible() and result.1 is some(rival) {
    @obstructs(rival, way_ahead(target, track), need_to_show(track.has_place(), @options), taken)
  }

  claim if not track.is_visible() {
    if result.1 is none { @is_free(result.0.way, taken) } else { @is_shut_out(target, taken) }
  }

  claim if track.is_visible() and not track.may_swap(now, @options) {
    result.0.way.route.goal == track.route.goal
  }

  way = Way { target, start: track.offset, route: Route { ..track.route, is_paused: false } }
  var plan = if track.is_visible() {
    @plan_slide(way, track, now)
  } else {
    @plan_appearance(target, taken)
  }

  if @minds_lesser {
    if @plan_for_marks(plan, way, track, now) is some(other) { plan = other }
    if track.may_go_back(now, @options) and @plan_way_back(plan.way, way) is some(back) {
      plan = back
    }
  }

  rival = if @must_yield(track, plan) { plan.contact?.rival } else { none }
  (plan, rival)
}

// Returns something that overlaps this rectangle now, if anything does.
pub fn Planner.rival_over(self, rect: Rect, taken: RectIndex) -> Rival? {
  claim match result {
    some(:tag(index)) => taken.rects.get(index) is some(some(other)) and other.overlaps(rect)
    some(:obstacle(index)) => @obstacles.all.get(index) is some(other) and other.rect.overlaps(rect)
    none => is_vacant(rect, taken, @obstacles.all)
  }

  if @obstacles.find_over(rect) is some(index) { return :obstacle(index) }
  :tag(try taken.overlapping(rect).first())
}

pub spec fn is_vacant(rect: Rect, taken: RectIndex, obstacles: [Obstacle]) -> Bool {
  (every held in taken.rects { not (held is some(other) and other.overlaps(rect)) })
    and every obstacle in obstacles { not obstacle.rect.overlaps(rect) }
}

// Says whether a rival is one of the obstacles, or a tag that holds space.
pub spec fn Planner.is_there(self, rival: Rival, taken: RectIndex) -> Bool {
  match rival {
    :tag(index) => @is_reserved.get(index) == some(true) or taken.rects.get(index) is some(some(_))
    :obstacle(index) => 0 <= index < @obstacles.all.size
  }
}

// Says whether an obstacle, or a tag that has had its turn, overlaps this way's start or takes the
// room that it needs.
pub spec fn Planner.obstructs(self, rival: Rival, way: Way, need: Need, taken: RectIndex) -> Bool {
  match rival {
    :tag(index) => (taken.rects.get(index) is some(some(rect)) and rect.overlaps(way.rect()))
      or (@is_reserved.get(index) == some(true)
        and @courses.get(index) is some(some(theirs))
        and runs_into(way, theirs, need, @options))
    :obstacle(index) =>
      @obstacles.all.get(index) is some(obstacle) and blocks(obstacle, way, need, @options)
  }
}

// Says whether every side of a target has something in the way.
pub spec fn Planner.is_shut_out(self, target: Target, taken: RectIndex) -> Bool {
  every side: Side {
    any rival: Rival {
      @obstructs(
        rival,
        Way.resting_on(side, target, @options),
        need_to_show(false, @options),
        taken,
      )
    }
  }
}

spec fn Planner.is_free(self, way: Way, taken: RectIndex) -> Bool {
  is_vacant(core_of(way.rect()), taken, @obstacles.all)
}

// Says whether a plan has its way's course, and whether its contact is really on that course.
spec fn Planner.is_true(self, plan: Plan, margin: F64) -> Bool {
  identical(plan.course, course_of(plan.way, @options))
    and if plan.contact is some(contact) {
      match contact.rival {
        :tag(index) => @is_reserved.get(index) == some(true)
          and @courses.get(index) is some(some(theirs))
          and identical(plan.course.first_contact(theirs, margin), some(contact.time))
        :obstacle(index) => @obstacles.all.get(index) is some(obstacle)
          and identical(plan.course.first_impact(obstacle, margin), some(contact.time))
      }
    }
}

// Says whether a plan is for the same tag as this way, and starts from the same place.
spec fn starts_like(plan: Plan, way: Way) -> Bool {
  identical(plan.way.target, way.target) and identical(plan.way.start, way.start)
}

// Marks and going back aside, a visible tag keeps to its route until it sees a collision or the
// edge of the view coming, or finds that its slide is blocked.
fn Planner.plan_slide(self, way: Way, track: Track, now: Duration) -> Plan {
  claim @is_true(result, need_to_show(track.has_place(), @options).margin)
    and starts_like(result, way)
  claim if @must_yield(track, result) { identical(result.way, way) }
  claim track.may_swap(now, @options) or result.way.route.goal == way.route.goal

  // It takes more room to gain a place than to keep one, so that tags don't flicker.
  margin = if track.has_place() { 0.0 } else { @options.spacing }
  current = @try_way(way, margin)
  cost = if way.length(@options) > 0.0 { @view_cost(current) } else { @clipping(way) }
  if cost == 0 and not @foresees_contact(current) { return current }

  swap = if not track.may_swap(now, @options) {
    none
  } else if @foresees_contact(current) {
    @plan_dodge(current, track, margin)
  } else {
    @plan_way_in(way, cost, way.route.alternatives(), margin)
      else @plan_way_in(way, cost, @detours(way), margin)
  }

  if not @is_better_paused(swap?.way else way) { return swap else current }

  // A tag that has grown may wait in the gap around its target, but not on top of the target.
  if way.covers_own_target() { return current }

  // A tag that's fading out may have no room to wait, and yet have room to go on.
  paused = @try_way(way.paused(), margin)
  if @must_yield(track, paused) { swap else current } else { paused }
}

// Returns the best way to avoid the collision that the current plan foresees, if any is worth
// taking.
fn Planner.plan_dodge(self, current: Plan, track: Track, margin: F64) -> Plan? {
  claim if result is some(plan) {
    @is_true(plan, margin) and starts_like(plan, current.way) and not @must_yield(track, plan)
  }

  var plans = current.way.route.alternatives()
    .map(route => @try_way(Way { ..current.way, route }, margin, @last_moment(track)))

  // A swap that only puts a collision off a little would be a twitch, and would use up the swap
  // that might have avoided it.
  plans.retain(plan => {
    gain = plan.clear_time() - current.clear_time()
    gain > @options.min_swap_time.float_seconds() and not @must_yield(track, plan)
  })

  plans.swap_remove(try @find_best(plans))
}

// Returns the best of these routes that's clear, and whose view cost is less than `cost`.
fn Planner.plan_way_in(self, way: Way, cost: Int, routes: [Route], margin: F64) -> Plan? {
  claim if result is some(plan) {
    @is_true(plan, margin) and starts_like(plan, way) and not @foresees_contact(plan)
  }

  // The clipping is quick to find, and the view cost is never less.
  var plans = routes
    .filter(route => @clipping(Way { ..way, route }) < cost)
    .map(route => @try_way(Way { ..way, route: Route { ..route, is_way_in: true } }, margin))

  plans.retain(plan => not @foresees_contact(plan) and @view_cost(plan) < cost)
  plans.swap_remove(try @find_best(plans))
}

// Returns what a tag does in place of its usual plan, if marked targets call for something else,
// or its way off or back would now do harm.
fn Planner.plan_for_marks(self, usual: Plan, way: Way, track: Track, now: Duration) -> Plan? {
  claim if result is some(plan) {
    track.has_place()
      and @is_true(plan, 0.0)
      and starts_like(plan, way)
      and not @foresees_contact(plan)
      and (track.may_swap(now, @options) or plan.way.route.goal == way.route.goal)
  }

  if not track.has_place() or @must_yield(track, usual) { return none }
  may_swap = track.may_swap(now, @options)

  // A lesser tag may have appeared in the way, or turned into it, and any tag may have come to need
  // it for a dodge. Only the view is worth their harm.
  if way.route.is_way_off and @clipping(usual.way) >= @clipping(way) {
    meeting = @meets_lesser_at(usual.way, @time_needed(usual.way))
    if meeting is not none or @takes_a_dodge(usual.way) {
      if may_swap and @plan_turn(way) is some(turn) { return turn }
      if meeting is none and not @is_kinder_paused(usual.way) { return none }
      return @plan_hold(way, meeting else F64.infinity())
    }
  }

  // A tag that's changing sides anyway has counted the marks already.
  if not may_swap or usual.way.route.goal != way.route.goal { return none }
  covered = @marks.covered_by(way, @options)
  if covered == 0 { return none }
  @plan_way_off(way, covered)
}

// Returns another way for a tag whose way off is blocked. Going back mustn't keep a tag out of the
// view, so one that would otherwise hold goes the long way round if that gets it in.
fn Planner.plan_turn(self, way: Way) -> Plan? {
  claim if result is some(plan) {
    @is_true(plan, 0.0) and starts_like(plan, way) and not @foresees_contact(plan)
  }

  if @plan_way_off(way, Int.max_value()) is some(plan) { return plan }
  if not way.route.is_way_back { return none }
  @plan_way_in(way, @clipping(way), @detours(way), 0.0)
}

// Returns the best way to a side that covers fewer than `limit` marked targets, if any is clear of
// every tag that's showing, and no worse for the view.
fn Planner.plan_way_off(self, way: Way, limit: Int) -> Plan? {
  claim if result is some(plan) {
    @is_true(plan, 0.0) and starts_like(plan, way) and not @foresees_contact(plan)
  }

  clipping = @clipping(way)
  var choices = way.route.alternatives()
    .map(route => Way { ..way, route })
    .filter(other => @clipping(other) <= clipping)
    .map(other => (@marks.covered_by(other, @options), other))

  choices.retain(((covered, _)) => covered < limit)
  choices.sort_by(((covered, other)) => (covered, other.length(@options)))
  for (_, other) in choices {
    if @try_way_off(way, other.route) is some(plan) { return plan }
  }

  none
}

// Returns a way back to the preferred side, if one is clear of every tag that's showing. `usual` is
// the way that the tag would otherwise go.
fn Planner.plan_way_back(self, usual: Way, way: Way) -> Plan? {
  claim if result is some(plan) {
    @is_true(plan, 0.0) and starts_like(plan, way) and not @foresees_contact(plan)
  }

  side = @options.preferred_side
  if usual.route.goal == side or @options.max_speed == 0.0 { return none }

  // The tag would only leave such a side again, and so would never come to rest.
  home = Way.resting_on(side, way.target, @options)
  if @clipping(home) > @clipping(usual) { return none }
  if @marks.covered_by(home, @options) > @marks.covered_by(usual, @options) { return none }

  for route in way.routes_to(side, @options) {
    if @try_way_off(way, Route { ..route, is_way_back: true }) is some(plan) { return plan }
  }

  none
}

// Returns the plan to change to this route, if that's clear of every tag that's showing, and takes
// no dodge from any.
fn Planner.try_way_off(self, way: Way, route: Route) -> Plan? {
  claim if result is some(plan) {
    @is_true(plan, 0.0) and starts_like(plan, way) and not @foresees_contact(plan)
  }

  other = Way { ..way, route: Route { ..route, is_way_in: true, is_way_off: true } }
  plan = @try_way(other, 0.0)
  horizon = @time_needed(other)
  if @is_blocked(plan) or @meets_lesser_at(other, horizon) is not none { return none }
  if @is_grazed(other, horizon) or @takes_a_dodge(other) { none } else { plan }
}

// Tags slide a little more slowly than is foreseen, so a way that only touches a passer's corner
// may not be clear after all. Says whether it meets anything at the true speed.
fn Planner.is_grazed(self, way: Way, horizon: F64) -> Bool {
  options = Options { ..@options, max_speed: @options.max_speed * cruising_share }
  sweep = way.sweep(options)
  @obstacles.first_impact(way.course(horizon, options), sweep, horizon, 0.0) is not none
    or @placed.any_meeting(sweep, horizon, other => {
      @ways[other] is some(theirs) and way.first_contact(theirs, horizon, options) is not none
    })
}

// Returns the plan to hold a tag's offset, if that keeps it clear of lesser tags beyond `time`, and
// puts it in no more important tag's way.
fn Planner.plan_hold(self, way: Way, time: F64) -> Plan? {
  claim if result is some(plan) {
    @is_true(plan, 0.0) and identical(plan.way, way.paused()) and not @foresees_contact(plan)
  }

  horizon = @time_needed(way)
  plan = @try_way(way.paused(), 0.0)
  if way.covers_own_target() or @foresees_contact(plan) { return none }
  if @blocked_at(plan.way, horizon) is not none { return none }
  if @meets_lesser_at(plan.way, horizon) is some(sooner) and sooner <= time { return none }
  plan
}

// Returns when a tag would first run into a lesser one that's showing, however long its slide.
fn Planner.meets_lesser_at(self, way: Way, horizon: F64) -> F64? {
  (_, time) = try @placed.first_meeting(way.sweep(@options), horizon, 0.0, other => {
    if not @is_reserved[other] { @meets_tag_at(way, other, horizon) } else { none }
  })

  time
}

// A tag that holds can count on one that's stopping to do so too. One that slides allows for
// either.
fn Planner.meets_tag_at(self, way: Way, other: Int, horizon: F64) -> F64? {
  theirs = try @ways[other]
  if not @stops.has(other) { return way.first_contact(theirs, horizon, @options) }
  ways: List<Way> = if way.route.is_paused { [theirs.paused()] } else { [theirs.paused(), theirs] }
  ways.filter_map(possible => way.first_contact(possible, horizon, @options)).min()
}

// Only the view is a reason to go more than halfway round.
fn Planner.detours(self, way: Way) -> List<Route> {
  if @is_near_edge(way) { way.route.detours() } else { [] }
}

// Of plans that only put a collision off, and by as much, the best still spares lesser tags.
fn Planner.find_best(self, plans: [Plan]) -> Int? {
  plans.find_min_by(plan => {
    displaced: List<Int> = if @foresees_contact(plan) { @displaced_by(plan) } else { [] }
    (@drawbacks(plan), displaced, plan.way.length(@options))
  })
}

// Says whether a tag would stay clear for longer if it didn't slide this way, but kept its offset.
fn Planner.is_better_paused(self, way: Way) -> Bool {
  // If there's only a hair left to go, the two times below differ by rounding alone.
  if way.length(@options) <= touch_depth(way.target.tag_size) { return false }
  horizon = @time_needed(way)
  time = @blocked_at(way, horizon) else return false
  time < (@blocked_at(way.paused(), horizon) else F64.infinity())
}

spec fn Planner.is_appearance(self, plan: Plan, target: Target, taken: RectIndex) -> Bool {
  identical(plan.way, Way.resting_on(plan.way.route.goal, target, @options))
    and identical(plan.course, course_of(plan.way, @options))
    and not plan.clear_time().is_nan()
    and if @foresees_contact(plan) and plan.contact is some(contact) {
      @obstructs(contact.rival, plan.way, need_to_show(false, @options), taken)
    }
}

// A hidden tag can appear on any side.
fn Planner.plan_appearance(self, target: Target, taken: RectIndex) -> Plan {
  claim @is_appearance(result, target, taken)
  claim if @foresees_contact(result) {
    @is_shut_out(target, taken)
  } else {
    @is_free(result.way, taken)
  }

  look_ahead = @options.look_ahead.float_seconds()
  var plans = Side.all.map(side => {
    @try_way(Way.resting_on(side, target, @options), @options.spacing, look_ahead)
  })

  loop {
    invariant plans.size == Side.all.size and every place, plan in plans {
      Int(plan.way.route.goal) == place and @is_appearance(plan, target, taken)
    }

    clear = Side.all.filter(side => not @foresees_contact(plans[Int(side)]))
    if clear.is_empty() {
      prove every side: Side {
        plans[Int(side)].contact is some(contact)
          and @obstructs(
            contact.rival,
            Way.resting_on(side, target, @options),
            need_to_show(false, @options),
            taken,
          )
      }

      latest = plans.find_max_by(
        plan => (plan.clear_time(), -plan.way.route.goal.steps_from(@options.preferred_side))
      ) else panic("there's a plan for each side")
      return plans.swap_remove(latest)
    }

    choice = clear.find_min_by(
      side => (@drawbacks(plans[Int(side)]), side.steps_from(@options.preferred_side))
    ) else panic("a side is clear")
    best = Int(clear[choice])

    // Far from the origin, rounding can make more than a touch of what the forecast took for one.
    // Another side may still be free.
    core = core_of(plans[best].way.rect())
    rival = @rival_over(core, taken) else return plans.swap_remove(best)
    plans[best].contact = Contact { time: 0.0, rival }
  }
}

// Returns a key that sorts better plans first. What matters most is to avoid more important tags
// for the look-ahead, then to get to a side in view, then to spare lesser ones, then to keep its
// distance from everything, then to cover few marked targets, and then to stay clear for longer
// still.
fn Planner.drawbacks(self, plan: Plan) -> (Bool, Int, List<Int>, (Int, Int), Int, F64) {
  if @foresees_contact(plan) { return (true, 0, [], (0, 0), 0, -plan.clear_time()) }
  covered = @marks.covered_by(plan.way, @options)
  (false, @view_cost(plan), @displaced_by(plan), @crowding(plan), covered, -plan.clear_time())
}

// Returns the priorities of the lesser tags that a plan runs into, during its slide or the
// look-ahead, and before it's hit itself. The highest come first.
fn Planner.displaced_by(self, plan: Plan) -> List<Int> {
  until =
    min(max(plan.way.slide_time(@options), @options.look_ahead.float_seconds()), plan.clear_time())
  var priorities = List<Int>()
  for other in @placed.meeting(plan.way.sweep(@options), until) {
    theirs = @ways[other] else continue
    if @is_reserved[other] { continue }
    if plan.way.course(until, @options).first_contact(theirs.course(until, @options), 0.0) is none {
      continue
    }

    priorities.push(theirs.target.priority)
  }

  priorities.sort_with((a, b) => a > b)
  priorities
}

// Returns the top priority of the tags and obstacles that a plan comes within `spacing` of during
// the look-ahead, and how many there are.
fn Planner.crowding(self, plan: Plan) -> (Int, Int) {
  sweep = plan.way.sweep(@options, @options.spacing)
  look_ahead = @options.look_ahead.float_seconds()
  lesser = @placed.meeting(sweep, look_ahead).filter(other => not @is_reserved[other])
  var top_priority = Int.min_value(), count = 0
  for neighbor in @reserved.meeting(sweep, look_ahead) + lesser {
    theirs = @ways[neighbor] else continue
    course = theirs.course(horizon_of(@options), @options)
    time = plan.course.first_contact(course, @options.spacing) else continue
    if time > look_ahead { continue }
    top_priority = max(top_priority, theirs.target.priority)
    count += 1
  }

  for index in @obstacles.paths.meeting(sweep, look_ahead) {
    time = plan.course.first_impact(@obstacles.all[index], @options.spacing) else continue
    if time > look_ahead { continue }
    top_priority = Int.max_value()
    count += 1
  }

  (top_priority, count)
}

// Says how badly a plan does at getting its tag to a side in view. At 0 it's clear and ends inside.
fn Planner.view_cost(self, plan: Plan) -> Int {
  if @is_blocked(plan) { blocked_cost } else { @clipping(plan.way) }
}

fn Planner.is_blocked(self, plan: Plan) -> Bool {
  if @foresees_contact(plan) { return true }

  // Most ways needn't be clear for longer than the look-ahead, which the plan has already covered.
  horizon = @time_needed(plan.way)
  if horizon <= @options.look_ahead.float_seconds() and not plan.way.is_still() { return false }
  @blocked_at(plan.way, horizon) is not none
}

// Returns when a tag would first run into a more important one, however long its slide.
fn Planner.blocked_at(self, way: Way, horizon: F64) -> F64? {
  impact = @meets_obstacle_at(way, horizon)
  (_, time) = @reserved.first_meeting(way.sweep(@options), horizon, 0.0, rival => {
    way.first_contact(try @ways[rival], horizon, @options)
  }) else return impact

  min(time, impact else time)
}

fn Planner.meets_obstacle_at(self, way: Way, horizon: F64) -> F64? {
  if @obstacles.all.is_empty() { return none }
  @obstacles.first_impact(way.course(horizon, @options), way.sweep(@options), horizon, 0.0)
}

// Returns how long a way has to be clear for. A way into view needs a look-ahead after its slide.
// A dodge doesn't, or it would displace lesser tags for collisions that may never come.
fn Planner.time_needed(self, way: Way) -> F64 {
  slide_time = way.slide_time(@options)
  look_ahead = @options.look_ahead.float_seconds()
  if way.route.is_way_in or @is_near_edge(way) {
    slide_time + look_ahead
  } else {
    max(slide_time, look_ahead)
  }
}

// Says whether the view favors some of a target's sides over others.
fn Planner.is_near_edge(self, way: Way) -> Bool {
  if @view is none { return false }
  clipping = @clipping(way)
  Side.all.any(side => @clipping(Way { ..way, route: Route.resting_at(side) }) != clipping)
}

// Counts the times, of now and the end of the look-ahead, when a tag at the end of this way would
// stick out of the view.
fn Planner.clipping(self, way: Way) -> Int {
  view = @view else return 0
  target = way.target
  center = target.position + Orbit(target, @options).offset(way.route.goal)
  [0.0, @options.look_ahead.float_seconds()].count(time => {
    not view.contains(Rect.around(center + target.velocity.scale(time), target.tag_size))
  })
}

fn Planner.must_yield(self, track: Track, plan: Plan) -> Bool {
  plan.clear_time() <= @last_moment(track)
}

// A tag that has a place keeps it until there's only just time to fade. Any other needs a clear
// way.
fn Planner.last_moment(self, track: Track) -> F64 {
  if track.has_place() { @time_to_fade() } else { @options.look_ahead.float_seconds() }
}

fn Planner.time_to_fade(self) -> F64 {
  min(@options.look_ahead.float_seconds(), @options.fade_time.float_seconds())
}

fn Planner.foresees_contact(self, plan: Plan) -> Bool {
  plan.clear_time() <= @options.look_ahead.float_seconds()
}

// If something is met by the time `hopeless`, the plan's contact needn't be the first.
fn Planner.try_way(self, way: Way, margin: F64, hopeless: F64 = 0.0) -> Plan {
  claim @is_true(result, margin) and identical(result.way, way) and not result.clear_time().is_nan()

  course = Course.along(way.route, way.start, way.target, @options)
  (sweep, horizon) = (way.sweep(@options, margin), horizon_of(@options))
  var contact: Contact? = none

  // The indexes only say which is first, and the proofs go by the time that's worked out here.
  first_tag = @reserved.first_meeting(sweep, horizon, hopeless, rival => {
    course.first_contact(try @courses[rival], margin)
  })

  if first_tag is some((rival, _))
      and @is_reserved[rival]
      and @courses[rival] is some(theirs)
      and course.first_contact(theirs, margin) is some(time) {
    contact = Contact { time, rival: :tag(rival) }
    if time <= hopeless { return Plan { way, course, contact } }
  }

  if @obstacles.all.is_empty() { return Plan { way, course, contact } }
  first_obstacle = @obstacles.paths.first_meeting(
    sweep,
    contact?.time else horizon,
    hopeless,
    index => course.first_impact(@obstacles.all[index], margin),
  )

  if first_obstacle is some((index, _))
      and course.first_impact(@obstacles.all[index], margin) is some(time)
      and time < (contact?.time else F64.infinity()) {
    contact = Contact { time, rival: :obstacle(index) }
  }

  Plan { way, course, contact }
}
