// Foresees the dodges that other tags will need, so that a way off or back can leave them free.
//
// A tag dodges as its collision comes within the look-ahead, or else in the first frame after that
// in which it can. Nobody knows yet when that frame will be, so several moments are tried.

part of planner

// The moments are this many steps apart, from the first to the last.
const moment_steps = 8

// A tag's place in the order of turns, and how many seconds it is until it may swap sides.
data Standing { turn: Int, swap_wait: F64 }

// A tag that's foreseen to be hit, and the way off or back that may take its dodges.
data Threat { index: Int, way: Way, time: F64, taker: Way }

// Something that a tag could do, from some moment on.
data Move { way: Way, course: Course }

// Says whether a tag would take fewer dodges from others if it didn't slide this way, but kept its
// offset.
fn Planner.is_kinder_paused(self, way: Way) -> Bool {
  horizon = @time_needed(way)
  taken = @dodges_taken(way, horizon)
  taken > 0 and @dodges_taken(way.paused(), horizon) < taken
}

// Counts the dodges that a tag on this way would take from others. More important tags count too,
// since one of those would dodge into it.
fn Planner.dodges_taken(self, taker: Way, horizon: F64) -> Int {
  // A dodge that begins by the horizon is for a collision that's up to a look-ahead later.
  until = horizon + @options.look_ahead.float_seconds()

  // Nothing can be foreseen of the taker once it has met something. In a zoom out, that's long
  // before everything is in reach.
  known_until = @hit_at(@keeping_to(taker, until), until, @ways.size, taker) else until
  @placed.meeting(taker.sweep(@options, @options.spacing), known_until).sum(index => {
    way = @ways[index] else return 0
    if way.target.id == taker.target.id { return 0 }
    time = @hit_at(@keeping_to(way, until), until, @standings[index].turn, taker) else return 0
    @dodges_lost(Threat { index, way, time, taker })
  })
}

fn Planner.keeping_to(self, way: Way, until: F64) -> Move {
  Move { way, course: way.course(until, @options) }
}

// Counts the dodges that would put off a tag's collision, but for the taker. One that only comes
// within `spacing` of that may be passed over for a worse one, so it counts half as much. If the
// tag is left a safe dodge, it won't miss the others.
fn Planner.dodges_lost(self, threat: Threat) -> Int {
  look_ahead = @options.look_ahead.float_seconds()
  until = threat.time + look_ahead
  taken = threat.taker.course(until, @options)

  // Its frame will come a little after the first moment, so a dodge has to be safe at the next too.
  has_safe_dodge = [0, 1].all(moment => {
    @dodges_at(moment, threat, until).any(dodge => @is_safe(dodge, threat.taker, taken, until))
  })

  if has_safe_dodge { return 0 }

  worth_a_swap = threat.time + min(@options.min_swap_time.float_seconds(), look_ahead)
  var lost = 0
  for moment in 0..=moment_steps {
    for dodge in @dodges_at(moment, threat, until) {
      time = dodge.course.first_contact(taken, @options.spacing) else continue
      hit_anyway = @hit_at(dodge, until, @standings[threat.index].turn, threat.taker)
      if (hit_anyway else F64.infinity()) <= max(time, worth_a_swap) { continue }
      lost += if dodge.course.first_contact(taken, 0.0) is none { 1 } else { 2 }
    }
  }

  lost
}

// Says whether a dodge has no drawbacks, so that a tag wouldn't pass it over for one that's hit
// sooner. `taken` is the taker's course.
fn Planner.is_safe(self, dodge: Move, taker: Way, taken: Course, until: F64) -> Bool {
  dodge.course.first_contact(taken, @options.spacing) is none
    and @hit_at(dodge, until, @ways.size, taker, @options.spacing) is none
    and @clipping(dodge.way) == 0
    and @marks.covered_by(dodge.way, @options) == 0
}

// Returns all that a tag could do at one of the moments between foreseeing its collision and
// starting to fade. It could hold or go on, and change sides if it's not too soon.
fn Planner.dodges_at(self, moment: Int, threat: Threat, until: F64) -> List<Move> {
  first = max(threat.time - @options.look_ahead.float_seconds(), 0.0)
  last = max(threat.time - @options.fade_time.float_seconds(), first)
  time = first + (last - first) * (F64(moment) / F64(moment_steps))

  way = threat.way
  (start, rest) = Orbit(way.target, @options).slide(way.start, way.route, @options.max_speed * time)
  onward = Route { ..rest, is_paused: false }
  var routes: List<Route> = [Route { ..rest, is_paused: true }, onward]
  if time >= @standings[threat.index].swap_wait { routes += onward.alternatives() }
  routes.map(route => Move {
    way: Way { ..way, start, route },
    course: Course.until(until, route, start, way.target, @options, from: time),
  })
}

// Returns when a move first comes within `margin` of an obstacle, or of a tag whose turn is before
// `turn`. The taker doesn't count.
fn Planner.hit_at(self, move: Move, until: F64, turn: Int, taker: Way, margin: F64 = 0.0) -> F64? {
  sweep = move.way.sweep(@options, margin)
  impact = @obstacles.first_impact(move.course, sweep, until, margin)
  (_, time) = @placed.first_meeting(sweep, impact else until, 0.0, other => {
    theirs = try @ways[other]
    is_third = theirs.target.id != move.way.target.id and theirs.target.id != taker.target.id
    if not is_third or @standings[other].turn >= turn { return none }
    move.course.first_contact(theirs.course(until, @options), margin)
  }) else return impact

  min(time, impact else time)
}
