// Foresees the dodges that other tags will need, so that an errand can leave them free.
//
// A tag dodges as its collision comes within the look-ahead, or else in the first frame after that
// in which it can. Nobody knows yet when that frame will be, so several moments are tried.

part of planner

// The moments are this many steps apart, from the first to the last.
const moment_steps = 8

// With more tags in reach than this that may have to dodge, any way counts as taking their dodges.
// In a zoom out they all may, and working those out would take seconds a frame.
const most_threatened = 4

type Dodges {
  options: Options,
  // Everywhere that the tags that had a place could dodge to, and when.
  reaches: MotionIndex,
  // These are by the targets' indexes.
  standings: List<Standing>,
}

// A tag's place in the order of turns, and how many seconds it is until it may swap sides.
data Standing { turn: Int, swap_wait: F64 }

// A tag that's foreseen to be hit, and the errand that may take its dodges.
data Threat { index: Int, way: Way, time: F64, taker: Move }

// Something that a tag could do, from some moment on.
data Move { way: Way, course: Course, until: F64 }

fn Dodges.new(planner: Planner, tracks: [Track], order: [Int], now: Duration) -> Dodges {
  options = planner.options

  // No tag is reserved yet, so that index is empty, and copying it saves sorting the targets again.
  var reaches = copy planner.reserved
  for index, placed in planner.ways {
    if placed is some(way) { reaches.put(index, way.reach(options)) }
  }

  var standings = List.filled(tracks.size, Standing { turn: 0, swap_wait: 0.0 })
  for turn, index in order {
    standings[index] = Standing { turn, swap_wait: tracks[index].swap_wait(now, options) }
  }

  Dodges { options, reaches, standings }
}

fn Dodges.move_along(self, way: Way, until: F64) -> Move {
  Move { way, course: way.course(until, @options), until }
}

fn Dodges.takes_a_dodge(self, planner: Planner, way: Way) -> Bool {
  @dodges_taken(planner, way, planner.time_needed(way), 0) > 0
}

// Says whether a tag would take fewer dodges from others if it didn't slide this way, but kept its
// offset.
fn Dodges.is_kinder_paused(self, planner: Planner, way: Way) -> Bool {
  horizon = planner.time_needed(way)
  by_holding = @dodges_taken(planner, way.paused(), horizon, Int.max_value())
  @dodges_taken(planner, way, horizon, by_holding) > by_holding
}

// Counts the dodges that a tag on this way would take from others, but stops once that's over
// `most`. More important tags count too, since one of those would dodge into it.
fn Dodges.dodges_taken(self, planner: Planner, way: Way, horizon: F64, most: Int) -> Int {
  // No tag may start to fade for it by the horizon. A dodge that begins by then is for a collision
  // that's up to a look-ahead later.
  protected = @move_along(way, horizon + planner.time_to_fade())
  whole = @move_along(way, protected.until + @options.look_ahead.float_seconds())

  // Nothing can be foreseen of the taker once it has met something. In a zoom out, that's long
  // before everything is in reach.
  known_until = @hit_at(planner, whole, planner.ways.size, way) else whole.until
  var threatened = List<(Int, Move)>()
  is_crowded = @reaches.any_meeting(way.sweep(@options, @options.spacing), known_until, index => {
    theirs = planner.ways[index] else return false
    reach = theirs.reach(@options)
    space = Obstacle { rect: reach.rect, velocity: reach.velocity }
    is_in_reach = whole.course.first_impact(space, @options.spacing) is not none
    if not is_in_reach or theirs.target.id == way.target.id { return false }
    move = @move_along(theirs, whole.until)
    if @hit_at(planner, move, @standings[index].turn, way, sought: :any_at_all) is not none {
      threatened.push((index, move))
    }

    threatened.size > most_threatened
  })

  if is_crowded { return Int.max_value() }
  var taken = 0
  for (index, move) in threatened {
    if taken > most { break }
    time = @hit_at(planner, move, @standings[index].turn, way) else panic("it's threatened")
    taker = if time <= protected.until { whole } else { protected }
    taken += @dodges_lost(planner, Threat { index, way: move.way, time, taker }, most - taken)
  }

  taken
}

// Counts the dodges that would put off a tag's collision, but for the taker. One that only comes
// within `spacing` of that may be passed over for a worse one, so it counts half as much. If the
// tag is left a safe dodge, it won't miss the others.
fn Dodges.dodges_lost(self, planner: Planner, threat: Threat, most: Int) -> Int {
  gain = min(@options.min_swap_time, @options.look_ahead).float_seconds()
  var lost = 0
  for moment in 0..=moment_steps {
    if lost > most { break }
    for dodge in @dodges_at(planner, moment, threat) {
      time = dodge.course.first_contact(threat.taker.course, @options.spacing) else continue
      needed = max(time, threat.time + gain)
      if @hit_at(
        planner,
        dodge,
        @standings[threat.index].turn,
        threat.taker.way,
        sought: :any_by(needed),
      ) is some(hit) and hit <= needed {
        continue
      }

      lost += if dodge.course.first_contact(threat.taker.course) is none { 1 } else { 2 }
    }
  }

  if lost == 0 { return 0 }

  // Its frame will come a little after the first moment, so a dodge has to be safe at the next too.
  is_spared = [0, 1].all(
    moment => @dodges_at(planner, moment, threat)
      .any(dodge => @is_safe(planner, dodge, threat.taker))
  )
  if is_spared { 0 } else { lost }
}

// Says whether a dodge has no drawbacks, so that a tag wouldn't pass it over for one that's hit
// sooner.
fn Dodges.is_safe(self, planner: Planner, dodge: Move, taker: Move) -> Bool {
  dodge.course.first_contact(taker.course, @options.spacing) is none
    and @hit_at(planner, dodge, planner.ways.size, taker.way, @options.spacing, :any_at_all) is none
    and planner.clipping(dodge.way) == 0
    and planner.marks_covered(dodge.way) == 0
}

// Returns all that a tag could do at one of the moments between foreseeing its collision and
// starting to fade. It could hold or go on, and change sides if it's not too soon.
fn Dodges.dodges_at(self, planner: Planner, moment: Int, threat: Threat) -> List<Move> {
  look_ahead = @options.look_ahead.float_seconds()
  first = max(threat.time - look_ahead, 0.0)
  last = max(threat.time - planner.time_to_fade(), first)
  time = first + (last - first) * (F64(moment) / F64(moment_steps))

  (way, until) = (threat.way, threat.time + look_ahead)
  (start, rest) = Orbit(way.target, @options).slide(way.start, way.route, @options.max_speed * time)
  onward = Route { ..rest, is_paused: false }
  var routes: List<Route> = [Route { ..rest, is_paused: true }, onward]
  if time >= @standings[threat.index].swap_wait { routes += onward.alternatives() }
  routes.map(route => Move {
    way: Way { ..way, start, route },
    course: Course.until(until, route, start, way.target, @options, from: time),
    until,
  })
}

// Returns when a move comes within `margin` of an obstacle, or of a tag whose turn is before
// `turn`. The taker doesn't count.
fn Dodges.hit_at(
  self,
  planner: Planner,
  move: Move,
  turn: Int,
  taker: Way,
  margin: F64 = 0.0,
  sought: Sought = :first,
) -> F64? {
  planner.find_hit(
    move.way.sweep(@options, margin),
    move.until,
    planner.placed,
    sought,
    impact_with: obstacle => move.course.first_impact(obstacle, margin),
    contact_with: (index, theirs) => {
      if @standings[index].turn >= turn { return none }
      if theirs.target.id == move.way.target.id or theirs.target.id == taker.target.id {
        return none
      }

      move.course.first_contact(theirs.course(move.until, @options), margin)
    },
  )
}
