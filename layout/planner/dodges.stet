// Foresees the dodges that other tags will need, so that an errand can leave them free.
//
// A tag dodges as its collision comes within the look-ahead, or else in the first frame after that
// in which it can. Nobody knows yet when that frame will be, so several moments are tried.

part of planner

// The moments are this many steps apart, from the first to the last.
const moment_steps = 8

// With more tags in reach than this that may have to dodge, any way counts as taking their dodges.
// In a zoom out they all may, and working those out would take seconds a frame.
const most_threatened = 4

// How much harm it does to take one dodge. One that the taker only comes within `spacing` of may
// still be passed over for a worse one.
const harm_of_overlap = 2
const harm_of_near_miss = 1

type Dodges {
  options: Options,
  // Everywhere that the tags that had a place could dodge to, and when.
  reaches: MotionIndex,
  // These are by the targets' indexes.
  standings: List<Standing>,
}

// A tag's place in the order of turns, and how many seconds it is until it may swap sides.
data Standing { turn: Int, swap_wait: F64 }

// A tag that's foreseen to be hit, and the errand that may take its dodges.
data Threat { index: Int, way: Way, time: F64, taker: Move }

// Something that a tag could do, from some moment on.
data Move { way: Way, course: Course, until: F64 }

// The tags that a move has to keep clear of.
type Rivals = every_tag | before_turn(Int)

// What a way would do to other tags' dodges. The score adds up the harm of each that it takes.
type Harm = score(Int) | too_crowded

fn Harm.exceeds(self, limit: Int) -> Bool {
  match self {
    :score(score) => score > limit
    :too_crowded => true
  }
}

fn Dodges.new(planner: Planner, tracks: [Track], order: [Int], now: Duration) -> Dodges {
  options = planner.options

  // No tag is reserved yet, so that index is empty, and copying it saves sorting the targets again.
  var reaches = copy planner.reserved
  for index, placed in planner.ways {
    if placed is some(way) { reaches.put(index, way.reach(options)) }
  }

  var standings = List.filled(tracks.size, Standing { turn: 0, swap_wait: 0.0 })
  for turn, index in order {
    standings[index] = Standing { turn, swap_wait: tracks[index].swap_wait(now, options) }
  }

  Dodges { options, reaches, standings }
}

fn Dodges.move_along(self, way: Way, until: F64) -> Move {
  Move { way, course: way.course(until, @options), until }
}

fn Dodges.takes_a_dodge(self, planner: Planner, way: Way) -> Bool {
  @harm_done(planner, way, planner.time_needed(way), limit: 0).exceeds(0)
}

// Says whether a tag would do less harm to others' dodges if it didn't slide this way, but kept its
// offset.
fn Dodges.is_kinder_paused(self, planner: Planner, way: Way) -> Bool {
  horizon = planner.time_needed(way)
  :score(by_holding) = @harm_done(planner, way.paused(), horizon) else return false
  @harm_done(planner, way, horizon, limit: by_holding).exceeds(by_holding)
}

// Returns the harm that a tag on this way would do to others' dodges, but stops adding once that's
// over any `limit`. More important tags count too, since one of those would dodge into it.
fn Dodges.harm_done(self, planner: Planner, way: Way, horizon: F64, limit: Int? = none) -> Harm {
  // No tag may start to fade for it by the horizon. A dodge that begins by then is for a collision
  // that's up to a look-ahead later.
  protected = @move_along(way, horizon + planner.time_to_fade())
  whole = @move_along(way, protected.until + @options.look_ahead.float_seconds())

  threatened = @find_threatened(planner, whole) else return :too_crowded
  var score = 0
  for (index, move) in threatened {
    if limit is some(most) and score > most { break }
    time = @hit_at(planner, move, @rivals_of(index), way) else panic("it's threatened")
    taker = if time <= protected.until { whole } else { protected }
    threat = Threat { index, way: move.way, time, taker }
    score += @harm_to(planner, threat, limit.map(most => most - score))
  }

  :score(score)
}

// Returns the tags in the taker's reach that may have to dodge, by their indexes, with what they'd
// do otherwise. Returns none if there are too many.
fn Dodges.find_threatened(self, planner: Planner, taker: Move) -> List<(Int, Move)>? {
  // Nothing can be foreseen of the taker once it has met something. In a zoom out, that's long
  // before everything is in reach.
  known_until = @hit_at(planner, taker, :every_tag, taker.way) else taker.until
  sweep = taker.way.sweep(@options, @options.spacing)
  var threatened = List<(Int, Move)>()
  is_crowded = @reaches.any_meeting(sweep, known_until, index => {
    theirs = planner.ways[index] else return false
    reach = theirs.reach(@options)
    space = Obstacle { rect: reach.rect, velocity: reach.velocity }
    is_in_reach = taker.course.first_impact(space, @options.spacing) is not none
    if not is_in_reach or theirs.target.id == taker.way.target.id { return false }
    move = @move_along(theirs, taker.until)
    if @hit_at(planner, move, @rivals_of(index), taker.way, sought: :any_at_all) is not none {
      threatened.push((index, move))
    }

    threatened.size > most_threatened
  })

  if is_crowded { none } else { threatened }
}

// Scores the dodges that would put off a tag's collision, but for the taker. If the tag is left a
// safe dodge, it won't miss the others.
fn Dodges.harm_to(self, planner: Planner, threat: Threat, limit: Int?) -> Int {
  gain = min(@options.min_swap_time, @options.look_ahead).float_seconds()
  rivals = @rivals_of(threat.index)
  var score = 0
  for moment in 0..=moment_steps {
    if limit is some(most) and score > most { break }
    for dodge in @dodges_at(planner, moment, threat) {
      time = dodge.course.first_contact(threat.taker.course, @options.spacing) else continue
      needed = max(time, threat.time + gain)
      hit = @hit_at(planner, dodge, rivals, threat.taker.way, sought: :any_by(needed))
      if hit is some(hit_time) and hit_time <= needed { continue }
      overlaps = dodge.course.first_contact(threat.taker.course) is not none
      score += if overlaps { harm_of_overlap } else { harm_of_near_miss }
    }
  }

  if score == 0 { return 0 }

  // Its frame will come a little after the first moment, so a dodge has to be safe at the next too.
  is_spared = [0, 1].all(moment => {
    @dodges_at(planner, moment, threat).any(dodge => @is_safe(planner, dodge, threat.taker))
  })

  if is_spared { 0 } else { score }
}

// Says whether a dodge has no drawbacks, so that a tag wouldn't pass it over for one that's hit
// sooner.
fn Dodges.is_safe(self, planner: Planner, dodge: Move, taker: Move) -> Bool {
  dodge.course.first_contact(taker.course, @options.spacing) is none
    and @hit_at(planner, dodge, :every_tag, taker.way, @options.spacing, :any_at_all) is none
    and planner.clipping(dodge.way) == 0
    and planner.marks_covered(dodge.way) == 0
}

// Returns all that a tag could do at one of the moments between foreseeing its collision and
// starting to fade. It could hold or go on, and change sides if it's not too soon.
fn Dodges.dodges_at(self, planner: Planner, moment: Int, threat: Threat) -> List<Move> {
  look_ahead = @options.look_ahead.float_seconds()
  first = max(threat.time - look_ahead, 0.0)
  last = max(threat.time - planner.time_to_fade(), first)
  time = first + (last - first) * (F64(moment) / F64(moment_steps))

  (way, until) = (threat.way, threat.time + look_ahead)
  (start, rest) = Orbit(way.target, @options).slide(way.start, way.route, @options.max_speed * time)
  onward = Route { ..rest, is_paused: false }
  var routes: List<Route> = [Route { ..rest, is_paused: true }, onward]
  if time >= @standings[threat.index].swap_wait { routes += onward.alternatives() }
  routes.map(route => Move {
    way: Way { ..way, start, route },
    course: Course.until(until, route, start, way.target, @options, from: time),
    until,
  })
}

// A tag only dodges those whose turns come before its own.
fn Dodges.rivals_of(self, index: Int) -> Rivals { :before_turn(@standings[index].turn) }

// Returns when a move comes within `margin` of an obstacle, or of one of its rivals. The taker
// doesn't count.
fn Dodges.hit_at(
  self,
  planner: Planner,
  move: Move,
  rivals: Rivals,
  taker: Way,
  margin: F64 = 0.0,
  sought: Sought = :first,
) -> F64? {
  planner.find_hit(
    move.way.sweep(@options, margin),
    move.until,
    planner.placed,
    sought,
    impact_with: obstacle => move.course.first_impact(obstacle, margin),
    contact_with: (index, theirs) => {
      if rivals is :before_turn(turn) and @standings[index].turn >= turn { return none }
      if theirs.target.id == move.way.target.id or theirs.target.id == taker.target.id {
        return none
      }

      move.course.first_contact(theirs.course(move.until, @options), margin)
    },
  )
}
