// Looks ahead for each tag in turn, and decides where it should head and whether it has room.
//
// A tag never moves or fades to avoid a lesser one, unless it's on an errand. But one that has to
// choose a side anyway takes the one that does the least harm to lesser tags.
//
// An obstacle counts as a more important tag throughout.

part planner/appearing, planner/sliding, planner/view, planner/ranking, planner/searches
part planner/errands, planner/dodges

import ../nametags { Options, Target, Obstacle }
import ./course { Course, horizon_of }
import ./geometry { Rect, core_of, touch_depth }
import ./marks { Marks }
import ./motion_index { MotionIndex, Mover, Sought }
import ./obstacles { Obstacles }
import ./orbit { Orbit, Route, Side }
import ./rect_index { RectIndex }
import ./room { Need, need_to_show, way_ahead, course_of, runs_into, blocks }
import ./track { Track, cruising_share }
import ./way { Way }

pub type Planner {
  pub readonly options: Options,
  view: Rect?,
  pub readonly obstacles: Obstacles,
  marks: Marks,
  // The whole ways of the tags that hold space, by their targets' indexes.
  ways: List<Way?>,
  // True for one that has had its turn. Any other way is a lesser tag's.
  pub readonly is_reserved: List<Bool>,
  // The courses of the reserved tags.
  pub readonly courses: List<Course?>,
  // Where the reserved tags are going. They keep apart, so only a few are near any place.
  reserved: MotionIndex,
  // Where the tags that had a place were going, as the frame began. Any number may be in one spot,
  // so this is only searched in full for a tag that has room.
  placed: MotionIndex,
  // This is none if no tag can be on an errand in this frame, which saves the work of looking.
  errands: Errands? = none,
}

// One thing that a tag could do, and what would come of it.
pub data Plan {
  way: Way,
  course: Course,
  // The first more important tag that it would run into.
  contact: Contact?,
}

pub data Contact { time: F64, rival: Rival }

// Something that a tag has to keep clear of, by its index.
pub type Rival = tag(Int) | obstacle(Int)

fn Plan.clear_time(self) -> F64 { @contact?.time else F64.infinity() }

pub fn Planner.new(
  targets: [Target],
  tracks: [Track],
  order: [Int],
  now: Duration,
  view: Rect?,
  obstacles: [Obstacle],
  options: Options,
) -> Planner {
  claim identical(result.options, options) and identical(result.obstacles.all, obstacles)
  claim result.courses.size == targets.size
  claim result.is_reserved.size == targets.size and not result.is_reserved.has(true)

  points =
    targets.map(target => Mover { rect: Rect.at(target.position), velocity: target.velocity })

  empty = MotionIndex(points, horizon_of(options))
  var placed = copy empty, ways: List<Way?> = List.filled(targets.size, none)
  for index, track in tracks {
    // A tag that's no longer wanted is about to give up its place.
    if not track.has_place() or not targets[index].is_wanted { continue }
    way = Way { target: targets[index], start: track.offset, route: track.route }
    placed.put(index, way.sweep(options))
    ways[index] = way
  }

  var planner = Planner {
    options,
    view,
    obstacles: Obstacles(obstacles, horizon_of(options)),
    marks: Marks(targets),
    ways,
    is_reserved: List.filled(targets.size, false),
    courses: List.filled(targets.size, none),
    reserved: empty,
    placed,
  }

  if is_errand_possible(targets, tracks, options) {
    planner.errands = Errands(planner, tracks, order, now)
  }

  planner
}

// Forgets a tag's way, as its turn begins.
pub fn Planner.release(edit self, index: Int) { @ways[index] = none }

// Records that a tag holds space, which every tag that's planned later has to avoid.
pub fn Planner.reserve(edit self, index: Int, take plan: Plan) {
  sweep = plan.way.sweep(@options)
  @reserved.put(index, sweep)

  // Only errands look in `placed` for a tag that has had its turn, and may have a new slide.
  if @errands is not none and plan.way.length(@options) > 0.0 { @placed.put(index, sweep) }
  @ways[index] = plan.way
  @courses[index] = take plan.course
  @is_reserved[index] = true
}

// Returns the best plan for a tag, and what it has to yield to, if anything.
// `taken` has the rectangles of the tags that are reserved.
pub fn Planner.plan(
  self,
  target: Target,
  track: Track,
  taken: RectIndex,
  now: Duration,
) -> (Plan, Rival?) {
  claim if result.1 is some(rival) { @is_there(rival, taken) }

  claim identical(result.0.course, course_of(result.0.way, @options))
  claim identical(result.0.way.target, target)
  claim identical(
    result.0.way.start,
    if track.is_visible() {
      track.offset
    } else {
      Orbit(target, @options).offset(result.0.way.route.goal)
    },
  )
  claim if track.is_visible() and result.1 is some(rival) {
    @obstructs(rival, way_ahead(target, track), need_to_show(track.has_place(), @options), taken)
  }

  claim if not track.is_visible() {
    if result.1 is none { @is_free(result.0.way, taken) } else { @is_shut_out(target, taken) }
  }

  claim if track.is_visible() and not track.may_swap(now, @options) {
    result.0.way.route.goal == track.route.goal
  }

  way = Way { target, start: track.offset, route: Route { ..track.route, is_paused: false } }
  var plan = if track.is_visible() {
    @plan_slide(way, track, now)
  } else {
    @plan_appearance(target, taken)
  }

  if @errands is some(errands) { errands.revise(self, edit plan, way, track, now) }
  rival = if @must_yield(track, plan) { plan.contact?.rival } else { none }
  (plan, rival)
}

// Returns something that overlaps this rectangle now, if anything does.
pub fn Planner.rival_over(self, rect: Rect, taken: RectIndex) -> Rival? {
  claim match result {
    some(:tag(index)) => taken.rects.get(index) is some(some(other)) and other.overlaps(rect)
    some(:obstacle(index)) => @obstacles.all.get(index) is some(other) and other.rect.overlaps(rect)
    none => is_vacant(rect, taken, @obstacles.all)
  }

  if @obstacles.find_over(rect) is some(index) { return :obstacle(index) }
  :tag(try taken.overlapping(rect).first())
}

pub spec fn is_vacant(rect: Rect, taken: RectIndex, obstacles: [Obstacle]) -> Bool {
  (every held in taken.rects { not (held is some(other) and other.overlaps(rect)) })
    and every obstacle in obstacles { not obstacle.rect.overlaps(rect) }
}

// Says whether a rival is one of the obstacles, or a tag that holds space.
pub spec fn Planner.is_there(self, rival: Rival, taken: RectIndex) -> Bool {
  match rival {
    :tag(index) => @is_reserved.get(index) == some(true) or taken.rects.get(index) is some(some(_))
    :obstacle(index) => 0 <= index < @obstacles.all.size
  }
}

// Says whether an obstacle, or a tag that has had its turn, overlaps this way's start or takes the
// room that it needs.
pub spec fn Planner.obstructs(self, rival: Rival, way: Way, need: Need, taken: RectIndex) -> Bool {
  match rival {
    :tag(index) => (taken.rects.get(index) is some(some(rect)) and rect.overlaps(way.rect()))
      or (@is_reserved.get(index) == some(true)
        and @courses.get(index) is some(some(theirs))
        and runs_into(way, theirs, need, @options))
    :obstacle(index) =>
      @obstacles.all.get(index) is some(obstacle) and blocks(obstacle, way, need, @options)
  }
}

// Says whether every side of a target has something in the way.
pub spec fn Planner.is_shut_out(self, target: Target, taken: RectIndex) -> Bool {
  every side: Side {
    any rival: Rival {
      @obstructs(
        rival,
        Way.resting_on(side, target, @options),
        need_to_show(false, @options),
        taken,
      )
    }
  }
}

// Says whether a plan is for the same tag as this way, and starts from the same place.
spec fn starts_like(plan: Plan, way: Way) -> Bool {
  identical(plan.way.target, way.target) and identical(plan.way.start, way.start)
}

fn Planner.must_yield(self, track: Track, plan: Plan) -> Bool {
  plan.clear_time() <= @last_moment(track)
}

// A tag that has a place keeps it until there's only just time to fade. Any other needs a clear
// way.
fn Planner.last_moment(self, track: Track) -> F64 {
  if track.has_place() { @time_to_fade() } else { @options.look_ahead.float_seconds() }
}

fn Planner.time_to_fade(self) -> F64 {
  min(@options.look_ahead.float_seconds(), @options.fade_time.float_seconds())
}

fn Planner.foresees_contact(self, plan: Plan) -> Bool {
  plan.clear_time() <= @options.look_ahead.float_seconds()
}
