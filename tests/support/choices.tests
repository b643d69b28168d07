// Judges what each tag chose to do in one frame, by the model in paths.tests.

import nametags { Options, Target, Tag, Rect, Side, Status, point }
import ./paths { Path, offset_on, side_after }

// Tags that overlap by less than `touch` only touch, and mustn't count as meeting. Those that
// overlap by more than `rounding` must.
const touch = 1e-9
const rounding = 1e-6

// A tag's choice, and all that it was entitled to go by.
pub data Choice {
  target: Target,
  tag: Tag,
  options: Options,
  view: Rect?,
  was_visible: Bool,
  // True if it was on show in the last frame, and not fading out.
  had_place: Bool,
  was_paused: Bool,
  is_cautious: Bool,
  is_on_errand: Bool,
  may_swap: Bool,
  // True if its wait to go back to the preferred side is over.
  has_waited: Bool,
  // Where it would be going if it kept to its route, with any pause lifted.
  kept: Path,
  // Which way round that route goes. Clockwise is 1, and anticlockwise is -1.
  turn: Int,
  // Where it's going now.
  chosen: Path,
  // The more important tags that are showing, and the obstacles, by the status that names each. No
  // others should move it, unless it's on an errand.
  walls: Map<Status, Path>,
  // The lesser tags that are showing, as they are before their turns.
  lesser: List<Path>,
  // Those of them that may be about to stop on their errands, as they'd be if they did.
  stopped: List<Path>,
  // The other targets that are marked.
  marks: List<Target>,
}

pub fn Choice.judge(self) {
  if @tag.status is :yielding_to(_) | :yielding_to_obstacle(_) {
    @check_is_in_way(@tag.status)
    @check_has_no_room()
    if @had_place { @check_could_not_wait() }
  }

  if @tag.status == :showing {
    @check_has_room()
    @check_spares_lesser()
  }

  if @was_visible { @check_reason_to_change() }
  if @was_visible and @target.is_wanted and @may_swap { @check_dodges() }
  if @had_place and @target.is_wanted { @check_way_back() }
  if @had_place and @tag.status == :showing {
    @check_way_in()
    @check_way_off()
    @check_gives_way()
    @check_holds_or_goes_on()
  }
}

// A meeting that starts at the last instant needs a moment to become more than a touch. In a slide
// that's slow enough, that's a long one.
fn may_meet(path: Path, wall: Path, until: F64, margin: F64) -> Bool {
  reach = margin + far_rounding(path, until)
  is_sliding = path.slide_time() > 0.0 or wall.slide_time() > 0.0
  moment = if is_sliding { max(0.001, 2.0 * touch / path.options.max_speed) } else { 0.001 }
  path.meets(wall, until, reach + rounding) and path.meets(wall, until + moment, reach - touch)
}

// A slide may be so slow that its target is over a million times the tag's size away by the end.
// Out there, rounding can't tell a touch from an overlap that's this slight.
fn far_rounding(path: Path, until: F64) -> F64 {
  travel = path.target.velocity.length() * until
  is_far_out = travel > 1e6 * min(path.target.tag_size.x, path.target.tag_size.y)
  if is_far_out { 1e-15 * travel } else { 0.0 }
}

// Tags slide a little more slowly than the limit.
fn may_meet_late(path: Path, wall: Path, until: F64, margin: F64) -> Bool {
  options = Options { ..path.options, max_speed: 0.9999 * path.options.max_speed }
  may_meet(Path { ..path, options }, Path { ..wall, options }, until, margin)
}

fn must_meet(path: Path, wall: Path, until: F64, margin: F64) -> Bool {
  path.meets(wall, until, margin - rounding - far_rounding(path, until))
}

fn Choice.look_ahead(self) -> F64 { @options.look_ahead.float_seconds() }

// How close a collision has to be before the tag gives up.
fn Choice.last_moment(self) -> F64 {
  if @had_place { min(@look_ahead(), @options.fade_time.float_seconds()) } else { @look_ahead() }
}

// How far it has to keep from more important tags.
fn Choice.margin(self) -> F64 {
  if @had_place { 0.0 } else { @options.spacing }
}

// A visible tag has room if its own route is clear, and a hidden one if any side is.
fn Choice.places(self) -> List<Path> {
  if @was_visible { return [@kept] }
  Side.all.map(side => Path.resting_on(side, @target, @options))
}

// A tag only yields to a more important one that it's about to meet.
fn Choice.check_is_in_way(self, rival: Status) {
  expect @walls.has(rival)
  expect @places().any(path => may_meet(path, @walls[rival], @last_moment(), @margin()))
}

fn Choice.must_be_clear(self, path: Path, until: F64) -> Bool {
  not @walls.any((_, wall) => may_meet(path, wall, until, @margin()))
}

fn Choice.may_be_clear(self, path: Path, until: F64) -> Bool {
  not @walls.any((_, wall) => must_meet(path, wall, until, @margin()))
}

fn Choice.check_has_no_room(self) {
  for path in @places() { expect not @must_be_clear(path, @last_moment()) }
}

// A tag that may wait would sooner do that than fade.
fn Choice.check_could_not_wait(self) {
  if @may_wait() { expect not @must_be_clear(@kept.paused(), @last_moment()) }
}

fn Choice.may_meet_a_wall(self) -> Bool { not @must_be_clear(@kept, @look_ahead()) }

// Returns how long a path has to be clear of a wall: for the slide and the look-ahead, which for a
// way in only starts when the slide ends. Between still targets, the wall's slide counts too.
fn Choice.time_needed(self, path: Path, wall: Path, is_way_in: Bool) -> F64 {
  if path.target.velocity == point(0.0, 0.0) and wall.target.velocity == point(0.0, 0.0) {
    return max(path.slide_time(), wall.slide_time()) + @look_ahead()
  }

  if is_way_in { path.slide_time() + @look_ahead() } else { max(path.slide_time(), @look_ahead()) }
}

fn Choice.is_blocked(
  self,
  path: Path,
  is_way_in: Bool,
  meets: fn(Path, Path, F64, F64) -> Bool,
) -> Bool {
  @walls.any((_, wall) => meets(path, wall, @time_needed(path, wall, is_way_in), 0.0))
}

// Counts the times, of now and a look-ahead later, when the tag would stick out on that side.
fn Choice.times_outside(self, side: Side) -> Int {
  view = @view else return 0
  half = @target.tag_size.scale(0.5)
  [0.0, @look_ahead()].count(time => {
    center = @target.position + offset_on(side, @target, @options) + @target.velocity.scale(time)
    (low, high) = (center - half, center + half)
    low.x < view.left or low.y < view.top or high.x > view.right or high.y > view.bottom
  })
}

fn Choice.is_near_edge(self) -> Bool {
  Side.all.any(side => @times_outside(side) != @times_outside(:above))
}

// Says whether the tag's paths are judged as ways into view.
fn Choice.is_wary(self) -> Bool { @is_cautious or @is_near_edge() }

// A tag only leaves its route for a more important tag, for the view, for marked targets or to go
// back. It never does for a lesser tag, or for another's dodge, unless it's on an errand.
fn Choice.check_reason_to_change(self) {
  if @chosen == @kept { return }

  // A tag that's fading out needn't lift a pause.
  if @tag.status != :showing and @was_paused and @chosen == @kept.paused() { return }
  is_stuck = @is_blocked(@kept, @is_wary(), may_meet) or @may_be_giving_way()

  if @chosen == @kept.paused() {
    expect @tag.side == @kept.goal() and @may_wait() and (is_stuck or @may_meet_a_wall())
  } else {
    expect @tag.side == @chosen.goal() and @tag.side != @kept.goal()
    is_more_in_view = @times_outside(@tag.side) < @times_outside(@kept.goal())
    expect @may_meet_a_wall()
      or is_more_in_view
      or is_stuck
      or @may_be_way_off(@chosen)
      or @may_be_going_back()
    expect @is_near_edge() or @other_paths(4).has(@chosen)
  }
}

// A tag doesn't appear just to be pushed out, and doesn't stay until it's too late to fade.
fn Choice.check_has_room(self) { expect @may_be_clear(@chosen, @last_moment()) }

// Returns the paths that go to another side, either way round, by at most this many steps.
fn Choice.other_paths(self, most_steps: Int) -> List<Path> {
  next = @kept.stops[0]
  onward = List.filled_by(most_steps + 1, steps => side_after(next, @turn * steps))
  back = List.filled_by(most_steps, steps => side_after(next, -@turn * (steps + 1)))
  [onward, back]
    .flat_map(sides => List.filled_by(sides.size, last => Path { ..@kept, stops: sides[..=last] }))
    .filter(path => path.goal() != @kept.goal())
}

// Says whether the tag has grown so that it covers its own target.
fn Choice.covers_own_target(self) -> Bool {
  reach = @target.tag_size.scale(0.5) + point(@target.radius, @target.radius)
  @kept.start.x.abs() < reach.x and @kept.start.y.abs() < reach.y
}

fn Choice.may_wait(self) -> Bool { not @covers_own_target() }

// Says whether a path puts off any collision that's in sight by enough.
fn Choice.is_worth_a_swap(self, path: Path) -> Bool {
  gain = min(@look_ahead(), @options.min_swap_time.float_seconds()) + rounding
  @must_be_clear(path, @look_ahead() + gain)
}

// A tag that foresees a collision avoids it, if it can by a slide that's worth its swap.
fn Choice.check_dodges(self) {
  if @may_be_clear(@kept, @look_ahead()) { return }
  if not @other_paths(4).any(path => @is_worth_a_swap(path)) { return }

  // Its way out may be blocked further on, and then it would have to wait where it can't.
  if not @may_wait() { return }
  expect @tag.status == :showing and @may_be_clear(@chosen, @look_ahead())
}

// A tag that chooses a side runs into no more lesser tags than it has to, the more important first.
// Only its own safety and the view come before that.
fn Choice.check_spares_lesser(self) {
  if @was_visible and @tag.side == @kept.goal() { return }
  harm = @displaced_by(@chosen, must_meet)
  if harm.is_empty() { return }
  others = if @was_visible {
    @other_paths(4).filter(path => @is_worth_a_swap(path))
  } else {
    @places()
  }

  for path in others {
    is_as_good = @must_be_clear(path, @look_ahead())
      and not @is_blocked(path, is_way_in: true, meets: may_meet)
      and @times_outside(path.goal()) <= @times_outside(@tag.side)

    if is_as_good { expect harm <= @displaced_by(path, may_meet) }
  }
}

// Returns the priorities of the lesser tags that a path meets, during its slide or the look-ahead.
// The highest come first.
fn Choice.displaced_by(self, path: Path, meets: fn(Path, Path, F64, F64) -> Bool) -> List<Int> {
  until = max(path.slide_time(), @look_ahead())
  met = @lesser.filter(other => meets(path, other, until, 0.0))
  met.map(other => other.target.priority).sorted().reversed()
}

// With no collision in sight, a tag takes a clear way into view if it has one, and no other way.
fn Choice.check_way_in(self) {
  if @may_meet_a_wall() { return }
  if @tag.side != @kept.goal() {
    expect not @is_blocked(@chosen, is_way_in: true, meets: must_meet)
  }

  outside = @times_outside(@kept.goal())
  if outside == 0 or not @may_swap { return }
  if @has_way_in(7, outside) { expect @tag.side != @kept.goal() }
  if @has_way_in(4, outside) { expect @other_paths(4).has(@chosen) }
}

fn Choice.has_way_in(self, most_steps: Int, outside: Int) -> Bool {
  @other_paths(most_steps).any(path => {
    @times_outside(path.goal()) < outside
      and not @is_blocked(path, is_way_in: true, meets: may_meet)
  })
}

// A tag doesn't slide towards a wall if holding its offset would keep it clear for longer. And it
// doesn't hold if it has a clear side to go to.
fn Choice.check_holds_or_goes_on(self) {
  if @chosen == @kept.paused() {
    expect not @may_swap or not @other_paths(4).any(path => {
      @is_worth_a_swap(path)
        and not @is_blocked(path, is_way_in: true, meets: may_meet)
        and (not @is_on_errand or @is_surely_open(path))
    })
  } else if @may_wait() {
    for _, wall in @walls {
      time = first_meeting(@chosen, wall, @time_needed(@chosen, wall, @is_wary())) else continue
      expect @walls.any((_, other) => may_meet(@kept.paused(), other, time, 0.0))
    }
  }
}

// Returns a time that's just after the two first meet, if they do by `until`.
fn first_meeting(path: Path, wall: Path, until: F64) -> F64? {
  if not must_meet(path, wall, until, 0.0) { return none }
  var early = 0.0, late = until
  for _ in 0..20 {
    middle = (early + late) / 2.0
    if must_meet(path, wall, middle, 0.0) { late = middle } else { early = middle }
  }

  late
}

// Counts the marked targets that the tag would cover on that side, if it were smaller by `rim`.
fn Choice.covered(self, side: Side, rim: F64) -> Int {
  half = @target.tag_size.scale(0.5) - point(rim, rim)
  center = @target.position + offset_on(side, @target, @options)
  @marks.count(mark => [0.0, @look_ahead()].all(time => {
    apart = mark.position - center + (mark.velocity - @target.velocity).scale(time)
    (x, y) = (apart.x.abs() - half.x, apart.y.abs() - half.y)
    (x < 0.0 and y < 0.0) or point(max(x, 0.0), max(y, 0.0)).length() < mark.radius
  }))
}

fn Choice.may_cover(self, path: Path) -> Int { @covered(path.goal(), touch) }

fn Choice.must_cover(self, path: Path) -> Int { @covered(path.goal(), rounding) }

// Says whether a path meets any of these, during its slide or a look-ahead after. Between targets
// that move as one, or all but, the other's slide counts too.
fn crosses(path: Path, others: [Path], meets: fn(Path, Path, F64, F64) -> Bool) -> Bool {
  others.any(other => {
    parting = (other.target.velocity - path.target.velocity).scale(other.slide_time()).abs()
    rim = 1e-8 * min(path.target.tag_size.x, path.target.tag_size.y)
    slide = if parting.x <= rim and parting.y <= rim { other.slide_time() } else { 0.0 }
    meets(path, other, max(path.slide_time() + path.options.look_ahead.float_seconds(), slide), 0.0)
  })
}

pub fn may_cross(path: Path, others: [Path]) -> Bool { crosses(path, others, may_meet) }

// Says whether a path comes within reach of one of these tags that may have to dodge, by two
// look-aheads and a fade after its slide.
pub fn may_take_a_dodge(path: Path, tags: [Path], obstacles: [Path]) -> Bool {
  options = path.options
  after = options.look_ahead * 2 + min(options.look_ahead, options.fade_time)
  until = path.slide_time() + after.float_seconds()
  tags.any(tag => {
    rivals = tags.filter(other => other != tag and other.target.priority >= tag.target.priority)
    may_meet(path, tag.reach(), until, options.spacing)
      and (rivals + obstacles).any(rival => may_meet(tag, rival, until, 0.0))
  })
}

fn Choice.may_take_a_dodge(self, path: Path) -> Bool {
  tags = @walls.filter_map((status, wall) => if status is :yielding_to(_) { wall } else { none })
  may_take_a_dodge(path, tags + @lesser, @walls.values().filter(wall => not tags.has(wall)))
}

// Says whether a path is clear enough for an errand, and ends no worse for the view.
fn Choice.is_open(self, path: Path, meets: fn(Path, Path, F64, F64) -> Bool) -> Bool {
  @times_outside(path.goal()) <= @times_outside(@kept.goal())
    and not crosses(path, @walls.values() + @lesser, meets)
}

fn Choice.is_surely_open(self, path: Path) -> Bool {
  @is_open(path, may_meet)
    and @is_open(path, may_meet_late)
    and not crosses(path, @stopped, may_meet)
    and not @may_take_a_dodge(path)
}

fn Choice.may_be_way_off(self, path: Path) -> Bool {
  @had_place
    and @must_cover(path) < @may_cover(@kept)
    and @other_paths(4).has(path)
    and @is_open(path, must_meet)
}

fn Choice.may_be_giving_way(self) -> Bool {
  @is_on_errand
    and (crosses(@kept, @walls.values() + @lesser + @stopped, may_meet) or @may_take_a_dodge(@kept))
}

// A tag with no other reason to move takes its best way off marked targets, if it has one.
fn Choice.check_way_off(self) {
  if @marks.is_empty() or not @may_swap { return }
  ways = @other_paths(4).filter(path => {
    @may_cover(path) < @must_cover(@kept) and @is_surely_open(path)
  })

  if ways.is_empty() { return }
  expect @tag.side != @kept.goal()
  if @may_meet_a_wall() or @is_blocked(@kept, @is_wary(), may_meet) or @may_be_giving_way() {
    return
  }

  if @times_outside(@tag.side) < @times_outside(@kept.goal()) { return }
  for way in ways {
    expect @must_cover(@chosen) <= @may_cover(way)
    if @must_cover(@chosen) == @may_cover(way) and not @may_be_going_back() {
      expect @chosen.slide_time() <= way.slide_time() * (1.0 + rounding)
    }
  }
}

// A tag on an errand doesn't go on into a lesser one if it could safely hold, unless that
// gets it further into view.
fn Choice.check_gives_way(self) {
  if not @is_on_errand or not @may_wait() or @chosen == @kept.paused() { return }
  if @times_outside(@tag.side) < @times_outside(@kept.goal()) { return }
  until = @chosen.slide_time() + @look_ahead()
  if @chosen != @kept or not @lesser.any(other => must_meet(@chosen, other, until, 0.0)) { return }
  expect (@walls.values() + @lesser + @stopped).any(other => {
    may_meet(@kept.paused(), other, max(until, other.slide_time()), 0.0)
  })
}

// Returns the ways back that the tag may take now, if they're clear. One that's within `slack` of a
// side counts as on it.
fn Choice.ways_back(self, slack: F64) -> List<Path> {
  if not (@had_place and @has_waited and @may_swap) or @options.max_speed == 0.0 { return [] }
  @other_paths(4).filter(path => {
    is_on_first_stop = (path.start - offset_on(path.stops[0], @target, @options)).length() < slack
    steps = if is_on_first_stop { path.stops.size - 1 } else { path.stops.size }
    path.goal() == @options.preferred_side and steps <= 4
  })
}

fn Choice.may_be_going_back(self) -> Bool {
  @ways_back(rounding).has(@chosen)
    and @must_cover(@chosen) <= @may_cover(@kept)
    and @is_open(@chosen, must_meet)
}

// A tag that has a clear way back takes it, unless it's leaving for a side that's better for the
// view or for marked targets.
fn Choice.check_way_back(self) {
  for way in @ways_back(touch) {
    if @may_cover(way) > @must_cover(@kept) or not @is_surely_open(way) { continue }
    expect @tag.status == :showing and @tag.side != @kept.goal()
    expect @tag.side == way.goal()
      or @times_outside(@tag.side) < @times_outside(way.goal())
      or @must_cover(@chosen) < @may_cover(way)
  }
}
