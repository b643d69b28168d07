// Plays frames, and holds each to the rules in NOTES.md. The referee goes by what's drawn, and by
// which way round each tag is heading. It uses none of the package's own geometry.

import ../../nametags { State, Options, Target, Obstacle, Tag, Rect, Point, Side, Status, point }
import ./choices { Choice, may_cross, may_take_a_dodge }
import ./helpers { step }
import ./paths { Path, side_after }

pub fn overlap(a: Rect, b: Rect) -> Bool {
  min(a.right, b.right) > max(a.left, b.left) and min(a.bottom, b.bottom) > max(a.top, b.top)
}

// Says whether any part of an obstacle, even one with no area, is inside a tag.
pub fn runs_through(obstacle: Obstacle, tag: Rect) -> Bool {
  rect = obstacle.rect
  not (rect.right <= tag.left
    or rect.left >= tag.right
    or rect.bottom <= tag.top
    or rect.top >= tag.bottom)
}

// How a tag looked in the last frame that had its target, and when things last happened to it.
data History {
  opacity: F64 = 0.0,
  offset: Point = point(0.0, 0.0),
  side: Side = :above,
  held_since: Duration? = none,
  hidden_at: Duration? = none,
  swapped_at: Duration? = none,
}

pub type Referee {
  options: Options,
  state: State,
  time: Duration? = none,
  histories: Map<Int, History> = Map(),
}

pub fn Referee.new(options: Options) -> Referee { Referee { options, state: State(options) } }

pub fn Referee.play(
  edit self,
  now: Duration,
  targets: [Target],
  view: Rect? = none,
  obstacles: [Obstacle] = [],
) -> List<Tag> {
  // A tag that isn't wanted makes no choice, so this shows each one as it is when its turn comes.
  unwanted = targets.map(target => Target { ..target, is_wanted: false })
  unsteered = @state.next_frame(now, unwanted).state

  earlier = @state
  tags = step(edit @state, now, targets, view, obstacles)
  @check_slides(now, targets, tags, earlier, unsteered)
  for choice in @choices(now, targets, tags, view, obstacles, unsteered) { choice.judge() }
  @watch(now, targets, tags, obstacles)
  tags
}

fn Referee.history_of(self, id: Int) -> History { @histories.get(id) else History {} }

// A visible tag goes where it was heading, at very nearly the limit. So one that's at rest stays
// put.
fn Referee.check_slides(
  self,
  now: Duration,
  targets: [Target],
  tags: [Tag],
  earlier: State,
  unsteered: State,
) {
  elapsed = (now - (@time else return)).float_seconds()
  for index, tag in tags {
    if @history_of(tag.id).opacity == 0.0 { continue }
    path = path_in(earlier, targets[index])
    slack = @options.max_speed * min(elapsed, path.slide_time()) / 5000.0
    expect (tag.offset - path.offset_at(elapsed)).length() <= slack + 1e-9

    // Choices are judged by the package's own mark for a cautious way, so that has to be right. A
    // tag that waits has it, and one that was already at rest doesn't.
    route = unsteered.track_of(tag.id).route
    if path.stops.is_empty() {
      expect route.is_cautious
    } else if path == Path.resting_on(path.goal(), targets[index], @options) {
      expect not route.is_cautious and not route.is_errand
    }
  }
}

fn Referee.choices(
  self,
  now: Duration,
  targets: [Target],
  tags: [Tag],
  view: Rect?,
  obstacles: [Obstacle],
  unsteered: State,
) -> List<Choice> {
  paths = targets.map(target => path_in(@state, target))
  placed = targets.filter(target => {
    history = @history_of(target.id)
    target.is_wanted and history.opacity > 0.0 and history.held_since is not none
  })

  stopped = stopped_paths(placed, obstacles, unsteered)
  List.filled_by(targets.size, index => {
    target = targets[index]
    before = @history_of(target.id)
    var walls = Map<Status, Path>()
    for other, obstacle in obstacles {
      walls[:yielding_to_obstacle(other)] = Path.of_obstacle(obstacle, @options)
    }

    for other, tag in tags {
      if tag.status == :showing and @outranks(targets[other], target) {
        walls[:yielding_to(other)] = paths[other]
      }
    }

    lesser = placed.filter(other => @outranks(target, other))
    Choice {
      target,
      tag: tags[index],
      options: @options,
      view,
      was_visible: before.opacity > 0.0,
      had_place: before.opacity > 0.0 and before.held_since is not none,
      was_paused: unsteered.track_of(target.id).route.is_paused,
      is_cautious: unsteered.track_of(target.id).route.is_cautious,
      is_on_errand: unsteered.track_of(target.id).route.is_errand,
      may_swap: not (before.swapped_at is some(time) and now - time < @options.min_swap_time),
      has_waited: @options.go_back_after is some(wait)
        and [before.held_since, before.swapped_at].all(
          time => now - (time else now - wait) >= wait
        ),
      turn: unsteered.track_of(target.id).route.turn.step,
      kept: whole_path_in(unsteered, target),
      chosen: paths[index],
      walls,
      lesser: lesser.map(other => path_in(unsteered, other)),
      stopped: stopped.filter(path => @outranks(target, path.target)),
      marks: targets.filter(other => other.is_marked and other.id != target.id),
    }
  })
}

// A tag on an errand may have to stop for anything that's in its way, or that will be once
// it has stopped too, or to leave another its dodge. Returns where each of those would stop.
fn stopped_paths(placed: [Target], obstacles: [Obstacle], state: State) -> List<Path> {
  var stopped = List<Path>()
  walls = obstacles.map(obstacle => Path.of_obstacle(obstacle, state.options))
  paths = placed.map(target => path_in(state, target))
  loop {
    next = paths.first_where(path => {
      state.track_of(path.target.id).route.is_errand
        and not stopped.has(path.paused())
        and (may_cross(path, walls + (paths + stopped).filter(other => other.target != path.target))
          or may_take_a_dodge(path, paths.filter(other => other != path), walls))
    }) else return stopped

    stopped.push(next.paused())
  }
}

fn path_in(state: State, target: Target) -> Path {
  path = whole_path_in(state, target)
  if state.track_of(target.id).route.is_paused { path.paused() } else { path }
}

// Returns the whole of a tag's route, whether or not it's paused.
fn whole_path_in(state: State, target: Target) -> Path {
  track = state.track_of(target.id)
  var stops: List<Side> = [track.route.next]
  while not stops.has(track.route.goal) {
    stops.push(side_after(track.route.next, track.route.turn.step * stops.size))
  }

  Path { target, options: state.options, start: track.offset, stops }
}

fn Referee.outranks(self, a: Target, b: Target) -> Bool {
  if a.priority != b.priority { return a.priority > b.priority }
  (first, second) = (@history_of(a.id).held_since, @history_of(b.id).held_since)
  if first == second { return a.id < b.id }
  (first else return false) < (second else return true)
}

fn Referee.watch(edit self, now: Duration, targets: [Target], tags: [Tag], obstacles: [Obstacle]) {
  expect tags.map(tag => tag.id) == targets.map(target => target.id)
  check_space(targets, tags, obstacles)
  for index, tag in tags { @watch_tag(now, targets[index], tag, tags, obstacles) }
  for id in @histories.keys() {
    edit history = @histories[id]
    if tags.any(tag => tag.id == id) { continue }
    if history.opacity > 0.0 { history.hidden_at = now }
    history.opacity = 0.0
    history.held_since = none
  }

  @time = now
}

pub fn check_space(targets: [Target], tags: [Tag], obstacles: [Obstacle] = []) {
  for index, tag in tags {
    expect 0.0 <= tag.opacity <= 1.0
    if tag.status is not :showing { expect tag.opacity <= 0.99 }
    if obstacles.any(obstacle => runs_through(obstacle, tag.rect)) { expect tag.status != :showing }
    for other in tags[..index] {
      if overlap(tag.rect, other.rect) { expect tag.status != :showing or other.status != :showing }
    }

    if tag.status is :yielding_to(rival) {
      expect tags[rival].status == :showing and targets[rival].priority >= targets[index].priority
    }

    expect (tag.status == :unwanted) == not targets[index].is_wanted
  }
}

fn Referee.watch_tag(
  edit self,
  now: Duration,
  target: Target,
  tag: Tag,
  tags: [Tag],
  obstacles: [Obstacle],
) {
  rect = tag.rect
  offset = point(rect.left + rect.right, rect.top + rect.bottom).scale(0.5) - target.position
  expect (offset - tag.offset).length() < 1e-9

  // A tag has its whole size, unless it's drawn without its rim so as to touch another.
  lost = target.tag_size - point(rect.right - rect.left, rect.bottom - rect.top)
  if lost.length() >= 1e-9 {
    rim = 1e-8 * min(target.tag_size.x, target.tag_size.y)
    expect (lost - point(rim, rim).scale(2.0)).length() < 1e-9
    expect tags.any(other => other.id != tag.id and overlap(other.rect, rect.grown_by(rim + 1e-9)))
      or obstacles.any(obstacle => runs_through(obstacle, rect.grown_by(rim + 1e-9)))
  }

  before = @history_of(tag.id)
  held_since = if tag.status == :showing { before.held_since else now } else { none }
  var after = History { ..before, opacity: tag.opacity, offset, side: tag.side, held_since }
  if @time is some(previous) {
    elapsed = (now - previous).float_seconds()
    if before.opacity > 0.0 {
      expect (offset - before.offset).length() <= @options.max_speed * elapsed + 1e-9
    }

    change = (tag.opacity - before.opacity).abs()
    is_first_dip = tag.opacity == 0.99 and before.opacity > 0.99
    expect is_first_dip or change * @options.fade_time.float_seconds() <= elapsed + 1e-12
  }

  if before.opacity > 0.0 and tag.side != before.side {
    if before.swapped_at is some(time) { expect now - time >= @options.min_swap_time }
    after.swapped_at = now
  }

  must_wait = before.opacity == 0.0
    and before.hidden_at is some(time)
    and now - time < @options.min_hidden_time

  if must_wait { expect tag.opacity == 0.0 }
  if target.is_wanted { expect (tag.status == :waiting) == must_wait }
  if before.opacity > 0.0 and tag.opacity == 0.0 { after.hidden_at = now }

  @histories[tag.id] = after
}
