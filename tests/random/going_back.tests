// Random scenes in which tags go back to the preferred side.

import nametags { State, Options, Target, Obstacle, Rect, point }
import random
import ../support/helpers { named, panel, given, flown, drifted, step }
import ../support/paths { Path }
import ../support/referee { Referee }
import ../support/runs { Scene, play_scene }
import ../support/scenes {
  pick, random_point, random_options, disturb, brisk_options, random_view, random_obstacle,
  marked_crowd, toggle_marks, random_wait,
}

// Returns a crowd in which no target is marked, or else some are.
fn crowd(edit rng: random.Rng) -> List<Target> {
  has_marks = rng.chance(0.3)
  marked_crowd(edit rng)
    .map(target => Target { ..target, is_marked: has_marks and target.is_marked })
}

test "the rules hold as tags go back, whatever the targets and the clock do" (seed: u32) {
  referee_going_back(seed)
}

test "the rules hold if a slide is so slow that rounding matters" {
  referee_going_back(each(8641, 20626, 27562))
}

test "the rules hold if slides are so quick that all targets move as one meanwhile" {
  referee_going_back(1285)
}

test "a tag doesn't give way to a crowd that its slide would never come near" {
  referee_going_back(15250)
}

test "a tag that's blocked on its way back gets into view the long way round" {
  referee_going_back(45967)
}

fn referee_going_back(seed: u32) {
  var rng = random.new(seed)
  go_back_after = random_wait(edit rng)
  scene = Scene {
    options: Options { ..random_options(edit rng), go_back_after },
    targets: crowd(edit rng),
    obstacles: List.filled_by(rng.below(4), _ => random_obstacle(edit rng)),
    view: random_view(edit rng),
    surprise: :missing_targets,
  }

  play_scene(edit rng, scene)
}

test "the rules hold as tags go back, among targets that stand, pan or creep" (seed: u32) {
  var rng = random.new(seed)
  go_back_after = random_wait(edit rng)
  var referee = Referee(Options { ..brisk_options(edit rng), go_back_after })
  pan = random_point(edit rng, pick(edit rng, [0.0, 50.0]))
  creep = pick(edit rng, [0.0, 10.0])
  var targets = crowd(edit rng)
  for edit target in targets { target.velocity = pan + random_point(edit rng, creep) }
  obstacles = List.filled_by(6, _ => Obstacle { ..random_obstacle(edit rng), velocity: pan })
  view = random_view(edit rng)
  for frame in 0..30 {
    toggle_wanted(edit rng, edit targets)
    now = 100ms * frame
    left = obstacles.first_items(max(6 - frame / 2, 0))
    _ = referee.play(now, flown(targets, now), view, drifted(left, now))
  }
}

fn toggle_wanted(edit rng: random.Rng, edit targets: List<Target>) {
  for edit target in targets {
    if rng.chance(0.03) { target.is_wanted = not target.is_wanted }
  }
}

// The rest go only by what's drawn.
test "no tag fades because it, or another, went back" (seed: u32) {
  var rng = random.new(seed)
  for _ in 0..3 { play_clearing(edit rng) }
}

// Targets move as one, and obstacles only ever go, so nothing may fade at all. Hidden tags are made
// the least important, so that they appear wherever there's room and displace nothing.
fn play_clearing(edit rng: random.Rng) {
  (look_ahead, go_back_after) = (pick(edit rng, [100ms, 300ms, 1s]), random_wait(edit rng))
  var state = State(Options { ..brisk_options(edit rng), look_ahead, go_back_after })
  velocity = random_point(edit rng, pick(edit rng, [0.0, 100.0]))
  var targets = crowd(edit rng).map(target => Target { ..target, velocity })
  var obstacles = List.filled_by(8, _ => Obstacle { ..random_obstacle(edit rng), velocity })
  has_marks = targets.any(target => target.is_marked)
  var before = step(edit state, 0s, targets, none, obstacles)
  for frame in 1..100 {
    for index, tag in before {
      if tag.status != :showing { targets[index].priority = -frame }
    }

    // A tag that was wanted again as it faded out might dodge, and so displace a lesser one.
    toggle_wanted(edit rng, edit targets)
    for index, tag in before {
      if tag.status != :showing and tag.opacity > 0.0 { targets[index].is_wanted = false }
    }

    if has_marks { toggle_marks(edit rng, edit targets) }
    if rng.chance(0.2) { _ = obstacles.pop() }
    now = 50ms * frame
    tags = step(edit state, now, flown(targets, now), none, drifted(obstacles, now))
    for index, tag in tags {
      if before[index].status == :showing { expect tag.status is :showing | :unwanted }
    }

    before = tags
  }
}

test "a wait that never ends draws just what no wait does" (seed: u32) {
  var rng = random.new(seed)
  options = random_options(edit rng)
  var state = State(options), other_state = State(Options { ..options, go_back_after: 1h })
  var targets = crowd(edit rng)
  view = random_view(edit rng)
  for frame in 0..30 {
    for edit target in targets { disturb(edit rng, edit target, 50ms) }
    now = 50ms * frame
    expect step(edit state, now, targets, view) == step(edit other_state, now, targets, view)
  }
}

test "no tag fades by going back, if a passer just touches a corner of its way" (seed: u32) {
  var rng = random.new(seed)
  for _ in 0..50 { play_graze(edit rng) }
}

// The tag may go back from its lower right at 1 s, which takes 0.44 s. The passer is an obstacle
// that's only there from then.
fn play_graze(edit rng: random.Rng) {
  options = Options { go_back_after: 1s }
  owner = named(0, 0.0, 0.0, priority: 1)
  way = Path {
    ..Path.resting_on(:below_right, owner, options),
    stops: [:right, :above_right, :above],
  }

  // At this time in the slide, a corner of the passer is on one of the tag's.
  time = 0.44 * rng.float()
  corner = point(pick(edit rng, [-60.0, 60.0]), pick(edit rng, [-20.0, 20.0]))
  velocity = random_point(edit rng, 400.0)
  center = way.offset_at(time) + corner - velocity.scale(1.0 + time)
  passer = Obstacle { rect: Rect.around(center, owner.tag_size), velocity }

  // If the tag would be hit where it is, it may go above as a dodge.
  coming = Path.of_obstacle(drifted([passer], 1s)[0], options)
  if way.paused().meets(coming, 1.0, 0.0) { return }

  var state = State(options), has_set_off = false
  for frame in 0..100 {
    now = 20ms * frame
    obstacles = given(frame == 0, panel(-99.0, -99.0, 99.0, 3.0)) + given(now >= 1s, passer)
    tag = step(edit state, now, [owner], none, drifted(obstacles, now))[0]
    if now == 1s { has_set_off = tag.side == :above }
    if has_set_off { expect tag.opacity == 1.0 }
  }
}
