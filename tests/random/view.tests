// Random scenes in which tags head into view. These go only by what's drawn.

import nametags { State, Options, Target, Tag, Rect, Point, Side, Status, point }
import random
import ../support/helpers { flown, step }
import ../support/paths { offset_on }
import ../support/referee { overlap }
import ../support/runs { play_until_rest }
import ../support/scenes {
  pick, random_point, random_options, random_target, disturb, window, is_in_window, brisk_options,
}

test "a view makes no difference to targets that are far from its edges" (seed: u32) {
  var rng = random.new(seed), state = State(random_options(edit rng)), other_state = copy state
  var targets = List.filled_by(12, id => random_target(edit rng, id))
  view = Rect { left: -1e9, top: -1e9, right: 1e9, bottom: 1e9 }
  for frame in 0..45 {
    for edit target in targets {
      disturb(edit rng, edit target, 50ms)

      // In the end, they stop one by one.
      if frame >= 30 + target.id { target.velocity = point(0.0, 0.0) }
    }

    now = 50ms * frame
    expect step(edit state, now, targets, view) == step(edit other_state, now, targets)
  }
}

fn still_target(edit rng: random.Rng, id: Int) -> Target {
  Target {
    ..random_target(edit rng, id),
    position: point((rng.float() - 0.5) * 300.0, (rng.float() - 0.5) * 120.0),
    velocity: point(0.0, 0.0),
  }
}

// Plays frames that are all alike, until the tags have come to rest. Returns each frame's tags.
fn settle_in_window(edit state: State, targets: [Target]) -> List<List<Tag>> {
  last = state.time else 0s
  frames = play_until_rest(
    start: last + 100ms,
    frame_time: 100ms,
    quiet: 1.6s,
    deadline: last + 60s,
    play: now => step(edit state, now, targets, window),
  )

  later = last + 100ms * frames.size + 1h
  expect frames.last() == some(step(edit state, later, targets, window))
  frames
}

fn rect_on(side: Side, target: Target, options: Options) -> Rect {
  (width, height) = (target.tag_size.x, target.tag_size.y)
  x = target.position.x + side.x * (width / 2.0 + target.radius + options.gap)
  y = target.position.y + side.y * (height / 2.0 + target.radius + options.gap)
  Rect {
    left: x - width / 2.0,
    top: y - height / 2.0,
    right: x + width / 2.0,
    bottom: y + height / 2.0,
  }
}

// Says whether a tag could slide from its side into the window, and at most touch each wall.
fn has_way_in(from: Side, target: Target, walls: [Tag], options: Options) -> Bool {
  for turn in [1, -1] {
    var here = rect_on(from, target, options)
    for steps in 0..8 {
      there = rect_on(Side.all[(Int(from) + turn * steps).floor_mod(8)], target, options)
      swept = Rect {
        left: min(here.left, there.left),
        top: min(here.top, there.top),
        right: max(here.right, there.right),
        bottom: max(here.bottom, there.bottom),
      }

      if walls.any(wall => overlap(wall.rect, swept.grown_by(-1e-9))) { break }
      if is_in_window(there) { return true }
      here = there
    }
  }

  false
}

test "among tags that keep still, one gets into view if it can, and never fades" (seed: u32) {
  var rng = random.new(seed)
  for _ in 0..20 {
    options = brisk_options(edit rng)
    play_way_in(options, List.filled_by(9, id => still_target(edit rng, id)))
  }
}

test "a tag gets into view past rows of tags that it just touches, and never fades" (seed: u32) {
  var rng = random.new(seed)
  for _ in 0..20 {
    // Sums of whole numbers are exact, and those with a fraction are rounded.
    shift = pick(edit rng, [0.0, rng.float()])
    targets = List.filled_by(9, id => Target {
      id,
      position: point(F64(rng.below(15) * 20 - 140) + shift, F64(rng.below(11) * 10 - 50) + shift),
      tag_size: point(pick(edit rng, [40.0, 80.0]), 20.0),
    })

    play_way_in(brisk_options(edit rng), targets)
  }
}

fn place_of(tag: Tag) -> (Point, Side, F64, Status) {
  (tag.offset, tag.side, tag.opacity, tag.status)
}

// The first target's tag is the least important.
fn play_way_in(options: Options, take targets: List<Target>) {
  var state = State(options)
  targets[0].priority = -1

  // The first frame has no view. The tags that are in the window then have no reason to move.
  first = step(edit state, 0s, targets)
  if first[0].opacity == 0.0 { return }
  walls = first[1..].filter(tag => tag.opacity == 1.0 and is_in_window(tag.rect))
  frames = settle_in_window(edit state, targets[..1] + walls.map(wall => targets[wall.id]))

  // A wall gets its rim back if the tag that it touched has gone.
  expect frames[0][1..].map(place_of) == walls.map(place_of)
  for tags in frames {
    expect tags[0].opacity == 1.0 and tags[1..] == frames[0][1..]
  }

  last = frames[frames.size - 1][0]
  if has_way_in(first[0].side, targets[0], walls, options) {
    expect is_in_window(last.rect)
  } else {
    expect place_of(last) == place_of(first[0]) and frames.all(tags => tags[0] == last)
  }
}

test "with a view, tags come to rest wherever a stop finds them" (seed: u32) {
  var rng = random.new(seed)
  for _ in 0..5 { play_stop(edit rng) }
}

fn play_stop(edit rng: random.Rng) {
  options = brisk_options(edit rng)
  var state = State(options), targets = List.filled_by(16, id => random_target(edit rng, id))
  for frame in 0..10 {
    for edit target in targets { disturb(edit rng, edit target, 100ms) }
    _ = step(edit state, 100ms * frame, targets, window)
  }

  for edit target in targets { target.velocity = point(0.0, 0.0) }
  tags = settle_in_window(edit state, targets).pop() else panic("there were frames")

  // No tag that rests on a side is left outside with a way in.
  for index, tag in tags {
    target = targets[index]
    place = rect_on(tag.side, target, options)
    is_on_side = point(tag.rect.left - place.left, tag.rect.top - place.top).length() < 1e-9
    if tag.opacity == 0.0 or is_in_window(tag.rect) or not is_on_side { continue }
    walls = tags.filter(other => {
      other.id != tag.id and other.opacity == 1.0 and targets[other.id].priority >= target.priority
    })

    expect not has_way_in(tag.side, target, walls, options)
  }
}

test "among still targets, a tag never fades by sliding into tags that keep still" (seed: u32) {
  var rng = random.new(seed)
  for _ in 0..5 { play_arrivals(edit rng) }
}

fn play_arrivals(edit rng: random.Rng) {
  // The first frame has no view, so that tags set off together. The rest arrive while they slide.
  var state = State(brisk_options(edit rng))
  targets = List.filled_by(16, id => still_target(edit rng, id))
  frames = List.filled_by(40, frame => {
    step(
      edit state,
      50ms * frame,
      targets.first_items(6 + frame),
      if frame > 0 { window } else { none },
    )
  })

  for frame in 1..frames.size - 1 {
    (before, tags, after) = (frames[frame - 1], frames[frame], frames[frame + 1])
    for id, earlier in before {
      if earlier.opacity < 1.0 or tags[id].opacity == 1.0 { continue }

      // A tag that's as important has come down on it, or is on the move.
      expect tags.any(other => {
        is_moving = other.rect != after[other.id].rect
          or (before.get(other.id) is some(last) and last.rect != other.rect)

        other.id != id
          and other.status == :showing
          and targets[other.id].priority >= targets[id].priority
          and (is_moving
            or (not had_place(before, other.id) and overlap(other.rect, tags[id].rect)))
      })
    }
  }
}

fn had_place(tags: [Tag], id: Int) -> Bool { tags.get(id) is some(tag) and tag.status == :showing }

// In the rest, the targets move. The runner is near the window's left edge, and its tag is the
// least important.
fn runner(edit rng: random.Rng) -> Target {
  position = point(window.left, 0.0) + random_point(edit rng, 60.0)
  Target { ..random_target(edit rng, 0), position, priority: -1 }
}

// Returns a target whose tag is near the runner's. Its other sides are so far off that the view
// never moves it away.
fn wall(edit rng: random.Rng, id: Int, runner: Target, options: Options) -> Target {
  target = Target { ..random_target(edit rng, id), radius: 1e5 }
  place = runner.position + random_point(edit rng, 200.0)
  Target { ..target, position: place - offset_on(options.preferred_side, target, options) }
}

test "a way into view is safe from targets that cross it, to its end and a look-ahead after" (
  seed: u32,
) {
  var rng = random.new(seed)
  for _ in 0..10 { play_crossings(edit rng) }
}

fn play_crossings(edit rng: random.Rng) {
  options = Options { ..brisk_options(edit rng), look_ahead: pick(edit rng, [0s, 100ms, 1s]) }
  first = runner(edit rng)
  targets = [first] + List.filled_by(3, id => wall(edit rng, id + 1, first, options))[..]

  // The walls are nearest to the runner a second after the start.
  start = [first] + flown(targets[1..], -1s)[..]
  var state = State(options), safe_until = 0s, is_on_way_in = false
  var before = step(edit state, 0s, start)
  for frame in 1..60 {
    now = 50ms * frame
    unseen = state.next_frame(now, flown(start, now)).tags[0]
    tags = step(edit state, now, flown(start, now), window)

    // A wall that dodges another, or that appears, gives no warning.
    if tags[1..].any(
      tag => tag.side != before[tag.id].side or tag.status != before[tag.id].status
    ) {
      return
    }

    // It has set off for the view if it wouldn't have swapped sides without one.
    tag = tags[0]
    if before[0].opacity > 0.0 and tag.side != before[0].side {
      is_on_way_in = unseen.side == before[0].side
    }

    if is_on_way_in and (tag.offset - offset_on(tag.side, first, options)).length() > 1e-9 {
      safe_until = now + max(options.look_ahead - options.fade_time, 0s)
    }

    if now <= safe_until { expect tag.status == :showing }
    before = tags
  }
}

test "while the camera pans, a tag only fades if a more important one lands on it or slides at it" (
  seed: u32,
) {
  var rng = random.new(seed)
  for _ in 0..10 { play_pan(edit rng) }
}

fn play_pan(edit rng: random.Rng) {
  options = brisk_options(edit rng)
  first = runner(edit rng)
  velocity = random_point(edit rng, 200.0)
  targets = ([first] + List.filled_by(8, id => wall(edit rng, id + 1, first, options))[..]).map(
    target => Target { ..target, velocity, priority: if target.id == 0 { -1 } else { 0 } }
  )

  // The runner starts alone, with no view. The walls arrive while it slides.
  var state = State(options)
  var before = step(edit state, 0s, targets[..1])
  for frame in 1..60 {
    now = 50ms * frame
    tags = step(edit state, now, flown(targets.first_items(1 + frame / 3), now), window)
    if tags[0].status is :yielding_to(rival) {
      if before.get(rival) is some(earlier) and earlier.status == :showing {
        expect earlier.side != tags[rival].side or earlier.offset != tags[rival].offset
      } else {
        expect overlap(tags[0].rect, tags[rival].rect)
      }

      return
    }

    before = tags
  }
}
