// Holds random scenes to the rules in NOTES.md.

import nametags { State, Options, Target, Tag, Rect, Point, Side, Status, point }
import random
import ../support/helpers { rect, step }
import ../support/referee { overlap, check_space }
import ../support/runs { Scene, play_scene, play_until_rest }
import ../support/scenes {
  pick, random_options, random_target, disturb, window, is_in_window, brisk_options, random_view,
}

test "the rules hold whatever the targets and the clock do" (seed: u32) { referee_crowd(seed) }

test "leaving a target out of a frame doesn't let its tag swap sides any sooner" {
  referee_crowd(2759171654)
}

fn referee_crowd(seed: u32) {
  var rng = random.new(seed)
  scene = Scene {
    options: random_options(edit rng),
    targets: List.filled_by(12, id => random_target(edit rng, id)),
    start: pick(edit rng, [0s, -1s, 24h * 365_000]),
    view: if seed % 3 == 0 { rect(-90.0, -90.0, 90.0, 90.0) } else { none },
    surprise: :missing_targets,
    frames: 60,
    frame_times: [0s, 1us, 16ms, 16ms, 16ms, 50ms, 50ms, 100ms, 700ms],
  }

  play_scene(edit rng, scene)
}

test "the most important tag never moves or dims" (seed: u32) {
  var rng = random.new(seed), state = State(random_options(edit rng))
  var targets = List.filled_by(12, id => random_target(edit rng, id))
  var first: Tag? = none
  for frame in 0..40 {
    for edit target in targets[1..] { disturb(edit rng, edit target, 50ms) }
    targets[0].priority = 4
    tag = step(edit state, 50ms * frame, targets)[0]
    first = first else tag
    expect tag == first and tag.opacity == 1.0
  }
}

test "the order of the list makes no difference to what's drawn" (seed: u32) {
  var rng = random.new(seed), state = State(random_options(edit rng)), other_state = copy state
  var targets = List.filled_by(12, id => random_target(edit rng, id))
  for frame in 0..30 {
    for edit target in targets { disturb(edit rng, edit target, 50ms) }
    var shuffled = copy targets
    rng.shuffle(edit shuffled)
    tags = step(edit state, 50ms * frame, targets)
    for tag in step(edit other_state, 50ms * frame, shuffled) {
      expect tag.rect == tags[tag.id].rect and tag.opacity == tags[tag.id].opacity
    }
  }
}

test "a view makes no difference to targets that are far from its edges" (seed: u32) {
  var rng = random.new(seed), state = State(random_options(edit rng)), other_state = copy state
  var targets = List.filled_by(12, id => random_target(edit rng, id))
  view = Rect { left: -1e9, top: -1e9, right: 1e9, bottom: 1e9 }
  for frame in 0..45 {
    for edit target in targets {
      disturb(edit rng, edit target, 50ms)

      // In the end, they stop one by one.
      if frame >= 30 + target.id { target.velocity = point(0.0, 0.0) }
    }

    now = 50ms * frame
    expect step(edit state, now, targets, view) == step(edit other_state, now, targets)
  }
}

test "a target that's far from the rest makes no difference to them" (seed: u32) {
  var rng = random.new(seed), state = State(brisk_options(edit rng)), other_state = copy state
  var targets = List.filled_by(16, id => random_target(edit rng, id))
  view = random_view(edit rng)
  for frame in 0..40 {
    for edit target in targets {
      if frame < 10 {
        disturb(edit rng, edit target, 100ms)
      } else {
        target.velocity = point(0.0, 0.0)
      }
    }

    far_off = Target { ..random_target(edit rng, 16), position: point(1e9, 1e9) }
    now = 100ms * frame
    tags = step(edit state, now, targets, view)
    others = step(edit other_state, now, targets + [far_off], view)
    expect tags.map(tag => (tag.rect, tag.opacity))
      == others[..16].map(tag => (tag.rect, tag.opacity))
  }
}

fn still_target(edit rng: random.Rng, id: Int) -> Target {
  Target {
    ..random_target(edit rng, id),
    position: point((rng.float() - 0.5) * 300.0, (rng.float() - 0.5) * 120.0),
    velocity: point(0.0, 0.0),
  }
}

// Plays frames that are all alike, until the tags have come to rest. Returns each frame's tags.
fn settle_in_window(edit state: State, targets: [Target]) -> List<List<Tag>> {
  last = state.time else 0s
  frames = play_until_rest(
    start: last + 100ms,
    frame_time: 100ms,
    quiet: 1.6s,
    deadline: last + 60s,
    play: now => step(edit state, now, targets, window),
  )

  later = last + 100ms * frames.size + 1h
  expect frames.last() == some(step(edit state, later, targets, window))
  frames
}

fn rect_on(side: Side, target: Target, options: Options) -> Rect {
  (width, height) = (target.tag_size.x, target.tag_size.y)
  x = target.position.x + side.x * (width / 2.0 + target.radius + options.gap)
  y = target.position.y + side.y * (height / 2.0 + target.radius + options.gap)
  Rect {
    left: x - width / 2.0,
    top: y - height / 2.0,
    right: x + width / 2.0,
    bottom: y + height / 2.0,
  }
}

// Says whether a tag could slide from its side into the window, and at most touch each wall.
fn has_way_in(from: Side, target: Target, walls: [Tag], options: Options) -> Bool {
  for turn in [1, -1] {
    var here = rect_on(from, target, options)
    for steps in 0..8 {
      there = rect_on(Side.all[(Int(from) + turn * steps).floor_mod(8)], target, options)
      swept = Rect {
        left: min(here.left, there.left),
        top: min(here.top, there.top),
        right: max(here.right, there.right),
        bottom: max(here.bottom, there.bottom),
      }

      if walls.any(wall => overlap(wall.rect, swept.grown_by(-1e-9))) { break }
      if is_in_window(there) { return true }
      here = there
    }
  }

  false
}

test "among tags that keep still, one gets into view if it can, and never fades" (seed: u32) {
  var rng = random.new(seed)
  for _ in 0..20 {
    options = brisk_options(edit rng)
    play_way_in(options, List.filled_by(9, id => still_target(edit rng, id)))
  }
}

test "a tag gets into view past rows of tags that it just touches, and never fades" (seed: u32) {
  var rng = random.new(seed)
  for _ in 0..20 {
    // Sums of whole numbers are exact, and those with a fraction are rounded.
    shift = pick(edit rng, [0.0, rng.float()])
    targets = List.filled_by(9, id => Target {
      id,
      position: point(F64(rng.below(15) * 20 - 140) + shift, F64(rng.below(11) * 10 - 50) + shift),
      tag_size: point(pick(edit rng, [40.0, 80.0]), 20.0),
    })

    play_way_in(brisk_options(edit rng), targets)
  }
}

fn place_of(tag: Tag) -> (Point, Side, F64, Status) {
  (tag.offset, tag.side, tag.opacity, tag.status)
}

// The first target's tag is the least important.
fn play_way_in(options: Options, take targets: List<Target>) {
  var state = State(options)
  targets[0].priority = -1

  // The first frame has no view. The tags that are in the window then have no reason to move.
  first = step(edit state, 0s, targets)
  if first[0].opacity == 0.0 { return }
  walls = first[1..].filter(tag => tag.opacity == 1.0 and is_in_window(tag.rect))
  frames = settle_in_window(edit state, targets[..1] + walls.map(wall => targets[wall.id]))

  // A wall gets its rim back if the tag that it touched has gone.
  expect frames[0][1..].map(place_of) == walls.map(place_of)
  for tags in frames {
    expect tags[0].opacity == 1.0 and tags[1..] == frames[0][1..]
  }

  last = frames[frames.size - 1][0]
  if has_way_in(first[0].side, targets[0], walls, options) {
    expect is_in_window(last.rect)
  } else {
    expect place_of(last) == place_of(first[0]) and frames.all(tags => tags[0] == last)
  }
}

test "with a view, tags come to rest wherever a stop finds them" (seed: u32) {
  var rng = random.new(seed)
  for _ in 0..5 { play_stop(edit rng) }
}

fn play_stop(edit rng: random.Rng) {
  options = brisk_options(edit rng)
  var state = State(options), targets = List.filled_by(16, id => random_target(edit rng, id))
  for frame in 0..10 {
    for edit target in targets { disturb(edit rng, edit target, 100ms) }
    _ = step(edit state, 100ms * frame, targets, window)
  }

  for edit target in targets { target.velocity = point(0.0, 0.0) }
  tags = settle_in_window(edit state, targets).pop() else panic("there were frames")

  // No tag that rests on a side is left outside with a way in.
  for index, tag in tags {
    target = targets[index]
    place = rect_on(tag.side, target, options)
    is_on_side = point(tag.rect.left - place.left, tag.rect.top - place.top).length() < 1e-9
    if tag.opacity == 0.0 or is_in_window(tag.rect) or not is_on_side { continue }
    walls = tags.filter(other => {
      other.id != tag.id and other.opacity == 1.0 and targets[other.id].priority >= target.priority
    })

    expect not has_way_in(tag.side, target, walls, options)
  }
}

test "among still targets, a tag never fades by sliding into tags that keep still" (seed: u32) {
  var rng = random.new(seed)
  for _ in 0..5 { play_arrivals(edit rng) }
}

fn play_arrivals(edit rng: random.Rng) {
  // The first frame has no view, so that tags set off together. The rest arrive while they slide.
  var state = State(brisk_options(edit rng))
  targets = List.filled_by(16, id => still_target(edit rng, id))
  frames = List.filled_by(40, frame => {
    step(
      edit state,
      50ms * frame,
      targets.first_items(6 + frame),
      if frame > 0 { window } else { none },
    )
  })

  for frame in 1..frames.size - 1 {
    (before, tags, after) = (frames[frame - 1], frames[frame], frames[frame + 1])
    for id, earlier in before {
      if earlier.opacity < 1.0 or tags[id].opacity == 1.0 { continue }

      // A tag that's as important has come down on it, or is on the move.
      expect tags.any(other => {
        is_moving = other.rect != after[other.id].rect
          or (before.get(other.id) is some(last) and last.rect != other.rect)

        other.id != id
          and other.status == :showing
          and targets[other.id].priority >= targets[id].priority
          and (is_moving
            or (not had_place(before, other.id) and overlap(other.rect, tags[id].rect)))
      })
    }
  }
}

fn had_place(tags: [Tag], id: Int) -> Bool { tags.get(id) is some(tag) and tag.status == :showing }

test "the largest and smallest numbers that are allowed give finite answers" (seed: u32) {
  view: Rect? = each(none, Rect { left: 0.0, top: -1e15, right: F64.infinity(), bottom: 1.0 })
  var rng = random.new(seed)
  lengths = [0.0, 5e-324, 1e-160, 1.0, 1e15]
  numbers = [-1e15, -1.0, 0.0, 5e-324, 1e15]
  times = [0s, 1us, 1s, Duration.from_seconds(Int.max_value())]
  var now = pick(edit rng, [0s, -times[3]])
  var state = State(Options {
    look_ahead: pick(edit rng, times),
    max_speed: pick(edit rng, lengths),
    fade_time: pick(edit rng, times),
    gap: pick(edit rng, lengths),
    spacing: pick(edit rng, lengths),
  })

  for _ in 0..10 {
    now += pick(edit rng, times)
    targets = List.filled_by(5, id => Target {
      id,
      position: point(pick(edit rng, numbers), pick(edit rng, numbers)),
      velocity: point(pick(edit rng, numbers), pick(edit rng, numbers)),
      tag_size: point(pick(edit rng, lengths), pick(edit rng, lengths)),
      radius: pick(edit rng, lengths),
    })

    tags = step(edit state, now, targets, view)
    check_space(targets, tags)
    for tag in tags {
      corners = [point(tag.rect.left, tag.rect.top), point(tag.rect.right, tag.rect.bottom)]
      expect (corners[..] + [tag.leader.from, tag.leader.to]).all(end => end.length().is_finite())
    }
  }
}

test "a tag that isn't wanted makes no more difference than one that's left out" (seed: u32) {
  var rng = random.new(seed)
  var state =
    State(Options { ..random_options(edit rng), go_back_after: pick(edit rng, [none, some(0s)]) })
  var targets = List.filled_by(16, id => random_target(edit rng, id))
  view = random_view(edit rng)
  for frame in 0..30 {
    for edit target in targets {
      disturb(edit rng, edit target, 50ms)
      if rng.chance(0.1) { target.is_wanted = not target.is_wanted }
    }

    alone = state.next_frame(50ms * frame, targets.filter(target => target.is_wanted), view).tags
    tags = step(edit state, 50ms * frame, targets, view)
    for tag in alone {
      expect (tag.rect, tag.side, tag.opacity)
        == (tags[tag.id].rect, tags[tag.id].side, tags[tag.id].opacity)
    }
  }
}
