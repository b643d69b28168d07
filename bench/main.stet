// Times frames of wandering targets, and reports how calm their tags were. Then it times still
// targets under a camera that zooms or turns.

import math { tau }
import nametags { State, Options, Target, Obstacle, Tag, Rect, point }
import random

const frames_per_second = 60

data Tally { shown: Int = 0, above: Int = 0, swaps: Int = 0, hides: Int = 0, overlaps: Int = 0 }

fn Tally.add(edit self, before: [Tag], after: [Tag]) {
  for index, tag in after {
    if tag.opacity == 1.0 { @shown += 1 }
    if tag.opacity == 1.0 and tag.side == :above { @above += 1 }
    earlier = before.get(index) else continue
    if earlier.opacity > 0.0 and tag.side != earlier.side { @swaps += 1 }
    if earlier.opacity > 0.0 and tag.opacity == 0.0 { @hides += 1 }
    if tag.status is :yielding_to(rival) and tag.opacity > 0.0 {
      if tag.rect.overlaps(after[rival].rect) { @overlaps += 1 }
    }
  }
}

fn scatter(count: Size, width: F64, height: F64) -> List<Target> {
  var rng = random.new(1)
  List.filled_by(count, id => {
    heading = rng.float() * tau
    Target {
      id,
      position: point(rng.float() * width, rng.float() * height),
      velocity: point(heading.cos(), heading.sin()).scale(20.0 + rng.float() * 60.0),
      tag_size: point(40.0 + rng.float() * 50.0, 16.0),
      priority: rng.below(100),
    }
  })
}

fn panels(count: Size, width: F64, height: F64) -> List<Obstacle> {
  var rng = random.new(2)
  List.filled_by(count, _ => {
    center = point(rng.float() * width, rng.float() * height)
    Obstacle { rect: Rect.around(center, point(rng.float(), rng.float()).scale(200.0)) }
  })
}

// Each target turns gently, so that no forecast is quite right.
fn wander(edit target: Target) {
  turn = F64(target.id % 7 - 3) / 6.0 / F64(frames_per_second)
  (x, y) = (target.velocity.x, target.velocity.y)
  target.velocity = point(x * turn.cos() - y * turn.sin(), x * turn.sin() + y * turn.cos())
  target.position += target.velocity.scale(1.0 / F64(frames_per_second))
}

fn run(
  count: Size,
  width: F64,
  height: F64,
  seconds: Int,
  is_cluttered: Bool = false,
  go_back_after: Duration? = none,
) {
  var targets = scatter(count, width, height)
  var state = State(Options { go_back_after })
  var last = List<Tag>()
  obstacles = panels(if is_cluttered { count / 10 } else { 0 }, width, height)
  if is_cluttered {
    targets = targets.map(target => Target { ..target, radius: 12.0, is_marked: true })
  }

  var tally = Tally {}, spent = 0s
  frames = seconds * frames_per_second
  for number in 0..frames {
    start = Clock.monotonic()
    frame = state.next_frame(1s * number / frames_per_second, targets, none, obstacles)
    spent += Clock.monotonic() - start

    tally.add(last, frame.tags)
    state = frame.state
    last = frame.tags
    for edit target in targets { wander(edit target) }
  }

  shown_minutes = F64(tally.shown) / F64(frames_per_second * 60)
  clutter = if is_cluttered { ", marked, among {obstacles.size} obstacles" } else { "" }
  going_back = if go_back_after is some(wait) { ", going back after {wait}" } else { "" }
  Console.print("""
    {count} targets in {width} by {height}{clutter}{going_back}: {spent / frames} a frame, {tally.shown / frames} shown, {100 * tally.above / tally.shown}% above
      for each minute shown: {(F64(tally.swaps) / shown_minutes).to_fixed(1)} swaps, {(F64(tally.hides) / shown_minutes).to_fixed(1)} hides, {(F64(tally.overlaps) / shown_minutes).to_fixed(1)} frames overlapped while fading
    """)
}

// In a second, distances from the middle grow by a factor of e^`zoom`, and turn by `turn` radians.
fn run_camera(count: Size, width: F64, height: F64, zoom: F64, turn: F64) {
  first = scatter(count, width, height)
  middle = point(width, height).scale(0.5)
  frames = frames_per_second / 2
  var state = State(), spent = 0s
  for number in 0..=frames {
    now = 1s * number / frames_per_second
    time = now.float_seconds()
    change = point((turn * time).cos(), (turn * time).sin()).scale((zoom * time).exp())
    targets = first.map(target => {
      position = (target.position - middle).rotate(change)
      velocity = if number > 0 { position.rotate(point(zoom, turn)) } else { point(0.0, 0.0) }
      Target { ..target, position, velocity }
    })

    start = Clock.monotonic()
    state = state.next_frame(now, targets).state
    if number > 0 { spent += Clock.monotonic() - start }
  }

  Console.print(
    "{count} targets in {width} by {height}, zoom {zoom}, turn {turn}: {spent / frames} a frame"
  )
}

fn main() {
  run(100, 1920.0, 1080.0, 10)
  run(100, 1920.0, 1080.0, 10, go_back_after: 2s)
  run(1000, 1920.0, 1080.0, 10)
  run(1000, 1920.0, 1080.0, 10, go_back_after: 2s)
  run(10_000, 1920.0, 1080.0, 2)
  run(10_000, 19_200.0, 10_800.0, 2)
  run(10_000, 19_200.0, 10_800.0, 2, go_back_after: 500ms)
  run(10_000, 19_200.0, 10_800.0, 2, is_cluttered: true)
  run(100_000, 60_000.0, 34_000.0, 1)
  run(100_000, 60_000.0, 34_000.0, 1, go_back_after: 0s)
  run(100_000, 60_000.0, 34_000.0, 1, is_cluttered: true)
  for (zoom, turn) in [(0.0, 0.0), (-0.7, 0.0), (0.7, 0.0), (0.0, 1.0)] {
    run_camera(1000, 1920.0, 1080.0, zoom, turn)
    run_camera(10_000, 19_200.0, 10_800.0, zoom, turn)
    run_camera(100_000, 60_000.0, 34_000.0, zoom, turn)
  }
}
