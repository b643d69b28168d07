// Random scenes in which one tag, the runner, heads into view while the targets move. These go only
// by what's drawn.

import nametags { State, Options, Target, point }
import random
import ../support/helpers { flown, step }
import ../support/paths { offset_on }
import ../support/referee { overlap }
import ../support/scenes { pick, random_point, random_target, window, brisk_options }

// Returns a target near the window's left edge, whose tag is the least important.
fn runner(edit rng: random.Rng) -> Target {
  position = point(window.left, 0.0) + random_point(edit rng, 60.0)
  Target { ..random_target(edit rng, 0), position, priority: -1 }
}

// Returns a target whose tag is near the runner's. Its other sides are so far off that the view
// never moves it away.
fn wall(edit rng: random.Rng, id: Int, runner: Target, options: Options) -> Target {
  target = Target { ..random_target(edit rng, id), radius: 1e5 }
  place = runner.position + random_point(edit rng, 200.0)
  Target { ..target, position: place - offset_on(options.preferred_side, target, options) }
}

test "a way into view is safe from targets that cross it, to its end and a look-ahead after" (
  seed: u32,
) {
  var rng = random.new(seed)
  for _ in 0..10 { play_crossings(edit rng) }
}

fn play_crossings(edit rng: random.Rng) {
  options = Options { ..brisk_options(edit rng), look_ahead: pick(edit rng, [0s, 100ms, 1s]) }
  first = runner(edit rng)
  targets = [first] + List.filled_by(3, id => wall(edit rng, id + 1, first, options))[..]

  // The walls are nearest to the runner a second after the start.
  start = [first] + flown(targets[1..], -1s)[..]
  var state = State(options), safe_until = 0s, is_on_way_in = false
  var before = step(edit state, 0s, start)
  for frame in 1..60 {
    now = 50ms * frame
    unseen = state.next_frame(now, flown(start, now)).tags[0]
    tags = step(edit state, now, flown(start, now), window)

    // A wall that dodges another, or that appears, gives no warning.
    if tags[1..].any(
      tag => tag.side != before[tag.id].side or tag.status != before[tag.id].status
    ) {
      return
    }

    // It has set off for the view if it wouldn't have swapped sides without one.
    tag = tags[0]
    if before[0].opacity > 0.0 and tag.side != before[0].side {
      is_on_way_in = unseen.side == before[0].side
    }

    if is_on_way_in and (tag.offset - offset_on(tag.side, first, options)).length() > 1e-9 {
      safe_until = now + max(options.look_ahead - options.fade_time, 0s)
    }

    if now <= safe_until { expect tag.status == :showing }
    before = tags
  }
}

test "while the camera pans, a tag only fades if a more important one lands on it or slides at it" (
  seed: u32,
) {
  var rng = random.new(seed)
  for _ in 0..10 { play_pan(edit rng) }
}

fn play_pan(edit rng: random.Rng) {
  options = brisk_options(edit rng)
  first = runner(edit rng)
  velocity = random_point(edit rng, 200.0)
  targets = ([first] + List.filled_by(8, id => wall(edit rng, id + 1, first, options))[..]).map(
    target => Target { ..target, velocity, priority: if target.id == 0 { -1 } else { 0 } }
  )

  // The runner starts alone, with no view. The walls arrive while it slides.
  var state = State(options)
  var before = step(edit state, 0s, targets[..1])
  for frame in 1..60 {
    now = 50ms * frame
    tags = step(edit state, now, flown(targets.first_items(1 + frame / 3), now), window)
    if tags[0].status is :yielding_to(rival) {
      if before.get(rival) is some(earlier) and earlier.status == :showing {
        expect earlier.side != tags[rival].side or earlier.offset != tags[rival].offset
      } else {
        expect overlap(tags[0].rect, tags[rival].rect)
      }

      return
    }

    before = tags
  }
}
