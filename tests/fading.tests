// Which tag fades when there's no room for both, how quickly, and when it returns.

import nametags { State, Options, Target, Tag, point }
import ./support/films { film, never_dims }
import ./support/helpers { named, target, giant, panel, given, step, opacities }

const options = Options { fade_time: 1s, min_hidden_time: 2s }
const small = target(1, 0.0, 0.0)

// A state in which the small tag and the giant's are both fully visible, far apart. When the giant
// then jumps into place, one of them has to go.
fn both_shown(chosen: Options) -> State {
  State(chosen)
    .next_frame(0s, [small, Target { ..giant(2, 1), position: point(9000.0, 0.0) }]).state
}

test "the lower priority yields, wherever it is in the list" {
  big = giant(2, each(1, Int.max_value()))
  lesser = Target { ..small, priority: each(0, Int.min_value()) }
  tags = State().next_frame(0s, [lesser, big]).tags
  expect opacities(tags) == [0.0, 1.0]
  expect tags[0].status == :yielding_to(1)
  expect opacities(State().next_frame(0s, [big, lesser]).tags) == [1.0, 0.0]
}

test "a newcomer fades in as the tag that it displaces fades out" {
  var state = State(options)
  expect opacities(step(edit state, 0s, [giant(2, -1)])) == [1.0]
  expect opacities(step(edit state, 250ms, [giant(2, -1), small])) == [0.75, 0.25]
  expect opacities(step(edit state, 750ms, [giant(2, -1), small])) == [0.25, 0.75]
  expect opacities(step(edit state, 9s, [giant(2, -1), small])) == [0.0, 1.0]
}

test "of equal priorities, the tag that was there first stays, and then the lowest id" {
  var state = State(options)
  _ = step(edit state, 0s, [giant(2, 0)])
  expect opacities(step(edit state, 5s, [small, giant(2, 0)])) == [0.0, 1.0]
  expect opacities(State().next_frame(0s, [small, giant(0, 0)]).tags) == [0.0, 1.0]
}

test "a collision dims a tag even if no time has passed" {
  var state = both_shown(options)
  expect opacities(step(edit state, 0s, [small, giant(2, 1)])) == [0.99, 1.0]
}

test "a hidden tag waits the minimum time, and no longer" {
  var state = both_shown(options)
  expect step(edit state, 1s, [small, giant(2, 1)])[0].opacity == 0.0

  waiting = step(edit state, 3s - 1us, [small])[0]
  expect waiting.status == :waiting and waiting.opacity == 0.0
  expect step(edit state, 3s, [small])[0].opacity > 0.0
}

test "a hidden tag waits even if it has become the most important, and another keeps its space" {
  // The panels leave room for one tag.
  frames = film(
    now => [named(1, 200.0, 200.0, priority: if now < 1500ms { 0 } else { 9 })]
      + given(now >= 1s, named(2, 200.0, 200.0, priority: 1))[..],
    _ => [
      panel(0.0, 195.0, 400.0, 400.0),
      panel(0.0, 0.0, 165.0, 400.0),
      panel(235.0, 0.0, 400.0, 400.0),
    ],
  )

  expect never_dims(frames[..50]) and frames[50][0].opacity < 1.0
  expect frames[58][0].opacity > 0.0 and frames[59][0].opacity == 0.0
  expect frames[60..=108].all(tags => tags[0].status == :waiting)
    and never_dims(frames[60..=108], 1)
  expect frames[109][0].status == :showing and frames[109][1].opacity < 1.0
  expect frames[118..].all(tags => opacities(tags) == [1.0, 0.0])
}

test "leaving a target out of a frame doesn't get around the wait" {
  var state = State(options)
  _ = step(edit state, 0s, [small])
  _ = step(edit state, 1s, [])
  _ = step(edit state, 2s, [])
  expect opacities(step(edit state, 2.5s, [small])) == [0.0]
  expect opacities(step(edit state, 3s, [small])) == [0.5]
}

test "a tag that has never been seen doesn't have to wait" {
  var state = State(options)
  _ = step(edit state, 0s, [small, giant(2, 1)])
  expect opacities(step(edit state, 250ms, [small])) == [0.25]
}

test "a tag that's still fading out recovers if its space comes free" {
  var state = both_shown(options)
  expect step(edit state, 500ms, [small, giant(2, 1)])[0].opacity == 0.5
  expect opacities(step(edit state, 750ms, [small])) == [0.75]
}

test "an unwanted tag fades out, and gives up its space" {
  var state = State(options)
  _ = step(edit state, 0s, [small, giant(2, 1)])
  tags = step(edit state, 250ms, [small, Target { ..giant(2, 1), is_wanted: false }])
  expect opacities(tags) == [0.25, 0.75]
  expect tags[1].status == :unwanted
}

test "with no fade time, tags switch at once" {
  var state = both_shown(Options { fade_time: 0s })
  expect opacities(step(edit state, 0s, [small, giant(2, 1)])) == [0.0, 1.0]
}

// The tag is unwanted from 20 ms until `back`.
fn film_absence(back: Duration) -> List<List<Tag>> {
  film(now => [Target { ..small, is_wanted: now == 0s or now >= back }], until: 20s)
}

test "a tag that has faded for the whole fade time is hidden, and waits before it returns" {
  frames = film_absence(220ms)
  expect frames[10][0].opacity == 0.0
  for frame, tags in frames { expect (tags[0].status == :waiting) == (11 <= frame <= 59) }
  expect frames[60][0].status == :showing and (frames[60][0].opacity - 0.1).abs() < 1e-15
  expect frames[68][0].opacity < 1.0 and frames[69][0].opacity == 1.0
}

test "a tag that recovers a frame earlier has no wait" {
  frames = film_absence(200ms)
  expect (frames[9][0].opacity - 0.1).abs() < 1e-15 and (frames[10][0].opacity - 0.2).abs() < 1e-15
  expect not frames.any(tags => tags[0].status == :waiting)
}
