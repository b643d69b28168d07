// What's remembered about one tag between frames, and the limits on how quickly that can change.

import ../nametags { Options }
import ./fade { Level, full_level, fade_step, faded }
import ./geometry { Point }
import ./orbit { Orbit, Route, Side }

// Tags slide at this share of the limit, so that rounding doesn't take them over it.
pub const cruising_share = 0.9999

// One frame's time, and how much a tag may change in it.
pub data Tick { now: Duration, max_slide: F64, max_fade: Level }

pub fn Tick.new(previous: Duration?, now: Duration, options: Options) -> Tick {
  // Nothing was on show before the first frame, so its tags needn't fade in.
  elapsed = now - (previous else return Tick { now, max_slide: 0.0, max_fade: full_level(options) })
  max_fade = fade_step(elapsed, options)
  Tick { now, max_slide: options.max_speed * elapsed.float_seconds(), max_fade }
}

pub data Track {
  offset: Point = Point.zero(),
  route: Route,
  level: Level = 0,
  // When the tag took the space that it holds. It's none while the tag is hidden or fading out.
  held_since: Duration? = none,
  // When the tag last went from visible to hidden.
  hidden_at: Duration? = none,
  // When the tag last set off for another side.
  swapped_at: Duration? = none,
}

pub fn Track.new(side: Side) -> Track { Track { route: Route.resting_at(side) } }

pub fn Track.is_visible(self) -> Bool { @level > 0 }

// Says whether the tag is on show, and isn't fading out.
pub fn Track.has_place(self) -> Bool { @is_visible() and @held_since is not none }

// Says whether the tag was hidden too recently to return.
pub fn Track.is_waiting(self, now: Duration, options: Options) -> Bool {
  not @is_visible() and @hidden_at is some(time) and now - time < options.min_hidden_time
}

pub fn Track.may_swap(self, now: Duration, options: Options) -> Bool {
  not (@swapped_at is some(time) and now - time < options.min_swap_time)
}

// Returns how many seconds it is until the tag may swap sides.
pub fn Track.swap_wait(self, now: Duration, options: Options) -> F64 {
  time = @swapped_at else return 0.0
  max(options.min_swap_time - (now - time), 0s).float_seconds()
}

// Says whether the tag has waited long enough to go back to the preferred side.
pub fn Track.may_go_back(self, now: Duration, options: Options) -> Bool {
  wait = options.go_back_after else return false
  shown_at = @held_since else return false
  now - max(shown_at, @swapped_at else shown_at) >= wait
    and @is_visible()
    and @may_swap(now, options)
}

// Says whether a tag has kept to the speed limit and to its wait, from one frame to the next.
pub spec fn is_paced(before: Track, after: Track, tick: Tick, options: Options) -> Bool {
  if before.is_visible() {
    is_within(tick.max_slide, before.offset, after.offset)
      and (after.is_visible() or after.hidden_at == some(tick.now))
  } else {
    after.hidden_at == before.hidden_at
      and not (before.is_waiting(tick.now, options) and after.is_visible())
  }
}

// Says whether a visible tag has waited before it swapped sides, and has begun its next wait.
pub spec fn swaps_calmly(before: Track, after: Track, now: Duration, options: Options) -> Bool {
  if before.is_visible() and after.route.goal != before.route.goal {
    before.may_swap(now, options) and after.swapped_at == some(now)
  } else {
    after.swapped_at == before.swapped_at
  }
}

// Says whether the tag of a target that was left out is hidden, and still has its waits to serve.
pub spec fn is_left_out(before: Track?, after: Track?, now: Duration, options: Options) -> Bool {
  earlier = before else return after is none
  hidden_at = if earlier.is_visible() { some(now) } else { earlier.hidden_at }
  is_waiting = hidden_at is some(time) and now - time < options.min_hidden_time
  later = after else return not is_waiting and earlier.may_swap(now, options)
  not later.is_visible() and later.hidden_at == hidden_at and later.swapped_at == earlier.swapped_at
}

pub spec fn is_within(distance: F64, from: Point, to: Point) -> Bool {
  identical(from, to) or (to - from).length() <= distance
}

// Moves the tag along its route. One that can't be seen goes straight to the end.
pub fn Track.slide(edit self, orbit: Orbit, tick: Tick) {
  claim identical(self, Track { ..old self, offset: @offset, route: @route })
  claim @route.goal == old @route.goal
  claim if @is_visible() { is_within(tick.max_slide, old @offset, @offset) }

  if not @is_visible() {
    @offset = orbit.offset(@route.goal)
    @route = Route.resting_at(@route.goal)
    return
  }

  // A step so tiny that rounding takes it over the limit after all isn't taken.
  (offset, route) = orbit.slide(@offset, @route, tick.max_slide * cruising_share)
  if (offset - @offset).length() <= tick.max_slide {
    @offset = offset
    @route = route
  }
}

// Puts the tag on a route. One that can't be seen goes straight to the end, and that's not a swap.
pub fn Track.steer(edit self, route: Route, orbit: Orbit, now: Duration) {
  if not @is_visible() {
    @offset = orbit.offset(route.goal)
  } else if route.goal != @route.goal {
    @swapped_at = now
  }

  @route = route
}

// Fades the tag in if it holds space in this frame, and out if it doesn't.
pub fn Track.fade(edit self, holds_space: Bool, tick: Tick, options: Options) {
  spec was_visible = (old self).is_visible()

  claim identical(@offset, old @offset) and @route == old @route and @swapped_at == old @swapped_at
  claim (@held_since is not none) == holds_space
  claim @level == faded(old @level, tick.max_fade, holds_space, options)
  claim @hidden_at
    == if was_visible and not @is_visible() { some(tick.now) } else { old @hidden_at }

  @held_since = if holds_space { @held_since else tick.now } else { none }
  @set_level(faded(@level, tick.max_fade, holds_space, options), tick.now)
}

pub fn Track.hide(edit self, now: Duration) {
  @held_since = none
  @set_level(0, now)
}

// Every change of level comes through here, so that no tag is hidden without its wait starting.
fn Track.set_level(edit self, level: Level, now: Duration) {
  was_visible = @is_visible()
  @level = level
  if was_visible and not @is_visible() { @hidden_at = now }
}
