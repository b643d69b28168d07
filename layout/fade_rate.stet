// Shows that counting levels fades a tag at the rate that `fade_time` gives. Only claims use this.

part of fade

// The most that rounding can add to a change in opacity, or take from it.
pub const rounding = 1e-13

// Returns how much of a whole fade fits between two frames.
pub spec fn share_of_fade(elapsed: Duration, fade_time: Duration) -> F64 {
  if elapsed >= fade_time { 1.0 } else { elapsed.float_seconds() / fade_time.float_seconds() }
}

// Says whether an opacity has risen, or else fallen, by `most`, apart from a first dip.
pub spec fn keeps_rate(before: F64, after: F64, most: F64, is_showing: Bool) -> Bool {
  min(before - most, 0.99) - rounding <= after <= before + most + rounding
    and (before != 0.0 or after <= most + rounding)
    and if is_showing {
      after >= min(before + most, 1.0) - rounding
    } else {
      after <= max(before - most, 0.0) + rounding
    }
}

pub proof fn levels_keep_rate(level: Level, elapsed: Duration, is_showing: Bool, options: Options) {
  require elapsed >= 0s

  spec step = fade_step(elapsed, options)
  claim keeps_rate(
    opacity_at(level, options),
    opacity_at(faded(level, step, is_showing, options), options),
    share_of_fade(elapsed, options.fade_time),
    is_showing,
  )

  full = full_level(options)
  start = min(level, full)
  before = opacity_at(level, options)
  after = opacity_at(faded(level, step, is_showing, options), options)
  change = opacity_at(step, options)
  prove identical(before, opacity_at(start, options))
  if is_showing and start + step <= full {
    opacities_add(start, step, options)
    prove is_stepped(before, after, change, is_showing)
  } else if is_showing {
    opacities_add(start, full - start, options)
    opacities_add(full - start, start + step - full, options)
    prove is_stepped(before, after, change, is_showing)
  } else if start < step {
    opacities_add(start, step - start, options)
    prove is_stepped(before, after, change, is_showing)
  } else {
    rest = opacity_at(start - step, options)
    opacities_add(start - step, step, options)
    if start - step > yielding_level(options) {
      opacities_add(yielding_level(options), start - step - yielding_level(options), options)
      prove after == 0.99 and rest >= 0.99 - 1.5e-14
    } else {
      prove after == rest and rest <= 0.99
    }

    steps_down(before, after, change, rest)
  }

  step_is_share(elapsed, options)
  steps_keep_rate(before, after, change, share_of_fade(elapsed, options.fade_time), is_showing)
}

spec fn is_stepped(before: F64, after: F64, change: F64, is_showing: Bool) -> Bool {
  exact = if is_showing { min(before + change, 1.0) } else { min(max(before - change, 0.0), 0.99) }
  (after - exact).abs() <= 3e-14
}

proof fn steps_down(before: F64, after: F64, change: F64, rest: F64) {
  require 0.0 <= before <= 1.0, 0.0 <= change <= 1.0, 0.0 <= rest <= 1.0
  require (before - (rest + change)).abs() <= 1e-14
  require (after == 0.99 and rest >= 0.99 - 1.5e-14) or (after == rest and rest <= 0.99)

  claim is_stepped(before, after, change, is_showing: false)
}

proof fn steps_keep_rate(before: F64, after: F64, change: F64, most: F64, is_showing: Bool) {
  require 0.0 <= before <= 1.0, 0.0 <= after <= 1.0, 0.0 <= change <= 1.0, 0.0 <= most <= 1.0
  require is_stepped(before, after, change, is_showing), (change - most).abs() <= 1e-14

  claim keeps_rate(before, after, most, is_showing)
}

// Returns the share of a whole fade that a level stands for, with no care for 0.99 or 1.
spec fn share_at(level: Level, options: Options) -> F64 {
  micros_in(level) / F64(fade_micros(options))
}

proof fn opacity_is_share(level: Level, options: Options) {
  require level <= full_level(options)

  claim (opacity_at(level, options) - share_at(level, options)).abs() <= 2e-15
}

proof fn shares_add(a: Level, b: Level, options: Options) {
  require a + b <= full_level(options)

  claim (share_at(a + b, options) - (share_at(a, options) + share_at(b, options))).abs() <= 3e-15
}

// Apart from rounding, opacities add up as their levels do.
proof fn opacities_add(a: Level, b: Level, options: Options) {
  require a + b <= full_level(options)

  claim (opacity_at(a + b, options) - (opacity_at(a, options) + opacity_at(b, options))).abs()
    <= 1e-14

  opacity_is_share(a, options)
  opacity_is_share(b, options)
  opacity_is_share(a + b, options)
  shares_add(a, b, options)
}

proof fn step_is_share(elapsed: Duration, options: Options) {
  require elapsed >= 0s

  spec step = fade_step(elapsed, options)
  claim 0.0 <= share_of_fade(elapsed, options.fade_time) <= 1.0
  claim (opacity_at(step, options) - share_of_fade(elapsed, options.fade_time)).abs() <= 1e-14

  opacity_is_share(step, options)
}
