// How far a tag has faded in. That's counted in whole numbers, and the opacity is worked out from
// the count. A sum of floats would miss 0 and 1, and so a fade wouldn't end on time.

part fade_rate

import ../nametags { Options }

// The time that a tag would take to fade out. It's in hundredths of a microsecond, so that 99% of
// any fade is exact.
pub type Level = i128 where 0 <= it <= 100 << 60

// The most opacity that a tag can have once it has given up its space. This keeps it from looking
// fully visible when frames are very close together.
const yielding_opacity = 0.99

const nearly_opaque = 1.0 - F64.epsilon()

// Even a fade that takes no time needs two levels.
fn fade_micros(options: Options) -> Int { max(options.fade_time.micros(), 1) }

pub fn full_level(options: Options) -> Level { 100 * i128(fade_micros(options)) }

fn yielding_level(options: Options) -> Level { 99 * i128(fade_micros(options)) }

// Returns how much of a fade fits in this time.
pub fn fade_step(elapsed: Duration, options: Options) -> Level {
  if elapsed >= options.fade_time { full_level(options) } else { 100 * i128(elapsed.micros()) }
}

// Returns the level of a tag that has faded by `step`: in if it's showing, and otherwise out.
pub fn faded(level: Level, step: Level, is_showing: Bool, options: Options) -> Level {
  full = full_level(options)
  if is_showing { return min(level + step, full) }
  min(max(min(level, full) - step, 0), yielding_level(options))
}

pub fn opacity_at(level: Level, options: Options) -> F64 {
  claim 0.0 <= result <= 1.0
  claim (result == 0.0) == (level == 0) and (result == 1.0) == (level >= full_level(options))
  claim if level <= yielding_level(options) { result <= 0.99 }

  if level >= full_level(options) { return 1.0 }
  if level == yielding_level(options) { return yielding_opacity }
  micros = micros_in(level)

  // In a fade that takes years, rounding could reach either mark too soon.
  most = if level < yielding_level(options) { yielding_opacity } else { nearly_opaque }
  min(micros / F64(fade_micros(options)), most)
}

// This goes by way of Ints, since the prover can't follow an i128 into a float.
fn micros_in(level: Level) -> F64 {
  claim if level == 0 { result == 0.0 } else { 0.009 <= result <= 2e18 }

  F64(Int(level / 100)) + F64(Int(level % 100)) / 100.0
}
