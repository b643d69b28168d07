// Fades that are cut into frames at random, against a count in whole numbers.

import nametags { State, Options, Target }
import random
import ../support/helpers { target, step }
import ../support/scenes { pick }

test "a fade ends just on time, however it's cut into frames and wherever it began" (seed: u32) {
  var rng = random.new(seed)
  fade_time = pick(edit rng, [1us, 7us, 16_667us, 200ms, 1s / 3, 24h * 365 * 3000])
  small = target(1, 0.0, 0.0)
  var state = State(Options { fade_time, min_hidden_time: 0s }), now = 0s
  _ = step(edit state, now, [small])

  // The model counts in hundredths of a microsecond, so that 0.99 is exact too.
  whole = 100 * i128(fade_time.micros())
  var level = whole
  for _ in 0..20 {
    // Each run of frames has just the time to end its fade, or a microsecond less, or is cut short.
    is_wanted = rng.chance(0.5)
    needed = Int(((if is_wanted { whole - level } else { level }) + 99) / 100)
    var left = pick(edit rng, [needed, max(needed - 1, 0), rng.below(needed + 1)])
    for frames in reverse 1..=1 + rng.below(12) {
      elapsed = if frames > 1 and rng.chance(0.2) { 0 } else { left / frames }
      left -= elapsed
      now += 1us * elapsed
      change = 100 * i128(elapsed)
      level = if is_wanted { min(level + change, whole) } else { max(level - change, 0) }
      if not is_wanted { level = min(level, whole / 100 * 99) }

      opacity = step(edit state, now, [Target { ..small, is_wanted }])[0].opacity
      expect (opacity == 0.0) == (level == 0) and (opacity == 1.0) == (level == whole)
      expect (opacity - F64(level) / F64(whole)).abs() < 1e-14
    }

    // The clock only lasts for 36,000 years.
    if now > 24h * 365 * 30_000 { break }
  }
}
