// Random scenes whose targets fly straight, so that what's foreseen comes true.

import nametags { Options }
import random
import ./referee { Referee }
import ./scenes { brisk_options, random_target, random_view, formation, flown }

test "the rules hold for targets that cross each other's paths" (seed: u32) {
  var rng = random.new(seed), referee = Referee(brisk_options(edit rng))
  view = random_view(edit rng)
  targets = List.filled_by(12, id => random_target(edit rng, id))

  // They start far apart, and are closest together halfway through.
  for frame in -30..30 {
    _ = referee.play(100ms * frame, flown(targets, 100ms * frame), view)
  }
}

test "the rules hold for targets in formation, whose tags just touch" (seed: u32) {
  var rng = random.new(seed)
  var referee = Referee(Options { ..brisk_options(edit rng), gap: 0.0, spacing: 0.0 })
  view = random_view(edit rng)
  targets = formation(edit rng, 10)
  for frame in 0..20 {
    _ = referee.play(100ms * frame, flown(targets, 100ms * frame), view)
  }
}
