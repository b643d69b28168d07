// Random scenes in which a tag has reason for an errand, and its neighbor has to dodge.

import nametags { State, Options, Target, Obstacle, Tag, Rect, point }
import random
import ../support/films { never_dims }
import ../support/helpers { named, buoy, given, drifted, step }
import ../support/paths { offset_on }
import ../support/scenes { pick, random_point }

test "a tag waits sooner than have a neighbor pass over its best dodge for a worse one" {
  var rng = random.new(105905975)
  for _ in 0..30 { random_errand(edit rng).judge() }
}

test "no tag fades that wouldn't have, if its neighbor hadn't gone back or slid off a mark" (
  seed: u32,
) {
  set_time_limit(120s)
  var rng = random.new(seed)
  for _ in 0..30 { random_errand(edit rng).judge() }
}

// Tag 0 has reason to move from 1 s, and something is thrown at its neighbor. Either a mark comes
// under `cause`, or there's a post there in the first frame.
data Errand {
  targets: List<Target>,
  obstacles: List<Obstacle>,
  cause: Rect,
  is_for_mark: Bool,
  max_speed: F64,
}

fn random_errand(edit rng: random.Rng) -> Errand {
  widths = [60.0, 100.0, 160.0]
  first = named(0, 0.0, 0.0, priority: 1, width: pick(edit rng, widths))
  spot = random_point(edit rng, 1.0).times(point(400.0, 100.0))
  neighbor =
    named(1, spot.x, spot.y, priority: pick(edit rng, [0, 2]), width: pick(edit rng, widths))

  velocity = random_point(edit rng, 200.0)
  impact = spot + point(0.0, -20.0) - velocity.scale(2.2 + rng.float())
  thrown = Obstacle { rect: Rect.around(impact, random_point(edit rng, 120.0).abs()), velocity }
  wall = Rect.around(spot + random_point(edit rng, 200.0), random_point(edit rng, 100.0).abs())
  under = point(0.0, -20.0) + random_point(edit rng, 1.0).times(first.tag_size)
  Errand {
    targets: [first, neighbor],
    obstacles: [thrown, Obstacle { rect: wall }],
    cause: Rect.around(under, random_point(edit rng, 100.0).abs()),
    is_for_mark: rng.chance(0.5),
    max_speed: pick(edit rng, [90.0, 180.0]),
  }
}

// Plays frames 50 ms apart for 5 s. Tag 0 isn't wanted from the frame `gone`.
fn Errand.film(self, has_reason: Bool, gone: Int = 100) -> List<List<Tag>> {
  go_back_after: Duration? = if has_reason and not @is_for_mark { 1s } else { none }
  var state = State(Options { max_speed: @max_speed, go_back_after })
  List.filled_by(100, frame => {
    now = 50ms * frame
    mark = buoy(2, @cause.center().x, @cause.center().y, has_reason and @is_for_mark and now >= 1s)
    post = given(frame == 0 and not @is_for_mark, Obstacle { rect: @cause })
    first = Target { ..@targets[0], is_wanted: frame < gone }
    step(edit state, now, [first, @targets[1], mark], none, drifted(@obstacles, now) + post)
  })
}

// This goes only by what's drawn, with the reason to move and without.
fn Errand.judge(self) {
  (plain, frames) = (@film(has_reason: false), @film(has_reason: true))
  if not (never_dims(plain) and never_dims(plain, 1)) { return }

  // It has to be tag 0 that sets off, and not for a dodge, which may displace a lesser tag.
  start = List.filled_by(100, frame => frames[frame] != plain[frame]).find(true) else return
  if start == 0 or frames[start][1] != plain[start][1] { return }
  if plain[start][0].side != plain[start - 1][0].side { return }

  // Its way isn't to blame for what would happen to the neighbor if it had gone altogether.
  if not never_dims(@film(has_reason: true, gone: start), 1) { return }

  // A collision that's later than a look-ahead after the arrival is an ordinary one. It takes 200
  // ms to fade for it, and a dodge from it may displace the neighbor.
  sliding = frames[start..]
  arrival = sliding.find_where(
    tags => tags[0].offset == offset_on(tags[0].side, @targets[0], Options {})
  ) else return
  for frame, tags in sliding.first_items(arrival + 15) {
    if frame >= arrival and tags[0].side != sliding[max(arrival - 1, 0)][0].side { break }
    expect tags[0].opacity == 1.0 and tags[1].opacity == 1.0
  }
}
