import random
import vectors { vec2 }

// Returns when two rectangles first touch, if they do by this time. The numbers in these tests are
// small and whole, so equal times come out equal.
fn first_touch(a: Mover, b: Mover, until: F64) -> F64? {
  closing = a.velocity - b.velocity
  spans = [
    (b.rect.left - a.rect.right, b.rect.right - a.rect.left, closing.x),
    (b.rect.top - a.rect.bottom, b.rect.bottom - a.rect.top, closing.y),
  ]

  var from = 0.0, to = until
  for (near, far, speed) in spans {
    if speed == 0.0 and (near > 0.0 or far < 0.0) { return none }
    if speed == 0.0 { continue }
    from = max(from, min(near / speed, far / speed))
    to = min(to, max(near / speed, far / speed))
  }

  if from <= to { from } else { none }
}

fn whole_point(edit rng: random.Rng, spread: Int) -> Point {
  vec2(F64(rng.below(2 * spread + 1) - spread), F64(rng.below(2 * spread + 1) - spread))
}

// The camera may zoom and turn, and a few move far faster than the rest.
fn random_movers(edit rng: random.Rng, count: Size) -> List<Mover> {
  camera = whole_point(edit rng, 2)
  List.filled_by(count, _ => {
    center = whole_point(edit rng, 60)
    velocity = center.rotate(camera) + whole_point(edit rng, if rng.chance(0.05) { 99 } else { 2 })
    Mover { rect: Rect.around(center, whole_point(edit rng, 6).abs()), velocity }
  })
}

test "an index finds what a plain search does, and which is met first" (seed: u32, count: u8) {
  var rng = random.new(seed)
  movers = random_movers(edit rng, count)
  var index = MotionIndex(movers, F64(rng.below(4))), plain = Map<Int, Mover>()
  for mover in movers {
    until = F64(rng.below(13)) / 4.0
    met = plain.filter_map((item, other) => (try first_touch(mover, other, until), item))
    expect index.meeting(mover, until).sorted() == met.map(((_, item)) => item).sorted()

    first = index.find_meeting(mover, until, :first, item => first_touch(mover, plain[item], until))
    expect first.map(((_, time)) => time) == met.map(((time, _)) => time).min()

    // An item needn't move as it was expected to.
    item = rng.below(count)
    plain[item] = movers[if rng.chance(0.9) { item } else { rng.below(count) }]
    index.put(item, plain[item])
  }
}

test "a search looks no further once it has met what it's after" {
  pile = List.filled(100, Mover { rect: Rect.at(vec2(0.0, 0.0)), velocity: vec2(0.0, 0.0) })
  var index = MotionIndex(pile, 1.0), looks = 0
  for item, mover in pile { index.put(item, mover) }
  _ = index.find_meeting(pile[0], 1.0, each(Sought.any_by(0.5), Sought.any_at_all), _ => {
    looks += 1
    0.5
  })

  expect looks == 1
}
