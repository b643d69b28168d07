import random
import vectors { vec2 }

test "an index finds what a plain search does" (seed: u32, count: u8) {
  var rng = random.new(seed)

  // Whole numbers on a small field make many ties and shared edges.
  points = List.filled_by(count, _ => vec2(F64(rng.below(40)), F64(rng.below(40))))
  var index = RectIndex(points), plain = Map<Int, Rect>()
  for _ in 0..count {
    // A rectangle needn't be near its item's point.
    item = rng.below(count)
    center = if rng.chance(0.9) { points[item] } else { points[rng.below(count)] }
    rect = Rect.around(center, vec2(F64(rng.below(12)), F64(rng.below(12))))

    expected = plain.filter_map((key, other) => if other.overlaps(rect) { key } else { none })
    expect index.overlapping(rect).sorted() == expected.sorted()
    index.put(item, rect)
    plain[item] = rect
  }
}

test "an index finds every rectangle whose move takes it over an area" (seed: u32, count: u8) {
  var rng = random.new(seed)
  points = List.filled_by(count, _ => vec2(F64(rng.below(200)), F64(rng.below(200))))
  velocities = List.filled_by(count, _ => {
    vec2(F64(rng.below(5) - 2), F64(rng.below(5) - 2))
      .scale(if rng.chance(0.1) { 9.0 } else { 1.0 })
  })

  size = vec2(10.0, 10.0)
  var index = RectIndex(points)
  for item, center in points {
    index.put_moving(item, Rect.around(center, size), velocities[item])
  }

  for center in points.first_items(10) {
    (area, time) = (Rect.around(center, size), F64(rng.below(10)))
    expected = List.filled_by(count, item => item).filter(item => {
      move = velocities[item].scale(time)
      swept = Rect.around(points[item] + move.scale(0.5), size + vec2(move.x.abs(), move.y.abs()))
      swept.overlaps(area)
    })

    expect index.reaching(area, time).sorted() == expected
  }
}
