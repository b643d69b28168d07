import random
import vectors { vec2 }

test "an index finds what a plain search does" (seed: u32, count: u8) {
  var rng = random.new(seed)

  // Whole numbers on a small field make many ties and shared edges.
  points = List.filled_by(count, _ => vec2(F64(rng.below(40)), F64(rng.below(40))))
  var index = RectIndex(points), plain = Map<Int, Rect>()
  for _ in 0..count {
    // A rectangle needn't be near its item's point.
    item = rng.below(count)
    center = if rng.chance(0.9) { points[item] } else { points[rng.below(count)] }
    rect = Rect.around(center, vec2(F64(rng.below(12)), F64(rng.below(12))))

    expected = plain.filter_map((key, other) => if other.overlaps(rect) { key } else { none })
    expect index.overlapping(rect).sorted() == expected.sorted()
    index.put(item, rect)
    plain[item] = rect
  }
}
