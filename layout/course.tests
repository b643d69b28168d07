import random
import vectors { vec2 }
import ./orbit { Side }

fn straight(origin: Point, velocity: Point) -> Course {
  Course(vec2(10.0, 10.0), [Leg { from: 0.0, until: 1.0, origin, velocity }])
}

const still = straight(vec2(0.0, 0.0), vec2(0.0, 0.0))

expect straight(vec2(60.0, 0.0), vec2(-100.0, 0.0)).first_contact(still, 0.0) == 0.5
expect straight(vec2(60.0, 0.0), vec2(-100.0, 0.0)).first_contact(still, 25.0) == 0.25
expect straight(vec2(60.0, 0.0), vec2(-40.0, 0.0)).first_contact(still, 0.0) is none
expect straight(vec2(60.0, 10.0), vec2(-100.0, 0.0)).first_contact(still, 0.0) is none
expect straight(vec2(5.0, 0.0), vec2(100.0, 0.0)).first_contact(still, 0.0) == 0.0
expect straight(vec2(60.0, 0.0), vec2(-1e9, 0.0)).first_contact(still, 0.0) == 5e-8

fn random_point(edit rng: random.Rng, spread: F64) -> Point {
  vec2(rng.float() - 0.5, rng.float() - 0.5).scale(spread)
}

// A second of movement, with a turn partway through.
fn random_course(edit rng: random.Rng) -> Course {
  turn = rng.float()
  origin = random_point(edit rng, 60.0)
  first = Leg { from: 0.0, until: turn, origin, velocity: random_point(edit rng, 100.0) }
  velocity = random_point(edit rng, 100.0)
  second = Leg { from: turn, until: 1.0, origin: first.at(turn) - velocity.scale(turn), velocity }
  Course(vec2(rng.float(), rng.float()).scale(40.0), [first, second])
}

fn Course.rect_at(self, time: F64) -> Rect {
  leg = @legs.first_where(leg => time <= leg.until) else panic("the course lasts that long")
  Rect.around(leg.at(time), @size)
}

test "two courses touch at their first contact, and not before" (seed: u32) {
  var rng = random.new(seed)
  a = random_course(edit rng)
  b = random_course(edit rng)
  contact = a.first_contact(b, 0.0)
  if contact is some(time) {
    expect a.rect_at(time).grown_by(1e-9).overlaps(b.rect_at(time))
  }

  for sample in 0..=200 {
    time = F64(sample) / 200.0
    if contact is some(first) and time >= first { break }
    expect not a.rect_at(time).overlaps(b.rect_at(time))
  }
}

test "a course foresees where a sliding tag will be" (from: Side, seed: u32) {
  var rng = random.new(seed)
  options = Options { max_speed: rng.float() * 300.0 }
  target = Target {
    id: 1,
    position: random_point(edit rng, 100.0),
    velocity: random_point(edit rng, 100.0),
    tag_size: vec2(rng.float(), rng.float()).scale(80.0),
  }

  orbit = Orbit(target, options)
  for route in Route.resting_at(from).alternatives() {
    time = rng.float()
    (offset, _) = orbit.slide(orbit.offset(from), route, options.max_speed * time)
    actual = Rect.around(target.position + target.velocity.scale(time) + offset, target.tag_size)
    foreseen = Course.along(route, orbit.offset(from), target, options).rect_at(time)
    expect (actual.left - foreseen.left).abs() < 1e-9 and (actual.top - foreseen.top).abs() < 1e-9
  }
}
