// How tags keep off obstacles.

import nametags { State, Options, Target, Obstacle, Tag, Rect, point }
import ./helpers { screen, ship, rect, panel, drifted, step }

// Plays frames 20 ms apart from 0 to 10 s, and returns the target's tag in each.
fn film(target: Target, view: Rect?, obstacles_at: fn(Duration) -> List<Obstacle>) -> List<Tag> {
  var state = State()
  List.filled_by(501, frame => {
    step(edit state, 20ms * frame, [target], view, obstacles_at(20ms * frame))[0]
  })
}

fn are_fully_visible(tags: [Tag]) -> Bool { tags.all(tag => tag.opacity == 1.0) }

test "a tag appears beside an obstacle that its target is under" {
  // The vast one's center and size would be rounded.
  wall = each(panel(0.0, 0.0, 205.0, 400.0), panel(-1e15, -1e15, 205.99, 1e15))
  for tag in film(ship, none, _ => [wall]) {
    expect tag.opacity == 1.0 and tag.side == :above_right
    expect tag.rect == rect(210.0, 170.0, 270.0, 190.0)
  }
}

test "a tag with no side that has its spacing from an obstacle is never visible" {
  wall = each(panel(0.0, 0.0, 207.0, 400.0), panel(-1e15, -1e15, 206.01, 1e15))
  for tag in film(ship, none, _ => [wall]) {
    expect tag.opacity == 0.0 and tag.status == :yielding_to_obstacle(0)
  }
}

test "an axis blocks a tag that it runs through" {
  for tag in film(ship, none, _ => [panel(0.0, 180.0, 400.0, 180.0)]) {
    expect tag.opacity == 1.0 and tag.side == :right
  }
}

test "so does a single point" {
  tags = film(ship, none, _ => [panel(200.0, 180.0, 200.0, 180.0)])
  expect are_fully_visible(tags) and tags.all(tag => tag.side == :above_right)
}

test "a tag dodges a moving obstacle" {
  sweeper = Obstacle { ..panel(-200.0, 100.0, -100.0, 195.0), velocity: point(100.0, 0.0) }
  tags = film(ship, none, now => drifted([sweeper], now))
  expect are_fully_visible(tags) and tags[0].side == :above and tags[500].side.y == 1.0
  for frame, tag in tags {
    expect not tag.rect.overlaps(drifted([sweeper], 20ms * frame)[0].rect)
  }
}

test "a tag with no way out has faded before an obstacle arrives, and returns once it has passed" {
  sweeper = Obstacle { ..panel(-500.0, 0.0, -100.0, 400.0), velocity: point(100.0, 0.0) }
  tags = film(ship, none, now => drifted([sweeper], now))
  for frame, tag in tags {
    if tag.rect.overlaps(drifted([sweeper], 20ms * frame)[0].rect) { expect tag.opacity == 0.0 }
  }

  expect tags[0].opacity == 1.0 and tags[250].opacity == 0.0 and tags[500].opacity == 1.0
}

test "a tag fades under a menu that opens without warning, and waits before it returns" {
  (corner, menu) = (panel(600.0, 0.0, 700.0, 100.0), panel(100.0, 100.0, 300.0, 300.0))
  tags = film(ship, none, now => if 1s <= now <= 1.5s { [corner, menu] } else { [corner] })
  expect tags[50].status == :yielding_to_obstacle(1) and (tags[50].opacity - 0.9).abs() < 1e-12
  expect tags[59].opacity == 0.0
  expect tags[60..=108].all(tag => tag.status == :waiting)
  expect tags[109].status == :showing and tags[109].side == :above
}

test "a tag sticks out of the view while an obstacle blocks its way in" {
  toolbar = panel(0.0, 12.0, 800.0, 100.0)
  high = Target { ..ship, position: point(200.0, 15.0) }
  tags = film(high, screen, now => if now < 5s { [toolbar] } else { [] })
  expect are_fully_visible(tags)
  expect tags[..250].all(tag => tag.side == :above and not screen.contains(tag.rect))
  expect tags[300..].all(tag => tag == tags[300]) and screen.contains(tags[300].rect)
}

test "a tag that touches an axis doesn't flicker as they scroll together" {
  velocity = point(3.0, 7.0)
  var state = State(Options { spacing: 0.0 })
  for frame in 0..500 {
    shift = velocity.scale((16ms * frame).float_seconds())
    axis = Obstacle { rect: rect(0.0, 190.0, 400.0, 190.0).moved_by(shift), velocity }
    scrolled = Target { ..ship, position: ship.position + shift, velocity }
    tag = step(edit state, 16ms * frame, [scrolled], none, [axis])[0]
    expect tag.opacity == 1.0 and tag.side == :above and not tag.rect.overlaps(axis.rect)
  }
}

test "a bad obstacle is refused by its index, and the state from before still works" {
  good = panel(0.0, 0.0, 10.0, 10.0)
  number = each(F64.nan(), F64.infinity(), 2e15)
  bad = each(
    panel(50.0, 0.0, 40.0, 10.0),
    panel(0.0, 50.0, 10.0, 40.0),
    panel(-number, 0.0, 10.0, 10.0),
    panel(0.0, -number, 10.0, 10.0),
    panel(0.0, 0.0, number, 10.0),
    panel(0.0, 0.0, 10.0, number),
    Obstacle { ..good, velocity: point(number, 0.0) },
    Obstacle { ..good, velocity: point(0.0, -number) },
  )

  state = State().next_frame(0s, [ship]).state
  expect state.next_frame(20ms, [ship], obstacles: [good, bad]) fails :bad_obstacle(1)
  expect state.next_frame(20ms, [ship], obstacles: [good]).tags[0].opacity == 1.0
}
