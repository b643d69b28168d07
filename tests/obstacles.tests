// How tags keep off obstacles.

import nametags { State, Options, Target, Obstacle, point }
import ./support/films { film, never_dims, heads }
import ./support/helpers { screen, ship, rect, panel, drifted, step }

test "a tag appears beside an obstacle that its target is under" {
  // The vast one's center and size would be rounded.
  wall = each(panel(0.0, 0.0, 205.0, 400.0), panel(-1e15, -1e15, 205.99, 1e15))
  for tags in film(_ => [ship], _ => [wall]) {
    tag = tags[0]
    expect tag.opacity == 1.0 and tag.side == :above_right
    expect tag.rect == rect(210.0, 170.0, 270.0, 190.0)
  }
}

test "a tag with no side that has its spacing from an obstacle is never visible" {
  wall = each(panel(0.0, 0.0, 207.0, 400.0), panel(-1e15, -1e15, 206.01, 1e15))
  for tags in film(_ => [ship], _ => [wall]) {
    tag = tags[0]
    expect tag.opacity == 0.0 and tag.status == :yielding_to_obstacle(0)
  }
}

test "an axis blocks a tag that it runs through" {
  for tags in film(_ => [ship], _ => [panel(0.0, 180.0, 400.0, 180.0)]) {
    tag = tags[0]
    expect tag.opacity == 1.0 and tag.side == :right
  }
}

test "so does a single point" {
  frames = film(_ => [ship], _ => [panel(200.0, 180.0, 200.0, 180.0)])
  expect never_dims(frames) and heads(frames, :above_right)
}

test "a tag dodges a moving obstacle" {
  sweeper = Obstacle { ..panel(-200.0, 100.0, -100.0, 195.0), velocity: point(100.0, 0.0) }
  frames = film(_ => [ship], now => drifted([sweeper], now))
  expect never_dims(frames) and frames[0][0].side == :above and frames[500][0].side.y == 1.0
  for frame, tags in frames {
    expect not tags[0].rect.overlaps(drifted([sweeper], 20ms * frame)[0].rect)
  }
}

test "a tag with no way out has faded before an obstacle arrives, and returns once it has passed" {
  sweeper = Obstacle { ..panel(-500.0, 0.0, -100.0, 400.0), velocity: point(100.0, 0.0) }
  frames = film(_ => [ship], now => drifted([sweeper], now))
  for frame, tags in frames {
    tag = tags[0]
    if tag.rect.overlaps(drifted([sweeper], 20ms * frame)[0].rect) { expect tag.opacity == 0.0 }
  }

  expect frames[0][0].opacity == 1.0
    and frames[250][0].opacity == 0.0
    and frames[500][0].opacity == 1.0
}

test "a tag fades under a menu that opens without warning, and waits before it returns" {
  (corner, menu) = (panel(600.0, 0.0, 700.0, 100.0), panel(100.0, 100.0, 300.0, 300.0))
  frames = film(_ => [ship], now => if 1s <= now <= 1.5s { [corner, menu] } else { [corner] })
  expect frames[50][0].status == :yielding_to_obstacle(1)
    and (frames[50][0].opacity - 0.9).abs() < 1e-12
  expect frames[59][0].opacity == 0.0
  expect frames[60..=108].all(tags => tags[0].status == :waiting)
  expect frames[109][0].status == :showing and frames[109][0].side == :above
}

test "a tag sticks out of the view while an obstacle blocks its way in" {
  toolbar = panel(0.0, 12.0, 800.0, 100.0)
  high = Target { ..ship, position: point(200.0, 15.0) }
  frames = film(_ => [high], now => if now < 5s { [toolbar] } else { [] }, view_at: _ => screen)
  expect never_dims(frames)
  expect frames[..250].all(tags => tags[0].side == :above and not screen.contains(tags[0].rect))
  expect frames[300..].all(tags => tags == frames[300]) and screen.contains(frames[300][0].rect)
}

test "a tag that touches an axis doesn't flicker as they scroll together" {
  velocity = point(3.0, 7.0)
  var state = State(Options { spacing: 0.0 })
  for frame in 0..500 {
    shift = velocity.scale((16ms * frame).float_seconds())
    axis = Obstacle { rect: rect(0.0, 190.0, 400.0, 190.0).moved_by(shift), velocity }
    scrolled = Target { ..ship, position: ship.position + shift, velocity }
    tag = step(edit state, 16ms * frame, [scrolled], none, [axis])[0]
    expect tag.opacity == 1.0 and tag.side == :above and not tag.rect.overlaps(axis.rect)
  }
}

test "a bad obstacle is refused by its index, and the state from before still works" {
  good = panel(0.0, 0.0, 10.0, 10.0)
  number = each(F64.nan(), F64.infinity(), 2e15)
  bad = each(
    panel(50.0, 0.0, 40.0, 10.0),
    panel(0.0, 50.0, 10.0, 40.0),
    panel(-number, 0.0, 10.0, 10.0),
    panel(0.0, -number, 10.0, 10.0),
    panel(0.0, 0.0, number, 10.0),
    panel(0.0, 0.0, 10.0, number),
    Obstacle { ..good, velocity: point(number, 0.0) },
    Obstacle { ..good, velocity: point(0.0, -number) },
  )

  state = State().next_frame(0s, [ship]).state
  expect state.next_frame(20ms, [ship], obstacles: [good, bad]) fails :bad_obstacle(1)
  expect state.next_frame(20ms, [ship], obstacles: [good]).tags[0].opacity == 1.0
}
