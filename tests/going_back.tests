// How tags go back to the preferred side.

import nametags { State, Options, Target, Obstacle, Tag, Rect, Side, point }
import ./support/films { film, never_dims, heads, rests }
import ./support/helpers {
  screen, patient, ship, named, target, buoy, panel, given, flown, drifted,
}

// This leaves the ship's tag its three right-hand sides.
const wall = panel(0.0, 0.0, 205.0, 400.0)

// Says whether the ship's tag rests on this side until it sets off for the one above, at `frame`.
fn goes_back_at(frames: [List<Tag>], frame: Int, side: Side) -> Bool {
  never_dims(frames) and rests(frames[..frame], side) and heads(frames[frame..], :above)
}

test "a tag goes back once its wait is over" {
  frames = film(_ => [ship], now => given(now < 1s, wall), patient)
  expect goes_back_at(frames, 100, :above_right)
  place = Rect { left: 170.0, top: 170.0, right: 230.0, bottom: 190.0 }
  expect frames[115..].all(tags => tags[0].rect == place)
}

test "without the option, a tag never goes back" {
  frames = film(_ => [ship], now => given(now < 1s, wall), Options {})
  expect never_dims(frames) and rests(frames, :above_right)
}

test "a negative wait is refused" {
  expect State(Options { go_back_after: -1ms }) fails :bad_option("go_back_after")
  expect State(Options { go_back_after: 0s }) succeeds
}

test "a tag whose wait is over goes back as soon as its way is clear" {
  frames = film(_ => [ship], now => given(now < 5s, wall), patient)
  expect goes_back_at(frames, 250, :above_right) and rests(frames[265..], :above)
}

test "after a dodge, the wait counts from the change of side" {
  targets = [
    Target { ..target(1, 0.0, 100.0, priority: 5), velocity: point(80.0, 0.0) },
    Target { ..target(2, 480.0, 100.0, priority: 1), velocity: point(-80.0, 0.0) },
  ]

  frames = film(now => flown(targets, now), options: patient)
  expect never_dims(frames) and never_dims(frames, 1) and heads(frames, :above)
  expect heads(frames[..82], :above, 1) and heads(frames[82..182], :right, 1)
  expect heads(frames[182..], :above, 1)
  expect frames[200..].all(tags => tags[1].offset == point(0.0, -18.0))
}

test "a tag doesn't go back until a lesser one has left its way" {
  lesser = Target { ..ship, id: 2, position: point(150.0, 200.0), priority: 0 }
  frames =
    film(now => [ship] + given(1s <= now < 5s, lesser)[..], now => given(now < 1s, wall), patient)
  expect goes_back_at(frames, 250, :above_right)
  expect heads(frames[50..250], :above, 1) and never_dims(frames[60..250], 1)
  expect frames[50..250].all(
    tags => tags[1].rect == frames[50][1].rect and tags[1].status == :showing
  )
}

// The tag starts on its lower right, and the post is on its right.
fn film_post(until: Duration) -> List<List<Tag>> {
  (roof, post) = (panel(0.0, 0.0, 400.0, 203.0), panel(260.0, 198.0, 280.0, 202.0))
  film(_ => [ship], now => given(now < 1s, roof) + given(now < until, post), patient)
}

test "a tag goes back neither the long way round, nor part of the way" {
  frames = film_post(1h)
  expect never_dims(frames) and rests(frames, :below_right)
}

test "a tag goes back past other sides, once the whole way is clear" {
  frames = film_post(5s)
  expect goes_back_at(frames, 250, :below_right) and rests(frames[275..], :above)
}

test "a way back has to be clear until a look-ahead after it ends" {
  falling = Obstacle { ..panel(170.0, 0.0, 190.0, 20.0), velocity: point(0.0, 50.0) }
  frames = film(_ => [ship], now => given(now < 1s, wall) + drifted([falling], now), patient)
  expect never_dims(frames) and rests(frames[..=180], :above_right) and heads(frames[190..], :above)
  for frame, tags in frames {
    expect not tags[0].rect.overlaps(drifted([falling], 20ms * frame)[0].rect)
  }
}

test "a tag goes back to whichever side is preferred" {
  options = Options { ..patient, preferred_side: :right }
  frames = film(_ => [ship], now => given(now < 1s, panel(195.0, 0.0, 400.0, 400.0)), options)
  expect never_dims(frames) and rests(frames[..100], :below_left) and heads(frames[100..], :right)
  place = Rect { left: 210.0, top: 190.0, right: 270.0, bottom: 210.0 }
  expect frames[130..].all(tags => tags[0].rect == place)
}

test "a tag doesn't go back onto a marked target" {
  frames = film(now => [ship, buoy(2, 195.0, 175.0, now < 5s)], options: patient)
  expect goes_back_at(frames, 250, :above_right)
}

test "a tag doesn't go back out of the view" {
  view = Rect { left: 175.0, top: 0.0, right: 400.0, bottom: 400.0 }
  frames = film(_ => [ship], options: patient, view_at: _ => view)
  expect never_dims(frames) and rests(frames, :above_right)
}

test "a tag that sticks out of the view either way goes back, even if it's then wholly outside" {
  roof = panel(0.0, -100.0, 800.0, -8.0)
  frames = film(_ => [named(1, 400.0, -11.0)], now => given(now < 1s, roof), patient, _ => screen)
  before = Rect { left: 410.0, top: -1.0, right: 470.0, bottom: 19.0 }
  after = Rect { left: 370.0, top: -41.0, right: 430.0, bottom: -21.0 }
  expect frames[..=100].all(tags => tags[0].rect == before)
  expect heads(frames[..100], :below_right) and heads(frames[100..], :above)
  expect frames[125..].all(tags => tags[0].rect == after)
}

test "a tag that can't move doesn't set off" {
  frames = film(_ => [ship], now => given(now < 1s, wall), Options { ..patient, max_speed: 0.0 })
  expect never_dims(frames) and rests(frames, :above_right)
}

test "the wait counts from when a tag began showing, even if it hadn't gone" {
  // It's unwanted from 1 s, and has either faded partway or been hidden by the time that it's back.
  back = each(55, 150)
  frames = film(
    now => [Target { ..ship, is_wanted: not (1s <= now < 20ms * back) }],
    now => given(now <= 20ms * back, wall),
    patient,
  )

  expect frames[back - 1][0].status == :unwanted and frames[back][0].status == :showing
  expect rests(frames[..back + 100], :above_right) and heads(frames[back + 100..], :above)
}

test "a tag that's fading out doesn't go back" {
  frames =
    film(now => [Target { ..ship, is_wanted: now < 1.9s }], now => given(now < 1s, wall), patient)
  expect rests(frames, :above_right)
}

test "a short wait doesn't let a tag swap sides any sooner" {
  // The tag slides off the buoy at 1 s, and the mark has gone in the next frame.
  options = Options { go_back_after: 0s }
  frames = film(now => [ship, buoy(2, 195.0, 175.0, now == 1s)], options: options)
  expect heads(frames[50..70], :above_right) and heads(frames[70..], :above)
}

test "touching doesn't block a way back" {
  // The other tag's right edge is where the ship's left edge will be.
  other = Target { ..ship, id: 2, position: point(140.0, 200.0), priority: each(0, 2) }
  frames = film(now => [ship] + given(now >= 1s, other)[..], now => given(now < 1s, wall), patient)
  expect goes_back_at(frames, 100, :above_right)
  expect heads(frames[50..], :above, 1) and never_dims(frames[60..], 1)
}

test "a tag doesn't set off if it would only just miss a passer's corner" {
  // At the limit, it would touch that corner. But tags slide a little more slowly.
  targets = [
    Target { ..named(1, 60.0, 250.0), velocity: point(60.0, -20.0) },
    Target { ..named(2, 380.0, 270.0, priority: 1, width: 100.0), velocity: point(-30.0, -20.0) },
  ]

  frames = film(
    now => flown(targets, now),
    now => given(now < 1s, panel(10.0, 160.0, 230.0, 200.0)),
    patient,
  )
  expect never_dims(frames) and never_dims(frames, 1) and heads(frames[500..], :above)
}

// Leaves the ship's tag just the side below, until 1 s.
fn hood(now: Duration) -> List<Obstacle> {
  panels = [
    panel(0.0, 0.0, 400.0, 203.0),
    panel(0.0, 0.0, 160.0, 400.0),
    panel(240.0, 0.0, 400.0, 400.0),
  ]

  panels.filter(_ => now < 1s)
}

test "from the opposite side, a tag goes back whichever way round is clear" {
  x = each(-60.0, 60.0)
  post = Obstacle { rect: Rect.around(point(200.0 + x, 200.0), point(4.0, 4.0)) }
  frames = film(_ => [ship], now => hood(now) + [post], patient)
  expect goes_back_at(frames, 100, :below) and rests(frames[135..], :above)
  expect frames[115][0].offset.x * x < 0.0
}

test "halfway round counts from where a tag is, and not from the side that it's heading for" {
  // A mark has the tag set off from its lower right for the side below, which takes 4 s. The post
  // blocks the short way back, so it has to get there before it can go back by the left.
  (roof, post) = (panel(0.0, 0.0, 400.0, 203.0), panel(260.0, 198.0, 280.0, 202.0))
  frames = film(
    now => [ship, buoy(2, 250.0, 220.0, now >= 0.5s)],
    now => given(now < 1s, roof) + [post],
    Options { ..patient, max_speed: 10.0 },
  )

  expect never_dims(frames) and heads(frames[25..=225], :below) and heads(frames[226..], :above)
}

test "a tag that has to leave its side anyway goes back, if its wait is over" {
  // At 5 s its way back opens, just as something is thrown at it or a mark comes under it. The
  // nearest side that's safe is on its right.
  (is_marked, speed) = each((true, 0.0), (false, -100.0))
  ball = Obstacle { ..panel(280.0, 218.0, 284.0, 222.0), velocity: point(speed, 0.0) }
  frames = film(
    now => [ship, buoy(2, 250.0, 220.0, is_marked and now >= 5s)],
    now => if now < 5s { [panel(0.0, 0.0, 400.0, 203.0)] } else { drifted([ball], now - 5s) },
    patient,
  )

  expect goes_back_at(frames, 250, :below_right)
}

// The ship's tag sets off at 2 s, and would take 4 s to get back. The lesser tag appears at the end
// of its way at 2.5 s, since panels leave it no other side, and stays until 5 s.
fn film_late_arrival(min_swap_time: Duration) -> List<List<Tag>> {
  lesser = Target { ..ship, id: 2, position: point(150.0, 200.0), priority: 0 }
  film(
    now => [ship, Target { ..lesser, is_wanted: 2.5s <= now < 5s }],
    now => given(now < 1s, wall) + [panel(0.0, 195.0, 400.0, 400.0), panel(0.0, 0.0, 110.0, 400.0)],
    Options { ..patient, max_speed: 10.0, min_swap_time },
  )
}

fn is_undisturbed(frames: [List<Tag>]) -> Bool {
  frames.all(tags => tags[1].status == :showing and tags[1].offset == point(0.0, -20.0))
}

test "a tag turns if a lesser one gets into its way back" {
  frames = film_late_arrival(400ms)
  expect never_dims(frames) and is_undisturbed(frames[125..250])
  expect heads(frames[100..=125], :above) and rests(frames[155..250], :above_right)
  expect heads(frames[250..], :above) and rests(frames[455..], :above)
}

test "if it's too soon to swap, it holds its offset until the lesser tag has gone" {
  frames = film_late_arrival(1h)
  expect never_dims(frames) and is_undisturbed(frames[125..250]) and heads(frames[100..], :above)
  expect frames[126..250].all(tags => tags[0].offset == frames[126][0].offset)
  expect rests(frames[430..], :above)
}

fn row(priorities: [Int]) -> List<Target> {
  List.filled_by(3, id => {
    Target { ..ship, id, position: point(200.0 + 64.0 * F64(id), 200.0), priority: priorities[id] }
  })
}

// Three tags set off in a row at 2 s, each in the wake of the one on its left, and would take 4 s
// to get back. Panels leave them only their top sides.
fn film_row(
  priorities: [Int],
  others_at: fn(Duration) -> List<Target>,
  obstacles_at: fn(Duration) -> List<Obstacle>,
) -> List<List<Tag>> {
  film(
    now => row(if now < 1s { [3, 2, 1] } else { priorities }) + others_at(now),
    now => given(now < 1s, wall)
      + [panel(0.0, 195.0, 500.0, 400.0), panel(0.0, 0.0, 110.0, 400.0)]
      + obstacles_at(now),
    Options { ..patient, max_speed: 10.0, min_swap_time: each(400ms, 1h) },
  )
}

fn row_gets_back_unharmed(frames: [List<Tag>], start: Int = 100) -> Bool {
  [0, 1, 2].all(index => {
    never_dims(frames, index)
      and heads(frames[..start], :above_right, index)
      and heads(frames[102..125], :above, index)
      and frames[500][index].offset == point(0.0, -20.0)
  })
}

test "tags that follow one another back all stop, if a lesser one gets into the first one's way" {
  lesser = Target { ..ship, id: 3, position: point(150.0, 200.0), priority: 0 }
  frames = film_row(
    each([1, 2, 3], [3, 2, 1], [2, 1, 3], [2, 3, 1]),
    now => [Target { ..lesser, is_wanted: 2.5s <= now < 5s }],
    _ => [],
  )

  expect row_gets_back_unharmed(frames)
  expect frames[125..250].all(tags => tags[3].status == :showing and tags[3].side == :above)
}

test "they all stop too if the first is only sliding off a marked target" {
  // The mark is under the first tag alone, and comes just before that one's wait is over.
  lesser = Target { ..ship, id: 3, position: point(150.0, 200.0), priority: 0 }
  frames = film_row(
    each([1, 2, 3], [3, 2, 1], [2, 1, 3], [2, 3, 1]),
    now => [Target { ..lesser, is_wanted: 2.5s <= now < 5s }, buoy(4, 232.0, 175.0, now >= 1.9s)],
    _ => [],
  )

  expect frames[95][0].side == :above and row_gets_back_unharmed(frames, start: 95)
  expect frames[125..250].all(tags => tags[3].status == :showing and tags[3].side == :above)
}

test "they all stop too if an obstacle gets into the way" {
  frames = film_row(
    each([1, 2, 3], [3, 2, 1], [2, 1, 3], [2, 3, 1]),
    _ => [],
    now => given(2.5s <= now < 5s, panel(0.0, 0.0, 190.0, 400.0)),
  )

  expect row_gets_back_unharmed(frames)
}
