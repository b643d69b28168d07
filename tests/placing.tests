// Where a tag goes when nothing is in its way, and what input is refused.

import nametags { State, Options, Target, Obstacle, Rect, Leader, Side, point }
import ./support/films { film }
import ./support/helpers { named, target, panel }

const lone = target(7, 100.0, 100.0)

test "a tag sits above its target, with a leader line between them" {
  [tag] = State().next_frame(0s, [Target { ..lone, radius: 5.0 }]).tags else panic("one tag")
  expect tag.id == 7
  expect tag.rect == Rect { left: 70.0, top: 69.0, right: 130.0, bottom: 85.0 }
  expect tag.leader == Leader { from: point(100.0, 95.0), to: point(100.0, 85.0) }
}

test "on every side, a tag is the gap away from its target" (side: Side) {
  tag = State(Options { preferred_side: side }).next_frame(0s, [lone]).tags[0]
  expect tag.side == side
  expect tag.leader.from == lone.position
  expect tag.leader.to == lone.position + point(side.x * 10.0, side.y * 10.0)
}

test "a leader line to a corner runs straight out from the target's edge" {
  round = Target { ..named(1, 200.0, 200.0), radius: 10.0 }
  for tags in film(_ => [round], options: Options { preferred_side: :above_right }) {
    expect tags[0].rect == Rect { left: 220.0, top: 160.0, right: 280.0, bottom: 180.0 }
    expect (tags[0].leader.from - point(207.071, 192.929)).length() < 0.001
    expect tags[0].leader.to == point(220.0, 180.0)
  }
}

test "a leader line has no length if the tag touches its target" {
  tag = State(Options { gap: 0.0 }).next_frame(0s, [lone]).tags[0]
  expect tag.leader == Leader { from: lone.position, to: lone.position }
}

expect State().next_frame(0s, []).tags.is_empty()

test "two targets can't share an id" {
  expect State().next_frame(0s, [lone, Target { ..lone, id: 8 }, lone]) fails :duplicate_id(7)
}

test "a position or a velocity that's out of range is refused" {
  bad = each(F64.nan(), F64.infinity(), -2e15)
  position = each(point(bad, 0.0), point(0.0, bad))
  expect State().next_frame(0s, [Target { ..lone, position }]) fails :bad_target(7, "position")
  expect State().next_frame(0s, [Target { ..lone, velocity: position }]) fails :bad_target(
    7,
    "velocity",
  )
}

test "a length that's out of range is refused" {
  bad = each(F64.nan(), F64.infinity(), -1.0)
  tag_size = each(point(bad, 1.0), point(1.0, bad))
  expect State().next_frame(0s, [Target { ..lone, tag_size }]) fails :bad_target(7, "tag_size")
  expect State().next_frame(0s, [Target { ..lone, radius: bad }]) fails :bad_target(7, "radius")
  expect State(Options { gap: bad }) fails :bad_option("gap")
  expect State(Options { spacing: bad }) fails :bad_option("spacing")
  expect State(Options { max_speed: bad }) fails :bad_option("max_speed")
}

test "a length of time can't be negative" {
  expect State(Options { look_ahead: -1us }) fails :bad_option("look_ahead")
  expect State(Options { min_swap_time: -1us }) fails :bad_option("min_swap_time")
  expect State(Options { fade_time: -1us }) fails :bad_option("fade_time")
  expect State(Options { min_hidden_time: -1us }) fails :bad_option("min_hidden_time")
}

test "time can stand still, but can't go back" {
  state = State().next_frame(5s, [lone]).state
  expect state.next_frame(5s, [lone]).tags[0].opacity == 1.0
  expect state.next_frame(5s - 1us, [lone]) fails :time_went_back
}

fn problem_of(now: Duration, targets: [Target], view: Rect?, obstacles: [Obstacle]) -> Text {
  state = State().next_frame(1s, []).state
  _ = state.next_frame(now, targets, view, obstacles) catch problem { return "{problem}" }
  "no problem"
}

test "of several problems, the time's comes first, and then a target's, the view's, an obstacle's" {
  view = Rect { left: 10.0, top: 0.0, right: 0.0, bottom: 10.0 }
  panels = [panel(0.0, 0.0, 9.0, 9.0), panel(9.0, 0.0, 0.0, 9.0), panel(0.0, 9.0, 9.0, 0.0)]
  expect problem_of(0s, [lone, lone], view, panels) == "the time is earlier than the last frame's"
  expect problem_of(2s, [lone, lone], view, panels) == "two targets have the id 7"
  expect problem_of(2s, [lone], view, panels)
    == "the view's edges are out of order, or aren't numbers"
  expect problem_of(2s, [lone], none, panels)
    == "obstacle 1 is inside out, or has a number that's out of range"
}
