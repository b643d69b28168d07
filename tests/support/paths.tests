// A plain model of where a tag is going, and of whether two tags will meet. It shares no geometry
// with the package. Times here are in seconds from now.

import nametags { Options, Target, Obstacle, Point, Side, point }

// A tag that slides from `start` to each of its stops in turn, while its target flies straight.
pub data Path { target: Target, options: Options, start: Point, stops: List<Side> }

pub fn offset_on(side: Side, target: Target, options: Options) -> Point {
  point(
    side.x * (target.tag_size.x / 2.0 + target.radius + options.gap),
    side.y * (target.tag_size.y / 2.0 + target.radius + options.gap),
  )
}

// Returns the side that's this many steps clockwise.
pub fn side_after(side: Side, steps: Int) -> Side { Side.all[(Int(side) + steps).floor_mod(8)] }

pub fn Path.resting_on(side: Side, target: Target, options: Options) -> Path {
  Path { target, options, start: offset_on(side, target, options), stops: [side] }
}

// An obstacle is like a tag that's centered on its target, and never slides.
pub fn Path.of_obstacle(obstacle: Obstacle, options: Options) -> Path {
  rect = obstacle.rect
  tag_size = point(rect.right - rect.left, rect.bottom - rect.top)
  position = point(rect.left, rect.top) + tag_size.scale(0.5)
  target = Target { id: 0, position, velocity: obstacle.velocity, tag_size }
  Path { target, options, start: point(0.0, 0.0), stops: [] }
}

pub fn Path.paused(self) -> Path { Path { ..self, stops: [] } }

// Returns a path for all the space that the tag could slide to.
pub fn Path.reach(self) -> Path {
  corner = offset_on(:below_right, @target, @options).max(@start.abs())
  target = Target { ..@target, tag_size: @target.tag_size + corner.scale(2.0) }
  Path { ..self, target, start: point(0.0, 0.0), stops: [] }
}

pub fn Path.goal(self) -> Side { @stops.last() else panic("the path isn't paused") }

// Returns when the tag reaches each of its stops.
fn Path.arrivals(self) -> List<F64> {
  var times = List<F64>(), here = @start, time = 0.0
  if @options.max_speed == 0.0 { return times }
  for side in @stops {
    there = offset_on(side, @target, @options)
    time += (there - here).length() / @options.max_speed
    times.push(time)
    here = there
  }

  times
}

pub fn Path.slide_time(self) -> F64 { @arrivals().last() else 0.0 }

pub fn Path.offset_at(self, time: F64) -> Point {
  var here = @start, left = @options.max_speed * time
  for side in @stops {
    there = offset_on(side, @target, @options)
    length = (there - here).length()
    if left < length { return here + (there - here).scale(left / length) }
    left -= length
    here = there
  }

  here
}

// Says whether the two tags come closer than `margin`, at any time up to `until`.
pub fn Path.meets(self, other: Path, until: F64, margin: F64) -> Bool {
  reach = (@target.tag_size + other.target.tag_size).scale(0.5) + point(margin, margin)
  turns = (@arrivals() + other.arrivals()).filter(time => time < until).sorted_by(time => time)
  var from = @seen_from(other, 0.0)
  for time in turns + [until] {
    to = @seen_from(other, time)
    if crosses_box(from, to, reach) { return true }
    from = to
  }

  false
}

fn Path.seen_from(self, other: Path, time: F64) -> Point {
  drift = (@target.velocity - other.target.velocity).scale(time)
  @target.position - other.target.position + drift + @offset_at(time) - other.offset_at(time)
}

// A line misses a box around the origin if it's wholly beyond one edge, or passes by a corner.
fn crosses_box(from: Point, to: Point, reach: Point) -> Bool {
  if min(from.x, to.x) >= reach.x or max(from.x, to.x) <= -reach.x { return false }
  if min(from.y, to.y) >= reach.y or max(from.y, to.y) <= -reach.y { return false }
  line = to - from
  (from.x * line.y - from.y * line.x).abs() <= reach.x * line.y.abs() + reach.y * line.x.abs()
}

fn resting(x: F64, y: F64, velocity: Point = point(0.0, 0.0)) -> Path {
  target = Target { id: 0, position: point(x, y), velocity, tag_size: point(10.0, 10.0) }
  Path.resting_on(:above, target, Options { max_speed: 15.0 })
}

test "the model finds when tags meet, and not when they touch or pass by" {
  still = resting(0.0, 0.0)
  head_on = resting(60.0, 0.0, point(-100.0, 0.0))
  expect not head_on.meets(still, 0.5, 0.0) and head_on.meets(still, 0.51, 0.0)
  expect head_on.meets(still, 9.0, 0.0) and head_on.meets(still, 0.3, 25.0)
  expect not resting(60.0, 10.0, point(-100.0, 0.0)).meets(still, 9.0, 0.0)
  expect not resting(21.0, 0.0, point(-1.0, 1.0)).meets(still, 99.0, 0.0)
  expect resting(19.0, 0.0, point(-1.0, 1.0)).meets(still, 99.0, 0.0)

  // This one turns a corner after a second, and then comes down on the other.
  sliding = Path { ..still, stops: [:above_right, :right] }
  expect sliding.slide_time() == 2.0
  expect not sliding.meets(resting(15.0, 17.5), 1.5, 0.0)
  expect sliding.meets(resting(15.0, 17.5), 1.6, 0.0)
}
