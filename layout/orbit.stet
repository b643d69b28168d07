// The places that a tag can take around its target, and the routes between them.

import vectors { vec2 }
import ../nametags { Options, Target }
import ./geometry { Point, Rect }

// The sides of a target, in clockwise order.
pub table Side | x: F64 | y: F64 {
  above        | 0.0    | -1.0
  above_right  | 1.0    | -1.0
  right        | 1.0    | 0.0
  below_right  | 1.0    | 1.0
  below        | 0.0    | 1.0
  below_left   | -1.0   | 1.0
  left         | -1.0   | 0.0
  above_left   | -1.0   | -1.0
}

// Returns how many sides apart the two are, by the shorter way round.
pub fn Side.steps_from(self, other: Side) -> Int {
  steps = (Int(self) - Int(other)).abs()
  min(steps, Side.all.size - steps)
}

// The rectangle around a target that its tag's center keeps to. The sides are at its corners and
// the middles of its edges, and anywhere on it the tag is clear of the target.
pub data Orbit { half_size: Point }

pub fn Orbit.new(target: Target, options: Options) -> Orbit {
  clearance = target.radius + options.gap
  Orbit { half_size: target.tag_size.scale(0.5) + vec2(clearance, clearance) }
}

// Returns the size of a rectangle around the target that holds both the orbit and this offset.
pub fn Orbit.bounding_size(self, offset: Point) -> Point {
  vec2(max(@half_size.x, offset.x.abs()), max(@half_size.y, offset.y.abs())).scale(2.0)
}

// Returns the offset from the target to the center of a tag on that side.
pub fn Orbit.offset(self, side: Side) -> Point {
  vec2(side.x * @half_size.x, side.y * @half_size.y)
}

pub table Turn  | step: Int | reversed: Turn {
  clockwise     | 1         | :anticlockwise
  anticlockwise | -1        | :clockwise
}

fn turned(side: Side, turn: Turn, steps: Int = 1) -> Side {
  Side.all[(Int(side) + turn.step * steps).floor_mod(Side.all.size)]
}

// A way around the orbit: straight to `next`, and then from side to side until `goal`. A tag
// whose route is paused stays where it is.
pub data Route {
  next: Side,
  goal: Side,
  turn: Turn,
  is_paused: Bool = false,
  // True if the slide has to be clear for a look-ahead after it ends. That's so from when a tag
  // sets off into view or on an errand, or turns back or holds on its way, until it arrives.
  is_cautious: Bool = false,
  // An errand is a slide off a marked target, or back to the preferred side. This is true from when
  // a tag sets off on one, until it arrives or swaps for another reason.
  is_errand: Bool = false,
  // True from when a tag sets off back to the preferred side, until it arrives there or elsewhere.
  has_headed_back: Bool = false,
}

pub fn Route.resting_at(side: Side) -> Route { Route { next: side, goal: side, turn: :clockwise } }

// Returns what's left of the route once `next` has been reached, unless that's the end of it.
pub fn Route.onward(self) -> Route? {
  if @next == @goal { none } else { Route { ..self, next: turned(@next, @turn) } }
}

// Returns the routes that a tag on this one could change to. They go up to halfway round, each way.
pub fn Route.alternatives(self) -> List<Route> { @branches(0, 4) }

// Returns the routes that it could change to that go further round than that.
pub fn Route.detours(self) -> List<Route> { @branches(5, 7) }

// A branch is only an errand if it's chosen as one, since a dodge or a way into view needn't give
// way to lesser tags. But it keeps `has_headed_back`: however the tag turns, it was going back that
// took it from its side, and that mustn't leave it stuck outside the view.
fn Route.branches(self, fewest_steps: Int, most_steps: Int) -> List<Route> {
  var routes = List<Route>()
  routes.reserve(2 * (most_steps - fewest_steps + 1))
  back = @turn.reversed
  for steps in fewest_steps..=most_steps {
    routes.push(Route { ..self, goal: turned(@next, @turn, steps), is_errand: false })
    if steps > 0 {
      routes.push(Route {
        ..self,
        next: turned(@next, back),
        goal: turned(@next, back, steps),
        turn: back,
        is_errand: false,
      })
    }
  }

  routes.retain(route => route.goal != @goal)
  routes
}

// Returns where a tag at `start` gets to in `distance`, and what's left of its route. A tag whose
// size has changed starts off the orbit, and rejoins it at the next side.
pub fn Orbit.slide(self, start: Point, route: Route, distance: F64) -> (Point, Route) {
  claim result.1.goal == route.goal

  if route.is_paused { return (start, route) }
  var offset = start, rest = route, left = distance
  loop {
    corner = @offset(rest.next)
    length = (corner - offset).length()
    if length > left {
      return (offset + (corner - offset).scale(left / length), rest)
    }

    offset = corner
    left -= length
    rest = rest.onward()
      else return (
        offset,
        Route { ..rest, is_cautious: false, is_errand: false, has_headed_back: false },
      )
  }
}

pub fn Orbit.length_of(self, start: Point, route: Route) -> F64 {
  var offset = start, rest = route, length = 0.0
  loop {
    length += (@offset(rest.next) - offset).length()
    offset = @offset(rest.next)
    rest = rest.onward() else return length
  }
}

// Returns the smallest rectangle that holds the offsets of all the sides on a route.
pub fn Orbit.bounds_of(self, route: Route) -> Rect {
  var bounds = Rect.empty(), rest = route
  loop {
    bounds = bounds.union(Rect.at(@offset(rest.next)))
    rest = rest.onward() else return bounds
  }
}
