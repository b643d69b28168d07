// Prints an animated SVG of aircraft circling an airfield, each with its call sign. The tags keep
// off a weather panel and a drifting storm, and off the aircraft where they can. After a dodge,
// they go back above their aircraft.

import math { tau }
import nametags { State, Options, Target, Obstacle, Tag, Rect, point }
import random

const width = 720.0
const height = 480.0
const view = Rect { left: 0.0, top: 0.0, right: width, bottom: height }
const seconds = 24
const frames_per_second = 25
const panel = Rect { left: 540.0, top: 10.0, right: 710.0, bottom: 110.0 }
const storm_size = point(110.0, 70.0)
const airlines = ["Heron", "Tern", "Albatross", "Kite", "Swift", "Osprey", "Wren", "Petrel"]

// Each flies a figure that repeats a whole number of times, so that the film loops.
data Aircraft { name: Text, priority: Int, laps_x: F64, laps_y: F64, phase: F64, range: F64 }

fn Aircraft.target(self, id: Int, now: Duration) -> Target {
  rate = tau / F64(seconds)
  angle_x = rate * @laps_x * now.float_seconds() + @phase
  angle_y = rate * @laps_y * now.float_seconds() + @phase * 3.0
  (reach_x, reach_y) = (@range * width * 0.47, @range * height * 0.47)
  Target {
    id,
    position: point(width / 2.0 + reach_x * angle_x.cos(), height / 2.0 + reach_y * angle_y.sin()),
    velocity: point(-reach_x * @laps_x * angle_x.sin(), reach_y * @laps_y * angle_y.cos())
      .scale(rate),
    tag_size: point(F64(@name.size) * 7.2 + 10.0, 18.0),
    priority: @priority,
    radius: 4.0,
    is_marked: true,
  }
}

fn fleet(count: Size) -> List<Aircraft> {
  var rng = random.new(7)
  List.filled_by(count, id => Aircraft {
    name: "{airlines[id % airlines.size]} {id + 1}",
    priority: if id < 3 { 2 } else if id < 12 { 1 } else { 0 },
    laps_x: if rng.chance(0.5) { 1.0 } else { -1.0 },
    laps_y: if rng.chance(0.8) { 1.0 } else { 2.0 },
    phase: rng.float() * tau,
    range: 0.3 + rng.float() * 0.7,
  })
}

// The storm crosses the whole view once in the film.
fn storm(now: Duration) -> Obstacle {
  velocity = point((width + storm_size.x) / F64(seconds), 0.0)
  center = point(-storm_size.x / 2.0, 330.0) + velocity.scale(now.float_seconds())
  Obstacle { rect: Rect.around(center, storm_size), velocity }
}

data Shot { target: Target, tag: Tag }

// This is the part that a game would have in its main loop. It returns each aircraft's shots.
fn film(aircraft: [Aircraft]) -> List<List<Shot>> {
  var state = State(Options { go_back_after: 2s }), shots = List.filled(aircraft.size, List<Shot>())
  for number in 0..=seconds * frames_per_second {
    now = 1s * number / frames_per_second
    targets = List.filled_by(aircraft.size, id => aircraft[id].target(id, now))
    frame = state.next_frame(now, targets, view, [Obstacle { rect: panel }, storm(now)])
    for index, tag in frame.tags { shots[index].push(Shot { target: targets[index], tag }) }
    state = frame.state
  }

  shots
}

// Html won't take data in an animation's values, so the SVG is built as plain text. That's safe
// only because it holds nothing but numbers and the names above.
fn animate(attribute: Str, shots: [Shot], value: fn(Shot) -> F64) -> Text {
  values = shots.map(shot => "{value(shot).round_to(2)}").join(";")
  "<animate attributeName='{attribute}' values='{values}' dur='{seconds}s' repeatCount='indefinite'/>"
}

table color_of(priority: Int) -> Str {
  2    => "#ffc857"
  1    => "#6ec6ff"
  else => "#a9b8c9"
}

fn draw_aircraft(aircraft: Aircraft, shots: [Shot]) -> Text {
  x = animate("cx", shots, shot => shot.target.position.x)
  y = animate("cy", shots, shot => shot.target.position.y)
  "<circle r='4' fill='{color_of(aircraft.priority)}'>{x}{y}</circle>\n"
}

fn draw_tag(aircraft: Aircraft, shots: [Shot]) -> Text {
  color = color_of(aircraft.priority)
  size = shots[0].target.tag_size
  """
    <g>{animate("opacity", shots, shot => shot.tag.opacity)}
      <line stroke='{color}'>
        {animate("x1", shots, shot => shot.tag.leader.from.x)}
        {animate("y1", shots, shot => shot.tag.leader.from.y)}
        {animate("x2", shots, shot => shot.tag.leader.to.x)}
        {animate("y2", shots, shot => shot.tag.leader.to.y)}
      </line>
      <svg overflow='visible'>
        {animate("x", shots, shot => shot.tag.rect.left)}
        {animate("y", shots, shot => shot.tag.rect.top)}
        <rect width='{size.x}' height='{size.y}' rx='3' fill='#1b2a3d' stroke='{color}'/>
        <text x='5' y='13' fill='{color}'>{aircraft.name}</text>
      </svg>
    </g>
    """
}

fn draw_obstacle(name: Str, start: Rect, end: Rect) -> Text {
  """
    <svg y='{start.top}' overflow='visible'>
      <animate attributeName='x' values='{start.left};{end.left}' dur='{seconds}s' repeatCount='indefinite'/>
      <rect width='{start.right - start.left}' height='{start.bottom - start.top}' fill='#2f3b52'/>
      <text x='8' y='18' fill='#d5deea'>{name}</text>
    </svg>
    """
}

fn main() {
  aircraft = fleet(30)
  shots = film(aircraft)
  dots = List.filled_by(aircraft.size, id => draw_aircraft(aircraft[id], shots[id]))
  obstacles = [
    draw_obstacle("Wind 270, 12 knots", panel, panel),
    draw_obstacle("Storm", storm(0s).rect, storm(1s * seconds).rect),
  ]

  // The most important are drawn last, on top of any tag that's fading out under them.
  tags = List.filled_by(aircraft.size, id => draw_tag(aircraft[id], shots[id])).reversed()
  Console.print("""
    <svg xmlns='http://www.w3.org/2000/svg' viewBox='0 0 {width} {height}' font-family='monospace' font-size='12'>
    <rect width='{width}' height='{height}' fill='#0d1622'/>
    {obstacles.join("")}{tags.join("")}{dots.join("")}
    </svg>
    """)
}
