// Checks that a frame only takes a few times as long if 10,000 tags go back at once, even if the
// camera jumps as they do. It only compares times, so the machine's speed doesn't matter.

import nametags { State, Options, Target, Obstacle, Rect, Point, Side, point }

const count = 10_000

// The most that a frame may take, as a multiple of the time without the option. After a sudden
// zoom, each tag that's on its way has hundreds of others within reach.
fn Shot.allowance(self) -> Int {
  if @zoom == 1.0 { 12 } else { 32 }
}

// The tags set off in the first frame after the posts have gone, and are on their way in the
// second.
data Shot { frames_before: Int, pan: Point, zoom: F64, is_blocked: Bool }

fn all_shots() -> List<Shot> {
  var shots = List<Shot>()
  for frames_before in [0, 1] {
    for pan in [point(0.0, 0.0), point(2000.0, 1000.0)] {
      for zoom in [1.0, 0.03, 0.0] {
        for is_blocked in [false, true] {
          shots.push(Shot { frames_before, pan, zoom, is_blocked })
        }
      }
    }
  }

  shots
}

// The targets are in ten rows, so close that each tag goes back in the wake of the one on its left.
fn rows() -> List<Target> {
  List.filled_by(count, id => Target {
    id,
    position: point(F64(id % 1000) * 64.0, F64(id / 1000) * 100.0),
    tag_size: point(60.0, 20.0),
  })
}

// Returns a post at the left of each row, whose right edge is at `right`.
fn posts(right: F64) -> List<Obstacle> {
  List.filled_by(10, row => {
    Obstacle { rect: Rect.around(point(right - 1.0, F64(row) * 100.0 - 20.0), point(2.0, 2.0)) }
  })
}

fn Shot.time(self, go_back_after: Duration?) -> Duration {
  targets = rows()
  var frame = State(Options { go_back_after }).next_frame(0s, targets, none, posts(0.0))
  for _ in 0..@frames_before { frame = frame.state.next_frame(2s, targets) }
  side: Side = if @frames_before > 0 and go_back_after is not none { :above } else { :above_right }
  if frame.tags.any(tag => tag.side != side) { panic("the rows move as one") }

  moved = targets.map(target => {
    Target { ..target, position: target.position.scale(@zoom), velocity: @pan }
  })

  // This is the best of a few tries, since other programs can only slow one down.
  var best = 1h
  for _ in 0..3 {
    start = Clock.monotonic()
    next = frame.state.next_frame(2016ms, moved, none, if @is_blocked { posts(-20.0) } else { [] })
    best = min(best, Clock.monotonic() - start)
    if next.tags.size != count { panic("each target has a tag") }
  }

  best
}

fn main() -> u8 {
  var code: u8 = 0
  for shot in all_shots() {
    (plain, time) = (shot.time(none), shot.time(1s))
    if time <= plain * shot.allowance() { continue }
    Console.print("{shot} took {time}, and without the option it took {plain}")
    code = 1
  }

  code
}
