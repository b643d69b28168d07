// Finds the moving rectangles that may meet another, without looking at them all.
//
// The items are split in two by where they are, again and again, and a search skips each part whose
// bounds never touch the rectangle that's asked about. The bounds move with their items, so a
// camera that pans or turns hardly slows a search. The splits only affect speed, and never what's
// found.
//
// In a zoom out, everything is heading for one spot, and may meet everything else. So a search
// begins with the nearest items, and can stop looking past the time when it has met one.

import sorted { select_nth }
import ./geometry { Point, Rect }

// A rectangle that moves in a straight line. Times here are in seconds from now.
pub data Mover { rect: Rect, velocity: Point }

fn Mover.after(self, time: F64) -> Mover {
  Mover { ..self, rect: @rect.moved_by(@velocity.scale(time)) }
}

// Which meeting a search is after. Any number of items may be in one spot, so a search that can
// settle for less than the first may be far quicker.
pub type Sought =
  | first
  | any_by(F64)  // Any that's no later than this time will do. If there's none, it's the first.
  | any_at_all

// Returns the latest time of a meeting that would end the search.
pub fn Sought.deadline(self) -> F64 {
  match self {
    :first => 0.0
    :any_by(time) => time
    :any_at_all => F64.infinity()
  }
}

// The most items that a part has if it isn't split.
const largest_leaf = 16

// Rounding in the caller's own test mustn't find a meeting that's been ruled out here. So each
// rectangle is taken to be larger, by this share of its distance from the origin.
const slack = 1e-14

pub type MotionIndex {
  // When the items will be closest together. Bounds that only knew their speeds would grow till
  // then, while the items themselves drew in.
  focus: F64,
  // Part 1 is everything, and the halves of part n are 2n and 2n + 1. The leaves come last.
  parts: List<Part>,
  // The items, in the order of their leaves.
  slots: List<Slot?>,
  slot_of: List<Int>,
  leaf_size: Int,
}

data Slot { item: Int, mover: Mover }

data Part {
  // The second half is what's beyond `split` on this axis.
  axis: Int = 0,
  split: F64 = 0.0,
  // These hold its items now and at the focus, and their velocities.
  now: Rect = Rect.empty(),
  at_focus: Rect = Rect.empty(),
  velocities: Rect = Rect.empty(),
}

// Makes an index with nothing in it yet, for items that will move much as these do.
pub fn MotionIndex.new(movers: [Mover], horizon: F64) -> MotionIndex {
  var leaves = 1
  while leaves * largest_leaf < movers.size { leaves *= 2 }
  leaf_size = movers.size.ceil_div(leaves)

  var parts = List.filled(2 * leaves, Part {})
  var order = List.filled_by(movers.size, item => (item, movers[item].rect.center()))
  split(edit parts, 1, edit order, leaves * leaf_size)

  var slot_of = List.filled(movers.size, 0)
  for slot, (item, _) in order { slot_of[item] = slot }
  slots: List<Slot?> = List.filled(leaves * leaf_size, none)
  MotionIndex { focus: focus_of(movers, horizon), parts, slots, slot_of, leaf_size }
}

// Sorts a part's items into its halves, across its longer side. It has `room` slots for them.
// allow(may-not-terminate): Each call is for a half of its caller's part.
fn split(edit parts: [Part], part: Int, edit items: [(Int, Point)], room: Int) {
  if 2 * part >= parts.size { return }
  half = room / 2
  if items.size <= half {
    parts[part].split = F64.infinity()
    return split(edit parts, 2 * part, edit items, half)
  }

  var bounds = Rect.empty()
  for (_, center) in items { bounds = bounds.union(Rect.at(center)) }
  axis = Int(bounds.bottom - bounds.top > bounds.right - bounds.left)
  select_nth(edit items, half, (a, b) => a.1.component(axis) < b.1.component(axis))
  parts[part] = Part { axis, split: items[half].1.component(axis) }
  split(edit parts, 2 * part, edit items[..half], half)
  split(edit parts, 2 * part + 1, edit items[half..], half)
}

// Returns when a typical pair will be closest together, between now and the horizon.
fn focus_of(movers: [Mover], horizon: F64) -> F64 {
  half = movers.size / 2
  if half == 0 { return 0.0 }
  var times = List.filled_by(half, first => {
    (a, b) = (movers[first], movers[first + half])
    closing = a.velocity - b.velocity
    time = (b.rect.center() - a.rect.center()).dot(closing) / closing.length_squared()
    if time > 0.0 { min(time, horizon) } else { 0.0 }
  })

  select_nth(edit times, half / 2, (a, b) => a < b)
  times[half / 2]
}

// Puts an item in the index, in place of any rectangle that it had.
pub fn MotionIndex.put(edit self, item: Int, exact: Mover) {
  mover = Mover { ..exact, rect: with_slack(exact.rect, 0.0) }
  slot = @slot_of[item]
  @slots[slot] = Slot { item, mover }

  at_focus = mover.after(@focus).rect
  var number = @parts.size / 2 + slot / @leaf_size
  while number > 0 {
    edit part = @parts[number]
    part.now = part.now.union(mover.rect)
    part.at_focus = part.at_focus.union(at_focus)
    part.velocities = part.velocities.union(Rect.at(mover.velocity))
    number /= 2
  }
}

fn with_slack(rect: Rect, travel: F64) -> Rect {
  far = max(max(-rect.left, rect.right), max(-rect.top, rect.bottom))
  rect.grown_by(slack * (far + travel))
}

// Returns the items that may meet a rectangle by this time.
pub fn MotionIndex.meeting(self, mover: Mover, until: F64) -> List<Int> {
  var found = List<Int>()
  _ = @any_meeting(mover, until, item => {
    found.push(item)
    false
  })

  found
}

// Says whether any of those items passes a test, and looks no further once one has.
pub fn MotionIndex.any_meeting(self, mover: Mover, until: F64, passes: fn(Int) -> Bool) -> Bool {
  @find_meeting(mover, until, :any_at_all, item => if passes(item) { 0.0 } else { none })
    is not none
}

// Returns the one of those items that's sought, and when it's met, going by `time_of`. That has to
// give a time when the two rectangles touch or overlap, if it gives any.
pub fn MotionIndex.find_meeting(
  self,
  mover: Mover,
  until: F64,
  sought: Sought,
  time_of: fn(Int) -> F64?,
) -> (Int, F64)? {
  rect = with_slack(mover.rect, mover.velocity.max_abs_component() * until)
  var search = Search {
    mover: Mover { ..mover, rect },
    center: mover.rect.center(),
    until,
    deadline: sought.deadline(),
  }

  @search(1, edit search, time_of)
  search.first
}

data Search { mover: Mover, center: Point, until: F64, deadline: F64, first: (Int, F64)? = none }

fn Search.is_over(self) -> Bool { @first is some((_, time)) and time <= @deadline }

// allow(may-not-terminate): Each call is for a half of its caller's part.
fn MotionIndex.search(self, number: Int, edit search: Search, time_of: fn(Int) -> F64?) {
  part = @parts[number]
  if search.is_over() or not part.may_meet(search.mover, search.until, @focus) { return }

  leaf = number - @parts.size / 2
  if leaf < 0 {
    is_beyond = Int(search.center.component(part.axis) >= part.split)
    @search(2 * number + is_beyond, edit search, time_of)
    @search(2 * number + 1 - is_beyond, edit search, time_of)
    return
  }

  for held in @slots[leaf * @leaf_size..(leaf + 1) * @leaf_size] {
    slot = held else continue
    speeds = Rect.at(slot.mover.velocity)
    if not touches_by(search.until, slot.mover.rect, speeds, search.mover) { continue }
    time = time_of(slot.item) else continue
    if search.first is some((_, earlier)) and earlier <= time { continue }
    search.first = (slot.item, time)
    search.until = min(search.until, time)
    if search.is_over() { return }
  }
}

inline fn Part.may_meet(self, mover: Mover, until: F64, focus: F64) -> Bool {
  if @now.overlaps(mover.rect) { return true }
  if focus > 0.0 {
    speeds = Rect {
      left: (@at_focus.left - @now.left) / focus,
      top: (@at_focus.top - @now.top) / focus,
      right: (@at_focus.right - @now.right) / focus,
      bottom: (@at_focus.bottom - @now.bottom) / focus,
    }

    if touches_by(min(until, focus), @now, speeds, mover) { return true }
  }

  until >= focus and touches_by(until - focus, @at_focus, @velocities, mover.after(focus))
}

// Says whether a rectangle touches another by this time, if each of its edges has its own speed.
inline fn touches_by(until: F64, rect: Rect, speeds: Rect, other: Mover) -> Bool {
  // Each of these gaps has to have closed, at the same time.
  gaps = [
    (rect.left - other.rect.right, other.velocity.x - speeds.left),
    (other.rect.left - rect.right, speeds.right - other.velocity.x),
    (rect.top - other.rect.bottom, other.velocity.y - speeds.top),
    (other.rect.top - rect.bottom, speeds.bottom - other.velocity.y),
  ]

  // Most stay open, and that's quickest to find without branching.
  var stays_open = false
  for (gap, closing) in gaps { stays_open |= (gap > 0.0) & (not (closing * until >= gap)) }
  if stays_open { return false }

  var enter = 0.0, leave = until
  for (gap, closing) in gaps {
    if gap > 0.0 {
      enter = max(enter, gap / closing)
    } else if closing < 0.0 {
      leave = min(leave, gap / closing)
    }
  }

  enter <= leave
}
