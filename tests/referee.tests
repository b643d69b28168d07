// Holds a run of frames to the limits in NOTES.md. The referee goes by what's drawn, and uses none
// of the package's own geometry.

import nametags { Options, Target, Tag, Rect, Point, Side, point }

pub fn overlap(a: Rect, b: Rect) -> Bool {
  min(a.right, b.right) > max(a.left, b.left) and min(a.bottom, b.bottom) > max(a.top, b.top)
}

// How a tag looked in the last frame that had its target, and when things last happened to it.
pub data History {
  opacity: F64,
  offset: Point,
  side: Side,
  hidden_at: Duration?,
  swapped_at: Duration?,
}

pub data Referee { options: Options, time: Duration? = none, histories: Map<Int, History> = Map() }

pub fn Referee.watch(edit self, now: Duration, targets: [Target], tags: [Tag]) {
  expect tags.map(tag => tag.id) == targets.map(target => target.id)
  check_space(targets, tags)
  for index, tag in tags { @watch_tag(now, targets[index], tag) }
  for id in @histories.keys() {
    edit history = @histories[id]
    if history.opacity > 0.0 and not tags.any(tag => tag.id == id) {
      history.opacity = 0.0
      history.hidden_at = now
    }
  }

  @time = now
}

pub fn check_space(targets: [Target], tags: [Tag]) {
  for index, tag in tags {
    expect 0.0 <= tag.opacity <= 1.0
    if tag.status is not :showing { expect tag.opacity <= 0.99 }
    for other in tags[..index] {
      if overlap(tag.rect, other.rect) { expect tag.status != :showing or other.status != :showing }
    }

    if tag.status is :yielding_to(rival) {
      expect tags[rival].status == :showing and targets[rival].priority >= targets[index].priority
    }

    expect (tag.status == :unwanted) == not targets[index].is_wanted
  }
}

fn Referee.watch_tag(edit self, now: Duration, target: Target, tag: Tag) {
  rect = tag.rect
  offset = point(rect.left + rect.right, rect.top + rect.bottom).scale(0.5) - target.position
  expect (offset - tag.offset).length() < 1e-9
  expect (point(rect.right - rect.left, rect.bottom - rect.top) - target.tag_size).length() < 1e-9

  unseen = History { opacity: 0.0, offset, side: tag.side, hidden_at: none, swapped_at: none }
  before = @histories.get(tag.id) else unseen
  var after = History { ..before, opacity: tag.opacity, offset, side: tag.side }
  if @time is some(previous) {
    elapsed = (now - previous).float_seconds()
    if before.opacity > 0.0 {
      expect (offset - before.offset).length() <= @options.max_speed * elapsed + 1e-9
    }

    change = (tag.opacity - before.opacity).abs()
    is_first_dip = tag.opacity == 0.99 and before.opacity > 0.99
    expect is_first_dip or change * @options.fade_time.float_seconds() <= elapsed + 1e-12
  }

  if before.opacity > 0.0 and tag.side != before.side {
    if before.swapped_at is some(time) { expect now - time >= @options.min_swap_time }
    after.swapped_at = now
  }

  must_wait = before.opacity == 0.0
    and before.hidden_at is some(time)
    and now - time < @options.min_hidden_time

  if must_wait { expect tag.opacity == 0.0 }
  if target.is_wanted { expect (tag.status == :waiting) == must_wait }
  if before.opacity > 0.0 and tag.opacity == 0.0 { after.hidden_at = now }

  @histories[tag.id] = after
}
