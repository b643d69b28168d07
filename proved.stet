// The package's rules, as a caller would see them from one frame to the next. This file is only
// here for its proofs. Each law holds from any state, and so at any point in a run.

import ./nametags { State, Options, Target, Obstacle, Tag, Rect, Side, Frame }
import ./layout/fade {
  Level, full_level, fade_step, faded, opacity_at, share_of_fade, keeps_rate, rounding,
  levels_keep_rate,
}
import ./layout/geometry { core_of }
import ./layout/room { need_to_show, way_of, way_ahead, is_in_way, blocks, shuts_side, blocks_side }
import ./layout/track { Tick, is_paced, is_within, swaps_calmly }

pub data Input { now: Duration, targets: List<Target>, view: Rect?, obstacles: List<Obstacle> }

// Lays out a frame. Its claims say of each tag what `next_frame`'s say of each target, which keeps
// the proofs below short.
fn play(state: State, input: Input) -> Frame {
  claim if succeeds {
    result.state.time == some(input.now)
      and identical(result.state.options, state.options)
      and not (state.time is some(previous) and input.now < previous)
  }

  claim if succeeds {
    result.tags.size == input.targets.size
      and every index, tag in result.tags { tag.id == input.targets[index].id }
  }

  claim if succeeds {
    every tag in result.tags {
      before = state.track_of(tag.id)
      after = result.state.track_of(tag.id)
      tick = Tick(state.time, input.now, state.options)
      identical(tag.offset, after.offset)
        and identical(tag.opacity, opacity_at(after.level, state.options))
        and (tag.opacity > 0.0) == after.is_visible()
        and tag.side == after.route.goal
        and is_paced(before, after, tick, state.options)
        and swaps_calmly(before, after, input.now, state.options)
        and after.level == faded(before.level, tick.max_fade, tag.status is :showing, state.options)
    }
  }

  claim if succeeds {
    every id: Int {
      before = state.track_of(id)
      after = result.state.track_of(id)
      hidden_at = if before.is_visible() { some(input.now) } else { before.hidden_at }
      is_waiting = hidden_at is some(time) and input.now - time < state.options.min_hidden_time
      result.tags.any(tag => tag.id == id)
        or (not after.is_visible()
          and (after.hidden_at == hidden_at or not is_waiting)
          and (after.swapped_at == before.swapped_at or before.may_swap(input.now, state.options)))
    }
  }

  state.next_frame(input.now, input.targets, input.view, input.obstacles)
}

spec fn covers(tag: Tag, x: F64, y: F64) -> Bool {
  tag.rect.left < x < tag.rect.right and tag.rect.top < y < tag.rect.bottom
}

// No point is under two tags that are fully visible, or even nearly so.
pub fn visible_tags_never_overlap(state: State, input: Input, x: F64, y: F64) -> List<Tag> {
  claim if succeeds {
    every i, a in result {
      every j, b in result {
        i == j
          or not (a.opacity > 0.99 and b.opacity > 0.99 and covers(a, x, y) and covers(b, x, y))
      }
    }
  }

  state.next_frame(input.now, input.targets, input.view, input.obstacles).tags
}

// No point of an obstacle, even on its edge, is inside a tag that's fully visible, or nearly so.
pub fn visible_tags_keep_off_obstacles(state: State, input: Input, x: F64, y: F64) -> List<Tag> {
  claim if succeeds {
    every tag in result {
      every obstacle in input.obstacles {
        rect = obstacle.rect
        is_on_obstacle = rect.left <= x <= rect.right and rect.top <= y <= rect.bottom
        not (tag.opacity > 0.99 and covers(tag, x, y) and is_on_obstacle)
      }
    }
  }

  state.next_frame(input.now, input.targets, input.view, input.obstacles).tags
}

// A tag's rectangle is exactly its place: its own size, at its offset from its target. It only
// loses its rim where that place would overlap an obstacle, or another tag that's showing.
pub fn tags_are_drawn_in_their_places(state: State, input: Input) -> List<Tag> {
  claim if succeeds {
    result.size == input.targets.size and every index, tag in result {
      target = input.targets[index]
      place = Rect.around(target.position + tag.offset, target.tag_size)
      is_crowded = input.obstacles.any(obstacle => obstacle.rect.overlaps(place))
        or any rival, other in result {
          rival != index and other.status is :showing and other.rect.overlaps(place)
        }

      tag.id == target.id
        and (identical(tag.rect, place) or (is_crowded and identical(tag.rect, core_of(place))))
    }
  }

  state.next_frame(input.now, input.targets, input.view, input.obstacles).tags
}

// A visible tag's offset from its target changes no faster than the limit.
pub fn visible_tags_keep_to_the_limit(
  state: State,
  first: Input,
  second: Input,
) -> (List<Tag>, List<Tag>) {
  spec limit = state.options.max_speed * (second.now - first.now).float_seconds()

  claim if succeeds {
    every before in result.0 {
      every after in result.1 {
        if before.id == after.id and before.opacity > 0.0 {
          identical(after.offset, before.offset) or (after.offset - before.offset).length() <= limit
        }
      }
    }
  }

  frame = play(state, first)
  tags = play(frame.state, second).tags
  spec tick = Tick(first.now, second.now, state.options)
  prove identical(Tick(frame.state.time, second.now, frame.state.options), tick)
  prove every before in frame.tags {
    every after in tags {
      if before.id == after.id and before.opacity > 0.0 {
        is_within(limit, before.offset, after.offset)
      }
    }
  }

  (frame.tags, tags)
}

// No tag fades in or out faster than `fade_time` allows, except that one may drop to 0.99 at once.
// That includes a tag that's new, or that was left out of the last frame.
pub fn tags_fade_at_the_limit(state: State, first: Input, second: Input) -> (List<Tag>, List<Tag>) {
  spec most = share_of_fade(second.now - first.now, state.options.fade_time)

  claim if succeeds {
    every before in result.0 {
      every after in result.1 {
        if before.id == after.id {
          min(before.opacity - most, 0.99) - rounding
            <= after.opacity
            <= before.opacity + most + rounding
        }
      }
    }
  }

  // Nor does one fade any slower, so a tag that's `showing` really does appear.
  claim if succeeds {
    every before in result.0 {
      every after in result.1 {
        if before.id == after.id {
          if after.status is :showing {
            after.opacity >= min(before.opacity + most, 1.0) - rounding
          } else {
            after.opacity <= max(before.opacity - most, 0.0) + rounding
          }
        }
      }
    }
  }

  claim if succeeds {
    every after in result.1 {
      0.0 <= after.opacity <= 1.0
        and (result.0.any(before => before.id == after.id) or after.opacity <= most + rounding)
    }
  }

  frame = play(state, first)
  tags = play(frame.state, second).tags
  prove every after in tags {
    before = opacity_at(frame.state.track_of(after.id).level, state.options)
    keeps_rate(before, after.opacity, most, after.status is :showing)
  } by {
    level = frame.state.track_of(after.id).level
    levels_keep_rate(level, second.now - first.now, after.status is :showing, state.options)
  }

  prove every before in frame.tags {
    every after in tags {
      if before.id == after.id {
        keeps_rate(before.opacity, after.opacity, most, after.status is :showing)
      }
    }
  }

  (frame.tags, tags)
}

// Once a tag has been showing, or else not showing, in every frame for `fade_time`, its opacity is
// exactly 1 or 0, however that time was cut into frames. Returns true if it wasn't.
pub fn fade_ends_late(
  state: State,
  id: Int,
  is_showing: Bool,
  first: Input,
  later: [Input],
) -> Bool {
  claim if succeeds { not result }

  var frame = play(state, first)
  for input in later {
    invariant identical(frame.state.options, state.options)
    invariant frame.state.time is some(time)
      and time >= first.now
      and has_faded_for(
        time.micros() - first.now.micros(),
        frame.state.track_of(id).level,
        is_showing,
        state.options,
      )

    frame = play(frame.state, input)
    tag = frame.tags.first_where(tag => tag.id == id) else return false
    if (tag.status is :showing) != is_showing { return false }
    if input.now - first.now >= state.options.fade_time {
      return tag.opacity != if is_showing { 1.0 } else { 0.0 }
    }
  }

  false
}

// Says whether a level is at least this far from where a whole fade in, or else out, would begin.
spec fn has_faded_for(micros: Int, level: Level, is_showing: Bool, options: Options) -> Bool {
  full = full_level(options)
  if is_showing { level >= 100 * micros } else { min(level, full) <= full - 100 * micros }
}

fn shows(tags: [Tag], id: Int) -> Bool { tags.any(tag => tag.id == id and tag.opacity > 0.0) }

// Once a tag has gone, by fading or by being left out, no run of frames brings it back too soon.
// Returns true if one did.
pub fn returns_too_soon(
  state: State,
  id: Int,
  shown: Input,
  hidden: Input,
  later: [Input],
) -> Bool {
  claim if succeeds { not result }

  var frame = play(state, shown)
  if not shows(frame.tags, id) { return false }
  frame = play(frame.state, hidden)
  if shows(frame.tags, id) or state.options.min_hidden_time <= 0s { return false }

  for input in later {
    invariant identical(frame.state.options, state.options)
    invariant not frame.state.track_of(id).is_visible()
    invariant frame.state.track_of(id).hidden_at == some(hidden.now)

    if input.now - hidden.now >= state.options.min_hidden_time { return false }
    frame = play(frame.state, input)
    if shows(frame.tags, id) { return true }
  }

  false
}

// Says whether a tag that was visible in one frame has another side in the next.
fn swaps(before: [Tag], after: [Tag], id: Int) -> Bool {
  before.any(a => {
    a.id == id and a.opacity > 0.0 and after.any(b => b.id == id and b.side != a.side)
  })
}

// Once a visible tag has swapped sides, no run of frames has it swap again too soon, even if it's
// hidden or left out in between. Returns true if one did.
pub fn swaps_too_soon(state: State, id: Int, shown: Input, swapped: Input, later: [Input]) -> Bool {
  claim if succeeds { not result }

  first = play(state, shown)
  var frame = play(first.state, swapped)
  if not swaps(first.tags, frame.tags, id) { return false }

  for input in later {
    invariant identical(frame.state.options, state.options)
    invariant frame.state.track_of(id).swapped_at == some(swapped.now)
    invariant every tag in frame.tags {
      track = frame.state.track_of(id)
      if tag.id == id {
        tag.side == track.route.goal and (tag.opacity > 0.0) == track.is_visible()
      }
    }

    if input.now - swapped.now >= state.options.min_swap_time { return false }
    next = play(frame.state, input)
    if swaps(frame.tags, next.tags, id) { return true }
    frame = next
  }

  false
}

// A fully visible tag that's still wanted only starts to fade for an obstacle, or if another, with
// at least its priority, is showing. So with no obstacles, the most important tag never does.
pub fn only_the_lesser_tag_yields(
  state: State,
  first: Input,
  second: Input,
) -> (List<Tag>, List<Tag>) {
  claim if succeeds {
    every before in result.0 {
      every index, after in result.1 {
        target = second.targets[index]
        if before.id == after.id
            and target.is_wanted
            and before.opacity == 1.0
            and after.opacity < 1.0 {
          (after.status is :yielding_to_obstacle(place) and 0 <= place < second.obstacles.size)
            or (after.status is :yielding_to(rival)
              and rival != index
              and result.1[rival].status is :showing
              and second.targets[rival].priority >= target.priority)
        }
      }
    }
  }

  frame = state.next_frame(first.now, first.targets, first.view, first.obstacles)
  (
    frame.tags,
    frame.state.next_frame(second.now, second.targets, second.view, second.obstacles).tags,
  )
}

// A visible tag only yields to one that overlaps it, or that it's foreseen to meet: within
// `fade_time` if it had its place, and within the look-ahead if it was already fading out.
pub fn tags_only_yield_to_one_in_their_way(
  state: State,
  first: Input,
  second: Input,
) -> (List<Tag>, Frame) {
  claim if succeeds {
    every before in result.0 {
      every index, after in result.1.tags {
        if before.id == after.id and before.opacity > 0.0 and after.status is :yielding_to(rival) {
          other = result.1.tags[rival]
          other.status is :showing
            and second.targets[rival].priority >= second.targets[index].priority
            and is_in_way(
              way_of(second.targets[rival], result.1.state.track_of(other.id)),
              way_ahead(second.targets[index], result.1.state.track_of(after.id)),
              need_to_show(before.status is :showing, state.options),
              state.options,
            )
        }
      }
    }
  }

  // The same goes for an obstacle.
  claim if succeeds {
    every before in result.0 {
      every index, after in result.1.tags {
        if before.id == after.id
            and before.opacity > 0.0
            and after.status is :yielding_to_obstacle(rival) {
          blocks(
            second.obstacles[rival],
            way_ahead(second.targets[index], result.1.state.track_of(after.id)),
            need_to_show(before.status is :showing, state.options),
            state.options,
          )
        }
      }
    }
  }

  frame = state.next_frame(first.now, first.targets, first.view, first.obstacles)
  (frame.tags, frame.state.next_frame(second.now, second.targets, second.view, second.obstacles))
}

// A hidden tag that's wanted, and has served its wait, is shown unless each of its eight sides has
// an obstacle in the way, or a tag that's showing and has at least its priority.
pub fn hidden_tags_with_room_are_shown(state: State, input: Input) -> Frame {
  claim if succeeds {
    every index, target in input.targets {
      before = state.track_of(target.id)
      is_waiting =
        before.hidden_at is some(time) and input.now - time < state.options.min_hidden_time
      if target.is_wanted and not before.is_visible() and not is_waiting {
        result.tags[index].status is :showing or every side: Side {
          blocks_side(input.obstacles, target, side, state.options)
            or any rival, other in input.targets {
              result.tags[rival].status is :showing
                and shuts_side(other, result.state.track_of(other.id), target, side, state.options)
            }
        }
      }
    }
  }

  state.next_frame(input.now, input.targets, input.view, input.obstacles)
}
