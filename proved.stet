// The package's rules, as a caller would see them from one frame to the next. This file is only
// here for its proofs. Each law holds from any state, and so at any point in a run.

import ./nametags { State, Target, Tag, Rect }

pub data Input { now: Duration, targets: List<Target>, view: Rect? }

spec fn covers(tag: Tag, x: F64, y: F64) -> Bool {
  tag.rect.left < x < tag.rect.right and tag.rect.top < y < tag.rect.bottom
}

// No point is under two tags that are fully visible, or even nearly so.
pub fn visible_tags_never_overlap(state: State, input: Input, x: F64, y: F64) -> List<Tag> {
  claim if succeeds {
    every i, a in result {
      every j, b in result {
        i == j
          or not (a.opacity > 0.99 and b.opacity > 0.99 and covers(a, x, y) and covers(b, x, y))
      }
    }
  }

  state.next_frame(input.now, input.targets, input.view).tags
}

// A tag is drawn at its offset from its target, and a visible tag's offset changes no faster than
// the limit.
pub fn visible_tags_keep_to_the_limit(
  state: State,
  first: Input,
  second: Input,
) -> (List<Tag>, List<Tag>) {
  spec limit = state.options.max_speed * (second.now - first.now).float_seconds()

  claim if succeeds {
    every before in result.0 {
      every after in result.1 {
        if before.id == after.id and before.opacity > 0.0 {
          identical(after.offset, before.offset) or (after.offset - before.offset).length() <= limit
        }
      }
    }
  }

  claim if succeeds {
    every index, tag in result.1 {
      target = second.targets[index]
      tag.id == target.id
        and identical(tag.rect, Rect.around(target.position + tag.offset, target.tag_size))
    }
  }

  frame = state.next_frame(first.now, first.targets, first.view)
  (frame.tags, frame.state.next_frame(second.now, second.targets, second.view).tags)
}

// Returns how much of a whole fade fits between two frames.
spec fn share_of_fade(elapsed: Duration, fade_time: Duration) -> F64 {
  if elapsed >= fade_time { 1.0 } else { elapsed.float_seconds() / fade_time.float_seconds() }
}

// No tag fades in or out faster than `fade_time` allows, except that one may drop to 0.99 at once.
// That includes a tag that's new, or that was left out of the last frame.
pub fn tags_fade_at_the_limit(state: State, first: Input, second: Input) -> (List<Tag>, List<Tag>) {
  spec most = share_of_fade(second.now - first.now, state.options.fade_time)

  claim if succeeds {
    every before in result.0 {
      every after in result.1 {
        if before.id == after.id {
          min(before.opacity - most, 0.99) <= after.opacity <= before.opacity + most
        }
      }
    }
  }

  // Nor does one fade any slower, so a tag that's `showing` really does appear.
  claim if succeeds {
    every before in result.0 {
      every after in result.1 {
        if before.id == after.id {
          if after.status is :showing {
            after.opacity >= min(before.opacity + most, 1.0)
          } else {
            after.opacity <= max(before.opacity - most, 0.0)
          }
        }
      }
    }
  }

  claim if succeeds {
    every after in result.1 {
      0.0 <= after.opacity <= 1.0
        and (result.0.any(before => before.id == after.id) or after.opacity <= most)
    }
  }

  frame = state.next_frame(first.now, first.targets, first.view)
  (frame.tags, frame.state.next_frame(second.now, second.targets, second.view).tags)
}

fn shows(tags: [Tag], id: Int) -> Bool { tags.any(tag => tag.id == id and tag.opacity > 0.0) }

// Once a tag has gone, by fading or by being left out, no run of frames brings it back too soon.
// Returns true if one did.
pub fn returns_too_soon(
  state: State,
  id: Int,
  shown: Input,
  hidden: Input,
  later: [Input],
) -> Bool {
  claim if succeeds { not result }

  var frame = state.next_frame(shown.now, shown.targets, shown.view)
  if not shows(frame.tags, id) { return false }
  frame = frame.state.next_frame(hidden.now, hidden.targets, hidden.view)
  if shows(frame.tags, id) or state.options.min_hidden_time <= 0s { return false }

  for input in later {
    invariant identical(frame.state.options, state.options)
    invariant not frame.state.track_of(id).is_visible()
    invariant frame.state.track_of(id).hidden_at == some(hidden.now)

    if input.now - hidden.now >= state.options.min_hidden_time { return false }
    frame = frame.state.next_frame(input.now, input.targets, input.view)
    if shows(frame.tags, id) { return true }
  }

  false
}

// Says whether a tag that was visible in one frame has another side in the next.
fn swaps(before: [Tag], after: [Tag], id: Int) -> Bool {
  before.any(a => {
    a.id == id and a.opacity > 0.0 and after.any(b => b.id == id and b.side != a.side)
  })
}

// Once a visible tag has swapped sides, no run of frames has it swap again too soon, even if it's
// hidden or left out in between. Returns true if one did.
pub fn swaps_too_soon(state: State, id: Int, shown: Input, swapped: Input, later: [Input]) -> Bool {
  claim if succeeds { not result }

  first = state.next_frame(shown.now, shown.targets, shown.view)
  var frame = first.state.next_frame(swapped.now, swapped.targets, swapped.view)
  if not swaps(first.tags, frame.tags, id) { return false }

  for input in later {
    invariant identical(frame.state.options, state.options)
    invariant frame.state.track_of(id).swapped_at == some(swapped.now)
    invariant every tag in frame.tags {
      track = frame.state.track_of(id)
      if tag.id == id {
        tag.side == track.route.goal and identical(tag.opacity, track.opacity)
      }
    }

    if input.now - swapped.now >= state.options.min_swap_time { return false }
    next = frame.state.next_frame(input.now, input.targets, input.view)
    if swaps(frame.tags, next.tags, id) { return true }
    frame = next
  }

  false
}

// A fully visible tag that's still wanted only starts to fade if another, with at least its
// priority, is showing. So the most important tag never does.
pub fn only_the_lesser_tag_yields(
  state: State,
  first: Input,
  second: Input,
) -> (List<Tag>, List<Tag>) {
  claim if succeeds {
    every before in result.0 {
      every index, after in result.1 {
        target = second.targets[index]
        if before.id == after.id
            and target.is_wanted
            and before.opacity == 1.0
            and after.opacity < 1.0 {
          after.status is :yielding_to(rival)
            and rival != index
            and result.1[rival].status is :showing
            and second.targets[rival].priority >= target.priority
        }
      }
    }
  }

  frame = state.next_frame(first.now, first.targets, first.view)
  (frame.tags, frame.state.next_frame(second.now, second.targets, second.view).tags)
}
