# Notes

## Open questions about the spec
- **Should a tag outlive its target?** The spec limits how quickly tags disappear, but a target that's left out of a frame has no position to put a tag beside. Its tag goes at once, and counts as hidden from then. A caller that wants a fade keeps passing the target, with `is_wanted: false`.
- **Does a wait outrank priority?** It does here. A hidden tag waits out the minimum time even if it has become the most important, and others may use its space till then.
- **What if tags collide with no warning,** as when a target jumps? They can't both stay fully visible, and neither may jump or vanish. So the lesser one starts to fade in that frame, and overlaps the other until it has gone. Its opacity drops to 0.99 or less, even if no time has passed.

## Rules that must always hold
1. Two fully visible tags never overlap.
2. A visible tag never moves faster than the limit, relative to its target.
3. A tag that was hidden waits the minimum time before it returns.
4. When one of two tags must yield, the one with the lower priority does.
5. A tag never swaps sides or fades more quickly than the limits allow.
6. A tag that has room is shown.

## Other rules
- Among equal priorities, the tag that has held its space longest stays, and then the lowest id. The order of the list makes no difference.
- In the very first frame, tags that have room are fully visible. After that, new tags fade in.
- A tag that has never been visible has no wait.
- A tag that can't get out of the way stays until there's just `fade_time` left before the collision.
- A tag that's fading out comes back without a wait if it finds room before it has gone.
- A tag stays on its new side until something moves it again. It doesn't drift back to the preferred side.
- A lesser tag never makes a tag move or fade. But a tag that has to choose a side anyway spares lesser tags if it can, the more important first.
- A tag would sooner stick out of the view than fade, and would sooner displace a lesser tag than stick out.
- When a tag's size changes, its edges move at once and its center slides, so it may cover its own target for a moment.
