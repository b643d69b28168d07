# Notes

## Open questions about the spec
There are none.

## Rules that must always hold
An errand is a slide off a marked target, or back to the preferred side. README.md's known limits give the exceptions to rules 6 to 8.

1. A fully visible tag never overlaps another, or an obstacle.
2. A visible tag never moves faster than the limit, relative to its target. No tag swaps sides or fades more quickly than the limits allow.
3. A tag that has faded for the whole fade time is hidden, and one that was hidden waits the minimum time before it returns.
4. When one of two tags must yield, the one with the lower priority does.
5. A tag that has room is shown.
6. Tags come to rest and stay there whenever targets and obstacles keep their places relative to each other, marked or not, and no edge of the view is coming near. Even if they don't, a tag doesn't swing between two others when it could stay clear by holding still, with a view or without.
7. A tag never fades because it tried to get into view.
8. No tag fades because it, or another, went on an errand.
9. A tag that has to choose a side spares the lesser tags that are wanted, if it can.

## Other rules
What these say of a more important tag holds for an obstacle too. README.md's known limits give the exceptions to these as well.

### Showing and fading
- In the very first frame, tags that have room are fully visible. After that, new tags fade in.
- A tag that has never been visible has no wait. Nor has one that's fading out, if it finds room before it has gone.
- The hidden wait outranks priority. A hidden tag waits out the minimum time even if it has become the most important, and others may use its space till then.
- Among equal priorities, the tag that has held its space longest stays, and then the lowest id.
- A tag that can't get out of the way stays until there's just `fade_time` left before the collision. With no warning, it starts to fade in that frame, and its opacity drops to 0.99 or less even if no time has passed.
- A fade that begins partway needs that share of `fade_time`, and ends at exactly 0 or 1 in the first frame by which it has had it.
- Tags that only touch never collide, whether or not they move. If rounding would put one over the other, the lesser's `rect` loses a rim of 10⁻⁸ of its shorter side.

### Choosing a side
- A tag never moves or fades to avoid a lesser one, unless it's already on an errand.
- A tag that has to choose a side, to appear, dodge or get into view, puts these first to last: not being hit within the look-ahead, getting into view, sparing lesser tags, keeping `spacing` from tags and obstacles, covering few marked targets, and staying clear beyond the look-ahead.
- A lesser tag is spared if it isn't overlapped during the slide or the look-ahead, however close it is. The more important are spared first, but none by going more than halfway round.
- A dodge goes at most halfway round. It's only taken if it avoids the collision, or puts it off by more than `min_swap_time`. It needn't leave lesser tags their dodges.

### Sliding
- Tags slide at 0.9999 of `max_speed`, and are foreseen to slide at all of it.
- A slide is blocked if a more important tag would be overlapped during it, or within the look-ahead. Between still targets, the other tag's whole slide counts too. Touching doesn't block it.
- Some slides have to be clear for a look-ahead after they end too: a way into view, any slide near an edge of the view, and the rest of a slide that began there or has been blocked.
- A tag whose slide is blocked changes to a clear one. If there's none, or it's too soon to swap, it holds its offset if that keeps it clear for longer than sliding would, and goes on when a way clears. It doesn't hold if it's fading out and only has room by going on.
- A way into view ends on one of the eight sides, and may take any time. A tag that sticks out looks for one in every frame in which it may swap. A tag only goes more than halfway round near an edge of the view, if no shorter way in is clear.
- When a tag's size changes, its edges move at once and its center slides. One that has grown over its own target doesn't hold there. One that's only closer than `gap` may.
- A run without a view draws just what it would with a view whose edges no tag comes near.

### Obstacles and marked targets
- Obstacles may overlap each other. One with no width or height, like an axis, blocks any tag that it runs through. A target that's under one keeps its tag if that has room.
- A side covers another's marked target if a tag there would come nearer to its position than its radius, or have that position inside it, both now and a look-ahead later. A touch isn't cover, and a tag that's between two sides goes by the one that it's heading for.
- A mark counts whatever the target's priority, and whether or not its own tag is wanted or shown.
- A showing tag whose side covers any goes on an errand to one that covers fewer, if it can. It may pass over marked targets. Of several sides, it takes the one that covers fewest, and then the nearest.

### Going back
- The wait counts from the frame in which a tag last changed side or began showing, whichever is later. Coming back from a fade counts as beginning to show. `min_swap_time` has to be over too.
- A showing tag whose wait is over goes back as soon as it can, even from between two sides. Halfway round counts from where it is. With a `max_speed` of 0, it never does.
- A way back ends no worse for the view, and covers no more marked targets, than the side that the tag would otherwise keep or change to. It's then taken in place of any slide that leads to another side.

### Errands
- An errand goes at most halfway round, and no other tag moves to let it by. It has to be clear of obstacles and of every showing tag, lesser ones too, during the slide and for a look-ahead after it.
- It has to be clear both at the foreseen speed and at the true one, so it can't just touch a corner that it would then overlap.
- Between targets with the same velocity, it has to be clear of the other tag's whole slide too, or rule 6 could fail. Velocities count as the same if they'd part the targets by no more than a tag's rim during that slide.
- It ends no worse for the view. That goes by whether the tag would stick out at its end, now and a look-ahead later, and not by how far, or on the way there.
- It leaves every other showing tag its next foreseen dodge, whatever their priorities. It mustn't come within `spacing` of a dodge that would put off a foreseen collision, unless the other is left one that's in view, off marks and `spacing` clear of everything. That holds if the other would start to fade, or the dodge would come that close, by a look-ahead after the slide.
- A tag doesn't set off while its errand would take a dodge. One that already has turns, or else holds if that does less harm to the dodges. A way that's in reach of more than four tags that may have to dodge counts as the greatest harm.
- If a lesser tag gets into an errand's way, the sliding tag changes to a clear way, or else holds its offset, even if the mark has gone. It only goes on if holding wouldn't keep it clear for longer, or would leave it in a more important tag's way or on top of its own target.
- A tag that has set off back, and is blocked with no clear turn, takes a way into view that goes more than halfway round sooner than hold.
- Tags that follow or cross one another on errands all turn or hold together, whatever their priorities. No errand begins through the place where such a tag is about to stop.

### Input
- The order of the targets, and of the obstacles, makes no difference to what's drawn.
- A call with several problems reports the first of these: the time, the targets, the view and the obstacles. Of several bad obstacles, it gives the index of the first.
