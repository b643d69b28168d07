# Notes

## Open questions about the spec
- **Should a tag that has to dodge leave lesser tags their dodges too?** Only a way off or back does. A dodge spares a lesser tag if it doesn't overlap it, even if that one then has no way out of a collision of its own.
- **How far do rules 12 and 13 reach?** A way off or back only leaves room for the next dodge of each tag that's foreseen to be hit. Going further would mean playing the scene forward. So README.md counts as ordinary a collision that comes of a dodge that nobody could yet foresee, or of a dodge that changed because the place was left.

## Rules that must always hold
1. Two fully visible tags never overlap.
2. A visible tag never moves faster than the limit, relative to its target.
3. A tag that was hidden waits the minimum time before it returns.
4. When one of two tags must yield, the one with the lower priority does.
5. A tag never swaps sides or fades more quickly than the limits allow.
6. A tag that has room is shown.
7. Tags come to rest and stay there whenever targets and obstacles keep their places relative to each other, marked or not, and no edge of the view is coming near.
8. A tag never fades because it tried to get into view.
9. A tag doesn't swing between two others when it could stay clear by holding still, with a view or without.
10. A tag that has faded for the whole fade time is hidden, and waits the minimum time before it returns.
11. A fully visible tag never overlaps an obstacle.
12. No tag fades because it, or another, slid off a marked target.
13. No tag fades because it, or another, went back to the preferred side.
14. A tag that has to choose a side spares the lesser tags that are wanted, if it can.

## Other rules
- Each frame's velocities are believed. The caller smooths them if they're noisy.
- A target that's left out of a frame loses its tag at once, and the tag counts as hidden from then.
- The hidden wait outranks priority. A hidden tag waits out the minimum time even if it has become the most important, and others may use its space till then.
- In a collision with no warning, the lesser tag starts to fade in that frame, and overlaps the other until it has gone. Its opacity drops to 0.99 or less, even if no time has passed.
- Among equal priorities, the tag that has held its space longest stays, and then the lowest id. The order of the list makes no difference.
- In the very first frame, tags that have room are fully visible. After that, new tags fade in.
- A tag that has never been visible has no wait.
- A dodge goes at most halfway round. It's only taken if it avoids the collision, or puts it off by more than `min_swap_time`.
- A tag that can't get out of the way stays until there's just `fade_time` left before the collision.
- A fade ends at exactly 0 or 1, in the first frame by which it has had its time, however that was cut into frames. One that begins partway needs that share of `fade_time`.
- A tag that's fading out comes back without a wait if it finds room before it has gone.
- Tags that only touch never collide, whether or not they move. If rounding would put one over the other, the lesser's `rect` loses a rim of 10⁻⁸ of its shorter side. That's enough while coordinates are under a million times that side. Further out, a touch may count as an overlap.
- Without `go_back_after`, a tag stays on its new side until something moves it again.
- A tag never moves or fades to avoid a lesser one. The one exception is a tag that's already on its way off a marked target, or back to the preferred side. But a tag that has to choose a side anyway spares lesser tags if it can, the more important first.
- A lesser tag is spared if it isn't overlapped during the slide or the look-ahead, however close it is. Keeping `spacing` from other tags and from obstacles only ranks after that.
- A tag that isn't wanted makes no difference to any other, from the first frame of its fade.
- A tag may spare a lesser one by taking a side whose only collision is beyond the look-ahead. If it can't dodge again, it fades while the lesser tag stays.
- A tag would sooner stick out of the view than fade, and would sooner displace a lesser tag than stick out.
- A way into view ends on one of the eight sides. It's clear if no more important tag would be overlapped during the slide, or for a look-ahead after it. Between still targets, the other tag's whole slide counts too. Touching doesn't block it.
- Rule 8 protects a tag until a look-ahead after it arrives in view. A later passer is an ordinary collision.
- A tag only goes more than halfway round its target near an edge of the view, if no shorter way into view is clear.
- A run without a view draws just what it would with a view whose edges no tag comes near.
- A slide is blocked if a more important tag would be overlapped during it, or within the look-ahead. Between still targets, the other tag's whole slide counts too. Near an edge of the view, and for the rest of a slide that began there or has been blocked, it has to be as clear as a way into view.
- A tag whose slide is blocked changes to a clear one. If there's none, or it's too soon to swap, it holds its offset if that keeps it clear for longer than sliding would, and goes on when a way clears. So it may rest between two sides, with `side` naming the one that it's heading for. It doesn't wait if it's fading out and only has room by going on.
- When a tag's size changes, its edges move at once and its center slides, so it may cover its own target until it has slid off. A tag that has grown over its own target slides on, and may fade, even on its way into view. One that's only closer than `gap` may wait.
- Every tag treats an obstacle as it does a more important tag, so what these rules say of one holds for an obstacle too. An obstacle with no width or height blocks any tag that it runs through.
- The order of the obstacles makes no difference to what's drawn. If several are bad, the problem gives the index of the first.
- A side covers another's marked target if a tag there would come nearer to its position than its radius, or have that position inside it, both now and a look-ahead later. A touch isn't cover, and a tag that's between two sides goes by the one that it's heading for. The mark counts whatever the target's priority, and whether or not its own tag is wanted or shown.
- A tag that has to choose a side anyway takes the one that covers fewest. That ranks after sparing lesser tags and keeping `spacing`, and before staying clear beyond the look-ahead.
- A showing tag whose side covers any slides to one that covers fewer, if it has a way off. That goes at most halfway round, and is as clear as a way into view, of lesser tags that are showing too. It may pass over marked targets. Of several, the tag takes the one that covers fewest, and then the shortest.
- Between targets with the same velocity, a way off has to be clear of the other tag's whole slide too, or rule 7 could fail. Velocities count as the same if they'd part the targets by no more than a tag's rim during that slide.
- Tags slide at 0.9999 of `max_speed`, and are foreseen to slide at all of it. A way off or back has to be clear at both speeds, so it can't just touch a corner that it would then overlap.
- A way off ends no worse for the view. That goes by whether the tag would stick out, now and a look-ahead later, and not by how far.
- The wait to go back counts from the frame in which a tag last changed side or began showing, whichever is later. Coming back from a fade counts as beginning to show. `min_swap_time` has to be over too.
- A showing tag whose wait is over slides back as soon as it has a way back, even from between two sides. That goes at most halfway round from where the tag is, and is as clear as a way off. Otherwise it doesn't set off, and no other tag moves for it. With a `max_speed` of 0, there's no way back.
- A way back ends no worse for the view, and covers no more marked targets, than the side that the tag would otherwise keep or change to. It's then taken in place of a dodge, a way into view or a way off that leads to another side.
- Rules 12 and 13 protect a tag until a look-ahead after the slide ends. README.md names the ordinary collisions that they leave out.
- A tag may leave its place, by a way off or a way back, even if that makes room for one that displaces another, or changes how another dodges.
- If a lesser tag gets into a way off or a way back after the slide has begun, the sliding tag changes to a clear way, or else holds its offset, even if the mark has gone. It only goes on if holding wouldn't keep it clear for longer, or would leave it in a more important tag's way or on top of its own target.
- A way off or back leaves every other showing tag its dodge, whatever their priorities. It mustn't come within `spacing` of a dodge that would put off a foreseen collision, unless the other is left one that's in view, off marks and `spacing` clear of everything. That holds if the other would start to fade, or the dodge would come that close, by a look-ahead after the slide.
- A tag whose way takes a dodge, or is in reach of more than four tags that may have to dodge, doesn't set off. One that already has turns, or else holds if that takes fewer dodges.
- A tag whose way back is blocked, and that has no clear turn, takes a way into view that goes more than halfway round sooner than hold.
- Tags that follow or cross one another on ways off or ways back all turn or hold together, whatever their priorities. No such way begins through the place where such a tag is about to stop.
